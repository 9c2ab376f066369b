# Reviews

## 2027-01-08, of 1118a92

Places are in paces from the middle of the basin. The page was run in Chromium, with a software GPU and emulated touch.

### Bugs

**1. A pinch with one finger on a marker plants, and doesn't zoom.**

- Input: at 390x800 with a touch screen, leave the first field to the wind for 70 seconds, pause, and choose Aloe. Put one finger on marker 3, at pixel (271, 446), and another on the field at (231, 406). Spread them to (311, 506) and (171, 316), and lift both.
- Right: the view zooms in and nothing is planted, as happens when the first finger lands just beside the marker. README.md and the guide say "Scroll or pinch to zoom". Markers stand just where a player would zoom in, and there are 15 of them by season 5.
- Seen: there's no zoom, and the other finger sows a line of aloe. The basket goes from 3,612 to 1,698, and the wind's switch goes off. Undo gives the leaves back, but the switch stays off. With the fingers landing in the other order and grass chosen, it sows 329 leaves.

**2. With the pointer on a marker, `S` plants in the middle of the view.**

- Input: at 888x688, in the first field, paused before any tick with the wind off, choose Aloe, point at (-45, 0) and press `S`. Without moving the mouse, run for 30 seconds and pause. Marker 1 has come up under the pointer. Press `S` again.
- Right: nothing is planted. README.md says that "`S` does what a click would", and that a click on a marker plants nothing, which is so here. At the least, the patch should go where the pointer is.
- Seen: 480 leaves of aloe come up at (0, 0), 45 paces away among green insects, where no ring was showing. The basket goes from 10,606 to 10,126. The ground there is dimmed while the marker is pointed at, so it's easy to miss.

**3. The wheel doesn't zoom over a marker.**

- Input: in the paused field of bug 1, point at marker 3 and scroll up by 400 pixels.
- Right: the view zooms in, as it does when the same scroll is made over the field.
- Seen: nothing happens.

### For the owner to decide

These look deliberate, but could hurt a player.

- **A slip just before the rain can't be undone.** With the wind off, I planted aloe at (-36, -12) with one second left in season 1, and pressed `U` two seconds later. Nothing came back, and that aloe left 23% of the ground barren at the next rain. README.md already asks you to confirm this rule.
- **A reload loses the field without a warning,** even in season 5. Only the best is saved, as you asked, but "Start over?" asks first and a reload doesn't.
- **A pinch whose first finger slides before the second lands plants a patch.** A slide of 12 pixels planted 480 leaves of aloe. That becomes the last planting, so the one before it can no longer be undone.

### Tried, with nothing found

- The proved rules on temper, touch, the rim, the food's accounts and Undo, through five seasons of random planting, undoing and switching of the wind, from four seeds.
- Each outbreak's length as the journal works it out, against a count of ticks, through eight seasons from eight seeds.
- Undo after a drag that ends over a bar, after one that empties the basket and a click that then plants nothing, after a right click, and after the loss of the GPU. `U` with Ctrl, Alt or Shift.
- The best, with empty, negative, too high, lower and huge scores saved by another tab. The card's "New field" and then Escape twice, `R` twice, and 200 random steps on the page.
- The tracks on barren ground in season 5, the journal's sorting, the journal at 320x568 and 840x500, and the lens and the toasts on phones.

I didn't try a real GPU or a real phone, or two tabs' saves that cross.
