# Reviews

Of what's below, two things are still open: the table of seasons cuts off its words on a tablet, and a click plants while the GPU is lost. The rest has been fixed, or the owner has decided it, and README.md has the rules.

## 2027-01-08, of 1118a92

Places are in paces from the middle of the basin. The page was run in Chromium, with a software GPU and emulated touch.

### Bugs

**1. A pinch with one finger on a marker plants, and doesn't zoom.**

- Input: at 390x800 with a touch screen, leave the first field to the wind for 70 seconds, pause, and choose Aloe. Put one finger on marker 3, at pixel (271, 446), and another on the field at (231, 406). Spread them to (311, 506) and (171, 316), and lift both.
- Right: the view zooms in and nothing is planted, as happens when the first finger lands just beside the marker. README.md and the guide say "Scroll or pinch to zoom". Markers stand just where a player would zoom in, and there are 15 of them by season 5.
- Seen: there's no zoom, and the other finger sows a line of aloe. The basket goes from 3,612 to 1,698, and the wind's switch goes off. Undo gives the leaves back, but the switch stays off. With the fingers landing in the other order and grass chosen, it sows 329 leaves.

**2. With the pointer on a marker, `S` plants in the middle of the view.**

- Input: at 888x688, in the first field, paused before any tick with the wind off, choose Aloe, point at (-45, 0) and press `S`. Without moving the mouse, run for 30 seconds and pause. Marker 1 has come up under the pointer. Press `S` again.
- Right: nothing is planted. README.md says that "`S` does what a click would", and that a click on a marker plants nothing, which is so here. At the least, the patch should go where the pointer is.
- Seen: 480 leaves of aloe come up at (0, 0), 45 paces away among green insects, where no ring was showing. The basket goes from 10,606 to 10,126. The ground there is dimmed while the marker is pointed at, so it's easy to miss.

**3. The wheel doesn't zoom over a marker.**

- Input: in the paused field of bug 1, point at marker 3 and scroll up by 400 pixels.
- Right: the view zooms in, as it does when the same scroll is made over the field.
- Seen: nothing happens.

### For the owner to decide

These look deliberate, but could hurt a player.

- **A slip just before the rain can't be undone.** With the wind off, I planted aloe at (-36, -12) with one second left in season 1, and pressed `U` two seconds later. Nothing came back, and that aloe left 23% of the ground barren at the next rain. README.md already asks you to confirm this rule.
- **A reload loses the field without a warning,** even in season 5. Only the best is saved, as you asked, but "Start over?" asks first and a reload doesn't.
- **A pinch whose first finger slides before the second lands plants a patch.** A slide of 12 pixels planted 480 leaves of aloe. That becomes the last planting, so the one before it can no longer be undone.

### Tried, with nothing found

- The proved rules on temper, touch, the rim, the food's accounts and Undo, through five seasons of random planting, undoing and switching of the wind, from four seeds.
- Each outbreak's length as the journal works it out, against a count of ticks, through eight seasons from eight seeds.
- Undo after a drag that ends over a bar, after one that empties the basket and a click that then plants nothing, after a right click, and after the loss of the GPU. `U` with Ctrl, Alt or Shift.
- The best, with empty, negative, too high, lower and huge scores saved by another tab. The card's "New field" and then Escape twice, `R` twice, and 200 random steps on the page.
- The tracks on barren ground in season 5, the journal's sorting, the journal at 320x568 and 840x500, and the lens and the toasts on phones.

I didn't try a real GPU or a real phone, or two tabs' saves that cross.

## 2027-01-08, second review, of b5bad40

The code is as it was for the review above, so its three bugs still stand. This one looked at touch screens, dialogs, long games and the browser's failures, again in Chromium with a software GPU and emulated touch. The bugs are small, and none loses anything.

### Bugs

**1. On a touch screen, a marker shows its outbreak once, and then stops answering taps.**

- Input: at 390x800 with a touch screen, leave the first field to the wind for 70 seconds, and pause. Tap marker 3 four times, a second apart, and touch nothing else.
- Right: the third tap picks out the outbreak again, even if the second is taken to put it away. README.md says that "A click on an outbreak's marker picks out that outbreak", and a phone has no other way to point.
- Seen: the first tap outlines its ground and dims the rest, and the second clears that. After the third and the fourth, nothing is picked out. A tap on marker 2 then works.

**2. On a tablet, the table of seasons cuts off its own words.**

- Input: at 1024x768 with a touch screen, plant a patch in the first field, undo it, switch the wind on, and wait for the card.
- Right: "Stayed green" and "The crowded year", whole. There's room to spare, and both are whole at 320x568.
- Seen: "Stayed gre…" and "The crowded y…". The journal has the same at 840x500 with a touch screen.

**3. On some tablets, the basin jumps when the advice changes.**

- Input: at 1112x834 with a touch screen, leave the first field to the wind.
- Right: the basin stays still, as app.tests asks of it with a mouse. It moves just as an outbreak begins, when the player is aiming at the band.
- Seen: at 47 seconds the advice becomes "A band is recruiting", and the top bar grows by 12 pixels, which moves the basin. It goes back at 119 seconds. At 882x690 the bar is 55 pixels taller in season 3 than in season 1.

### For the owner to decide

- **A double click on a dialog's button plants behind it.** At 888x688, paused, I planted aloe at (-36, -12), opened the journal and double-clicked "Back to the field". That planted 397 more leaves, and the first aloe could no longer be undone. "Cancel", "New field" and "Play on" plant too, and so does a double tap on "Cancel".
- **On a phone, tapping the dimmed field to put an outbreak away plants there.** After a tap on a marker, one such tap planted 399 leaves of aloe and switched the wind off.
- **Switching the wind on late nearly empties the basket at once.** With a full basket and 20 seconds left in season 1, it sowed 8,622 leaves in two seconds, and Undo takes back none of that.
- **Markers pile up, and can't be hidden.** Left to the wind, the first field has 31 after 12 seasons and 102 after 40. At 568x320 those cover much of the basin and each other, and a tap on one plants nothing.
- **A click still plants while the GPU is lost,** when the page says "This page needs a browser with WebGPU". One planted 429 leaves of aloe.

### Tried, with nothing found

- Forty seasons of the wind on the page, with no panic or slowing, and the journal and the bars after them.
- Two real tabs that reach the fourth rain at the same moment, with 447 and 0. Each card called its result a new best, and both tabs ended with 447. A browser that forbids storage altogether keeps the best for the visit.
- The ticket's case 8 with a touch screen, and the bars with one in 14 windows. Windows of 1x1, 200x100 and 5120x1440. The lens near the rim on phones.
- "New field" while a marker has the focus, by `R` and from the card. Enter held on "Start over" and on "Pause". `U` behind the journal with the focus on each of its parts, on nothing, and after dismissing a toast. Clicks on a dimmed zoom button, on a tooltip and outside a dialog.
- Gaps that README.md names. From eight seeds, careful grass kept 329 or 330 green in season 1, and a fed band of over 100 was down to under 10 in 90 seconds. Through three seasons from six seeds no starved insect stayed, and only one of the 381 that died had food in its cell.

I didn't try a real GPU, a real phone or tablet, or any browser but Chromium.
