// A numbered marker stands where each outbreak began. Pointing at one, or giving it the focus,
// picks out the ground that its outbreak stripped. A finger can't point, so each tap picks that
// ground out or puts it away.
import ../current
import ../game
import ../hand

pub view OutbreakMarkers() {
  live outbreaks = current.world.history.outbreaks

  // A tap moves the focus before its click comes, so this is settled as the finger lands. It's none
  // for a mouse.
  var tap_picks_out: Bool? = none

  for outbreak in @outbreaks {
    pixel = game.camera.pixel_of(outbreak.origin)
    <button
      class="plain marker"
      class.raging={outbreak.ended is none}
      aria-label="Outbreak {outbreak.number}"
      data-tip="It began here, and {outbreak.peak} marched at its height."
      style.left="{F64(pixel.x)}px"
      style.top="{F64(pixel.y)}px"
      on.pointerdown={
        hand.press(event, :marker)
        @tap_picks_out = if event.touch { game.picked_out != outbreak.number } else { none }
      }
      on.pointermove={hand.move(event, :marker)}
      on.click={
        is_by_key = event.click_count == 0
        if not is_by_key and @tap_picks_out is some(picks_out) {
          game.pick_out(if picks_out { outbreak.number } else { none })
        }
      }
      on.pointerenter={
        hand.enter(event, :marker)
        if not event.touch { game.pick_out(outbreak.number) }
      }
      on.pointerleave={if not event.touch { game.pick_out(none) }}
      on.focus={game.pick_out(outbreak.number)}
      on.blur={game.pick_out(none)}
    >
      "{outbreak.number}"
    </button>
  }
}
