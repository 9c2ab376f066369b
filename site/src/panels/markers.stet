// A numbered marker stands where each outbreak began. Pointing at one, or giving it the focus,
// picks out the ground that its outbreak stripped.
import ../current
import ../game
import ../hand

pub view OutbreakMarkers() {
  live outbreaks = current.world.history.outbreaks

  for outbreak in @outbreaks {
    pixel = game.camera.pixel_of(outbreak.origin)
    <button
      class="plain marker"
      class.raging={outbreak.ended is none}
      aria-label="Outbreak {outbreak.number}"
      data-tip="It began here, and {outbreak.peak} marched at its height."
      style.left="{F64(pixel.x)}px"
      style.top="{F64(pixel.y)}px"
      on.pointerdown={hand.press(event, :marker)}
      on.pointermove={hand.move(event, :marker)}
      on.pointerenter={
        hand.enter(event, :marker)
        game.recall(outbreak.number)
      }
      on.pointerleave={game.recall(none)}
      on.focus={game.recall(outbreak.number)}
      on.blur={game.recall(none)}
    >
      "{outbreak.number}"
    </button>
  }
}
