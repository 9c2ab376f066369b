// A numbered marker stands where each outbreak began.
import ../game

pub view OutbreakMarkers() {
  live outbreaks = game.world.history.outbreaks

  for outbreak in @outbreaks {
    pixel = game.camera.pixel_of(outbreak.origin)
    <span
      class="marker"
      class.raging={outbreak.ended is none}
      role="img"
      aria-label="Outbreak {outbreak.number} began here"
      style.left="{F64(pixel.x)}px"
      style.top="{F64(pixel.y)}px"
    >
      "{outbreak.number}"
    </span>
  }
}
