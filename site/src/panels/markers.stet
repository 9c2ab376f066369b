// A numbered marker stands where each outbreak began. basin.stet gives it its handlers.
import ../game
import ../history { Outbreak }

pub view Marker(outbreak: Outbreak, ...button) {
  pixel = game.camera.pixel_of(outbreak.origin)

  <button
    class="plain marker"
    class.raging={outbreak.ended is none}
    aria-label="Outbreak {outbreak.number}"
    data-tip="It began here, and {outbreak.peak} marched at its height."
    style.left="{F64(pixel.x)}px"
    style.top="{F64(pixel.y)}px"
    ...
  >
    "{outbreak.number}"
  </button>
}
