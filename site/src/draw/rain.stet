// The rain that opens a season, which is seen from above as rings where the drops land.
import graphics { RenderPass }
import shading { Vec2, abs, direction, floor, fract, modulo, srgb, vec2 }
import ./shapes { coverage, dice }
import ./stage { Stage }

const splash = srgb(0xd8ecff)

pub fn draw(edit pass: RenderPass, stage: Stage) {
  pass.fill_with_alpha(:alpha, pixel => {
    place = stage.place_of(pixel)
    rings = max(splashes(place, 5, stage), splashes(place.rotate(direction(0.7)), 3.4, stage))
    splash.with_alpha(rings * stage.rain * 0.6)
  })
}

// Drops land in each square, one after another, and never quite on the same spot.
fn splashes(place: Vec2, spacing: F32, stage: Stage) -> F32 {
  square = place / spacing
  drops = modulo(stage.seconds * 1.8 + dice(square, 0), 50)
  (drop, age) = (floor(drops), fract(drops))
  center = vec2(dice(square, drop), dice(square, drop + 50)) * 0.5 + 0.25
  ring = abs((square.map(fract) - center).length() - age * 0.22) * spacing - 0.04
  coverage(ring, stage.blur) * (1 - age)
}
