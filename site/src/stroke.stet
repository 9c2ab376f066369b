// Where one press or drag lays its patches.
import shading { Vec2 }
import ./crops { Crop }

pub type Stroke { last_patch: Vec2? = none }

pub fn Stroke.new() -> Stroke { Stroke {} }

// Carries the stroke on to a place, and returns the middles of the new patches. They lie side by
// side, whatever the speed of the hand.
pub fn Stroke.extend(edit self, to: Vec2, crop: Crop) -> List<Vec2> {
  var last = @last_patch else {
    @last_patch = to
    return [to]
  }

  spacing = crop.radius * 1.7
  var patches = List<Vec2>()
  while (to - last).length() >= spacing {
    last += (to - last).normalize_or_zero() * spacing
    patches.push(last)
  }

  @last_patch = last
  patches
}
