// Where one press or drag lays its patches, and which planting they're part of.
import shading { Vec2 }
import ./crops { Crop }
import ./world { Planting }

// `planting` is what the next patch will be part of.
pub type Stroke { last_patch: Vec2? = none, pub readonly planting: Planting = :new_planting }

pub fn Stroke.new() -> Stroke { Stroke {} }

// Carries the stroke on to a place, and returns the middles of the new patches. They lie side by
// side, whatever the speed of the hand.
pub fn Stroke.extend(edit self, to: Vec2, crop: Crop) -> List<Vec2> {
  var last = @last_patch else {
    @last_patch = to
    return [to]
  }

  spacing = crop.radius * 1.7
  var patches = List<Vec2>()
  while (to - last).length() >= spacing {
    last += (to - last).normalize_or_zero() * spacing
    patches.push(last)
  }

  @last_patch = last
  patches
}

// Once a patch has taken, those that follow are part of the same planting.
pub fn Stroke.take_root(edit self) { @planting = :last_planting }

// The patches go on from the last one, as a planting of their own.
pub fn Stroke.end_planting(edit self) { @planting = :new_planting }

// The planting goes on from wherever the hand is next, with no patches on the way there.
pub fn Stroke.leave_gap(edit self) { @last_patch = none }
