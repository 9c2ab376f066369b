// The notes that are kept on one insect while it's under the lens.
import shading { Vec2 }
import ./insect { Insect }

const farthest_pick: F32 = 6
const ticks_between_samples = 6

// This is a minute's worth.
pub const most_samples = 300

// `insect` is as it was last seen, and `levels` has its record over time, from the oldest.
pub type Study {
  pub readonly insect: Insect,
  pub readonly levels: List<Int>,
  pub readonly is_gone: Bool = false,
  ticks: Int = 0,
}

pub fn Study.of_nearest(insects: [Insect], place: Vec2) -> Study? {
  nearest = try insects.min_by(insect => (insect.body.at - place).length())
  if (nearest.body.at - place).length() > farthest_pick { return none }
  Study { insect: nearest, levels: [nearest.temper.level] }
}

pub fn Study.step(edit self, insects: [Insect]) {
  found = insects.first_where(insect => insect.id == @insect.id)
  @is_gone = found is none
  @insect = found else return
  @ticks += 1
  if @ticks % ticks_between_samples == 0 { @levels.push(@insect.temper.level) }
  if @levels.size > most_samples { _ = @levels.remove(0) }
}

pub fn Study.summary(self) -> Text {
  if @is_gone { return "Gone from the field" }
  temperament = if @insect.is_gregarious() { "Marching" } else { "Solitary" }
  "{temperament} and {@hunger()}"
}

fn Study.hunger(self) -> Str {
  if @insect.appetite.is_chewing() { return "eating" }
  if @insect.appetite.is_famished() { return "famished" }
  if @insect.appetite.is_hungry { "hungry" } else { "well fed" }
}
