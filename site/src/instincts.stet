// Which way an insect wants to go, and how fast, in each of its two temperaments.
import shading { Vec2, direction, mix, noise, smoothstep, vec2 }
import ./appetite { Appetite }
import ./body { Body }
import ./field
import ./neighbors { Senses }

// A solitary insect keeps its distance, walks to food when it's hungry, and otherwise idles.
// `whim` is a place in a field of noise, which is its own and drifts as it ages.
pub fn keep_apart(body: Body, appetite: Appetite, senses: Senses, whim: Vec2) -> Vec2 {
  if appetite.is_chewing() { return senses.crowding * 0.6 }

  errand = if appetite.goal is none {
    restlessness = if appetite.is_hungry { 2.2 } else { smoothstep(0.45, 0.7, noise(whim)) * 1.3 }
    meander(body, whim, 0.5) * restlessness
  } else {
    toward_food(body, appetite) * 3
  }

  limited(errand + senses.crowding * 8 + away_from_rim(body) * 5, 3.2)
}

// A gregarious insect falls in with its band and marches. Hunger is what drives a band, so one
// that's well fed slows down and opens its ranks, which is its chance to calm.
pub fn march(body: Body, appetite: Appetite, senses: Senses, whim: Vec2) -> Vec2 {
  drive = smoothstep(0.6, 0.4, appetite.fullness)
  companions = F32(max(senses.band_size, 1))
  heading = meander(body, whim * 3, 2.4) * 0.8
    + senses.band_facing / companions * 1.5
    + toward_food(body, appetite) * 0.6
    + away_from_rim(body) * 3

  // Each marcher hurries and dawdles by turns, which draws a band out into a column.
  eagerness = if appetite.is_chewing() { 0.6 } else { 0.45 + noise(whim * 0.5) * 1.1 }
  closing_up = senses.band_offset / companions * mix(0.25, 0.7, drive)
  stride = heading.normalize_or_zero() * (mix(2.2, 5.2, drive) * eagerness)
  limited(stride + closing_up + senses.crowding * mix(6, 2.2, drive), 7)
}

fn meander(body: Body, whim: Vec2, widest_turn: F32) -> Vec2 {
  body.facing.rotate(direction((noise(whim * 2 + vec2(0, 50)) - 0.5) * widest_turn))
}

fn toward_food(body: Body, appetite: Appetite) -> Vec2 {
  cell = appetite.goal else return Vec2.zero()
  (field.center_of(cell) - body.at).normalize_or_zero()
}

fn away_from_rim(body: Body) -> Vec2 {
  body.at.normalize_or_zero() * -smoothstep(0.9, 1, field.rim_ratio(body.at))
}

fn limited(velocity: Vec2, top_speed: F32) -> Vec2 {
  velocity * (top_speed / max(velocity.length(), top_speed))
}
