import random
import shading { direction, vec2 }

fn figure(x: F32, is_gregarious: Bool = false, is_airborne: Bool = false) -> Figure {
  Figure { at: vec2(x, 0), facing: vec2(0, 1), is_gregarious, is_airborne }
}

fn touches(figures: [Figure]) -> List<Bool> { sense_all(figures).map(senses => senses.is_touched) }

expect touches([]).is_empty()
expect touches([figure(-0.7), figure(0.7), figure(2.3)]) == [true, true, false]
expect touches([figure(0), figure(1, is_airborne: true)]) == [false, false]

test "a touch takes two on the ground within a pace and a half, whatever their temperaments" {
  (distance, is_in_reach): (F32, Bool) = each((0, true), (1.49, true), (1.5, false), (1.79, false))
  one = figure(0, is_gregarious: each(false, true), is_airborne: each(false, true))
  other = figure(-distance, is_gregarious: each(false, true), is_airborne: each(false, true))
  is_felt = is_in_reach and not one.is_airborne and not other.is_airborne
  expect touches([one, other]) == [is_felt, is_felt]
}

test "two insects on the very same spot touch" {
  senses = sense_all([figure(3), figure(3)])[0]
  expect senses.is_touched and senses.crowding.is_finite()
}

test "an insect is crowded by anyone, but counts only the gregarious as a band" {
  senses = sense_all([figure(0), figure(2), figure(-5, is_gregarious: true)])[0]
  expect senses.crowding.x < 0
  expect (senses.band_size, senses.band_offset, senses.band_facing) == (1, vec2(-5, 0), vec2(0, 1))
}

test "the squares find the same neighbors as comparing every pair" (seed: u32, count: u8) {
  var rng = random.new(seed)
  figures = List.filled_by(count, _ => Figure {
    ..figure(0, is_gregarious: true),
    at: field.random_place(edit rng),
  })

  for index, senses in sense_all(figures) {
    // These include the insect's distance from itself.
    distances = figures.map(other => (other.at - figures[index].at).length_squared())
    expect senses.is_touched == (distances.count(squared => squared < 1.5 * 1.5) > 1)
    expect senses.band_size == distances.count(squared => squared < 36) - 1
  }
}

test "in a thick, mixed crowd, each senses what it would by looking at everyone" (seed: u32) {
  var rng = random.new(seed)
  center = field.random_place(edit rng)
  figures = List.filled_by(60, _ => Figure {
    at: center + field.random_place(edit rng) / 6,
    facing: direction(F32(rng.below(360))),
    is_gregarious: rng.below(2) == 0,
    is_airborne: rng.below(4) == 0,
  })

  for index, senses in sense_all(figures) {
    own = figures[index]
    others = (figures[..index] + figures[index + 1..]).map(other => Figure {
      ..other,
      at: other.at - own.at,
    })

    is_in_reach = others.any(other => not other.is_airborne and other.at.length() < 1.5)
    expect senses.is_touched == (is_in_reach and not own.is_airborne)

    band = others.filter(other => other.is_gregarious and other.at.length_squared() < 36)
    expect senses.band_size == band.size
    expect is_sum_of(senses.band_offset, band.map(other => other.at))
    expect is_sum_of(senses.band_facing, band.map(other => other.facing))

    too_near = others.map(other => other.at).filter(offset => offset.length() < 3.4)
    expect is_sum_of(
      senses.crowding,
      too_near.map(offset => offset / 3.4 - offset.normalize_or_zero()),
    )
  }
}

// The squares add in another order, which rounds differently.
fn is_sum_of(total: Vec2, parts: [Vec2]) -> Bool {
  var rest = total
  for part in parts { rest -= part }
  rest.length() < 0.001
}
