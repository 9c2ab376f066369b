import random
import shading { vec2 }

fn figure(x: F32, is_gregarious: Bool = false, is_airborne: Bool = false) -> Figure {
  Figure { at: vec2(x, 0), facing: vec2(0, 1), is_gregarious, is_airborne }
}

fn touches(figures: [Figure]) -> List<Bool> { sense_all(figures).map(senses => senses.is_touched) }

expect touches([]).is_empty()
expect touches([figure(-0.7), figure(0.7), figure(2.3)]) == [true, true, false]
expect touches([figure(0), figure(1, is_airborne: true)]) == [false, false]

test "two insects on the very same spot touch" {
  senses = sense_all([figure(3), figure(3)])[0]
  expect senses.is_touched and senses.crowding.is_finite()
}

test "an insect is crowded by anyone, but counts only the gregarious as a band" {
  senses = sense_all([figure(0), figure(2), figure(-5, is_gregarious: true)])[0]
  expect senses.crowding.x < 0
  expect (senses.band_size, senses.band_offset, senses.band_facing) == (1, vec2(-5, 0), vec2(0, 1))
}

test "the squares find the same neighbors as comparing every pair" (seed: u32, count: u8) {
  var rng = random.new(seed)
  figures = List.filled_by(count, _ => Figure {
    ..figure(0, is_gregarious: true),
    at: field.random_place(edit rng),
  })

  for index, senses in sense_all(figures) {
    // These include the insect's distance from itself.
    distances = figures.map(other => (other.at - figures[index].at).length_squared())
    expect senses.is_touched == (distances.count(squared => squared < 1.5 * 1.5) > 1)
    expect senses.band_size == distances.count(squared => squared < 36) - 1
  }
}
