import random
import shading { vec2 }

fn pair() -> List<Insect> {
  var rng = random.new(1)
  [Insect(1, vec2(0, 0), edit rng), Insect(2, vec2(4, 0), edit rng)]
}

test "a study keeps to its insect when others go, and holds a minute of its record" {
  expect Study.of_nearest(pair(), vec2(11, 0)) is none
  var study = Study.of_nearest(pair(), vec2(3, 0)) else panic("both are in reach")
  for _ in 0..2000 { study.step(pair()[1..]) }
  expect (study.insect.id, study.levels.size) == (2, most_samples)
  expect study.summary() == "Solitary and well fed"

  study.step(pair()[..1])
  expect study.summary() == "Gone from the field"
}
