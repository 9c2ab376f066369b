import random
import shading { vec2 }
import ./rules/grid { cell_count }
import ./ticks

type Trial { population: Population, pasture: Pasture, rng: Rng }

fn Trial.new(insects: Int) -> Trial {
  var population = Population(), rng = random.new(1)
  population.hatch_until(insects, edit rng)
  Trial { population, pasture: Pasture(), rng }
}

fn Trial.run_for(edit self, seconds: Int) {
  for _ in 0..seconds * ticks.per_second {
    @population.step(edit @pasture, edit @rng)
    _ = @population.remove_starved()
  }
}

test "the same food feeds them in peace when it's spread, and provokes them when it's heaped" {
  var spread = Trial(300), heaped = Trial(300)
  for cell in 0..cell_count { spread.pasture.plant(cell, 1) }
  for x in [-40, 0, 40] {
    for cell in field.cells_within(vec2(F32(x), 0), 3.2) { heaped.pasture.plant(cell, 80) }
  }

  expect spread.pasture.planted == heaped.pasture.planted
  spread.run_for(35)
  heaped.run_for(35)
  expect spread.population.marching() == 0 and spread.pasture.eaten > 1500
  expect heaped.population.marching() > 100
}

test "with nothing to eat, they last for most of a minute and then starve" {
  var trial = Trial(20)
  trial.run_for(40)
  expect trial.population.insects.size == 20
  trial.run_for(40)
  expect trial.population.insects.is_empty()
}

test "a hungry insect passes over a thin patch for a rich one that's farther away" {
  var trial = Trial(0)
  trial.population.hatch(vec2(0, 0), edit trial.rng)
  while not trial.population.insects[0].appetite.is_hungry { trial.run_for(1) }

  start = trial.population.insects[0].body.at
  (thin, rich) =
    (field.cells_within(start - vec2(12, 0), 3), field.cells_within(start + vec2(18, 0), 3))
  for cell in thin { trial.pasture.plant(cell, 2) }
  for cell in rich { trial.pasture.plant(cell, 60) }
  trial.run_for(15)
  expect thin.all(cell => trial.pasture.leaves[cell] == 2)
  expect rich.any(cell => trial.pasture.leaves[cell] < 60)
}

test "a tick adds a bump to each of two who touch, and none to a bystander" {
  var trial = Trial(0)
  for x in [0, 30, 14] { trial.population.hatch(vec2(F32(x) / 10, 0), edit trial.rng) }
  trial.population.step(edit trial.pasture, edit trial.rng)
  expect trial.population.insects.map(insect => insect.temper.level) == [150, 0, 150]
}
