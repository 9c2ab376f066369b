// The whole world, as one plain value. It knows nothing of the page or the GPU.
import random { Rng }
import shading { Vec2 }
import ./crops { Crop }
import ./greenery { Greenery }
import ./history { History }
import ./population { Population }
import ./rules/pasture { Pasture }
import ./ticks

pub type World {
  pub readonly population: Population = Population(),
  pub readonly pasture: Pasture = Pasture(),
  pub readonly greenery: Greenery = Greenery(),
  pub readonly history: History = History(),
  tick: Int = 0,
  rng: Rng,
}

pub fn World.new(seed: Int) -> World {
  var world = World { rng: random.new(seed) }
  world.population.hatch_until(300, edit world.rng)
  world
}

pub fn World.drought(self) -> F32 { 0.3 }

// The world's age, at a moment that's `between` this tick and the next.
pub fn World.seconds(self, between: F32 = 0) -> F32 { (F32(@tick) + between) * ticks.seconds }

pub fn World.plant(edit self, crop: Crop, center: Vec2) {
  for cell in crop.plant(edit @pasture, center, @drought()) { @greenery.sprout(cell, crop) }
}

pub fn World.step(edit self) {
  @tick += 1
  @population.step(edit @pasture, edit @rng)
  _ = @population.remove_starved()
  @greenery.step(@pasture)
  @history.record(@population.figures(), @seconds())
}
