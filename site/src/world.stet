// The whole world, as one plain value. It knows nothing of the page or the GPU.
import random { Rng }
import shading { Vec2 }
import ./crops { Crop }
import ./greenery { Greenery }
import ./history { History }
import ./population { Population }
import ./rules/grid { Cell }
import ./rules/pasture { Pasture }
import ./season { Report, Season }
import ./ticks
import ./traces { Traces }
import ./wind

pub type World {
  pub readonly population: Population = Population(),
  pub readonly pasture: Pasture = Pasture(),
  pub readonly greenery: Greenery = Greenery(),
  pub readonly history: History = History(),
  pub readonly traces: Traces = Traces(),
  pub readonly season: Season = Season(),
  pub readonly reports: List<Report> = [],
  pub readonly starved_this_season: Int = 0,
  pub is_wind_sowing: Bool = true,
  tick: Int = 0,
  rng: Rng,
}
  // No more is ever planted than one basket for each season.
  claim @pasture.planted + @pasture.in_basket <= 11_000 * @season.number

  // The accounts are never started afresh, and a leaf that was standing is either there or eaten.
  claim every pub method {
    @pasture.planted >= old @pasture.planted and @pasture.eaten >= old @pasture.eaten
  }

  // Until the rain, the basket loses just what's planted.
  claim every pub method {
    if @season.number == old @season.number {
      @pasture.planted + @pasture.in_basket == old @pasture.planted + old @pasture.in_basket
    }
  }

  // Only time brings the rain, or takes a leaf from the ground.
  claim every pub method except [step] {
    @season == old @season
      and @pasture.eaten == old @pasture.eaten
      and every cell: Cell { @pasture.leaves[cell] >= old @pasture.leaves[cell] }
  }

  // Not even a new season wipes the ground clean, or an outbreak from the journal.
  claim every pub method { @history.keeps_all_of(old @history) }
  claim every pub method except [step] { identical(@history, old @history) }

// The rain comes in the last tick of a season's two minutes.
spec fn World.is_rain_due(self) -> Bool { @season.tick + 1 >= 120 * 30 }

pub fn World.new(seed: Int) -> World {
  claim result.pasture.in_basket == 11_000 and result.pasture.planted == result.pasture.eaten == 0
  claim result.season.number == 1 and result.season.tick == 0

  var world = World { rng: random.new(seed) }
  world.population.hatch_until(world.season.climate().insects, edit world.rng)
  world
}

// The world's age, at a moment that's `between` this tick and the next.
pub fn World.seconds(self, between: F32 = 0) -> F32 {
  (F32(@tick) + between) / F32(ticks.per_second)
}

pub fn World.plant(edit self, crop: Crop, center: Vec2) {
  for cell in crop.plant(edit @pasture, center, @season.drought()) { @greenery.sprout(cell, crop) }
}

pub fn World.step(edit self) {
  // A cell is worn only by a marcher that stands in it. At the rain, those have since flown off.
  claim if not (old self).is_rain_due() {
    every cell: Cell {
      @history.wear.footfalls[cell] - old @history.wear.footfalls[cell]
        == history.marchers_in(cell, @population.figures())
    }
  }

  claim if (old self).is_rain_due() {
    @season.number == old @season.number + 1 and @season.tick == 0 and @pasture.in_basket == 11_000
  } else {
    @season.number == old @season.number and @season.tick == old @season.tick + 1
  }

  // Food can't be written off as eaten: that takes a mouth for each leaf.
  claim @pasture.eaten - old @pasture.eaten <= old @population.insects.size
  claim if not old @is_wind_sowing { @pasture.planted == old @pasture.planted }

  @tick += 1
  @season.step()
  if @is_wind_sowing and wind.next_seed(@pasture, @season, edit @rng) is some((crop, place)) {
    @plant(crop, place)
  }

  @traces.step()
  @step_insects()
  @greenery.step(@pasture)
  @history.record(@population.figures(), @seconds())
  if @season.is_over() { @change_season() }
}

fn World.step_insects(edit self) {
  before = @population.figures()
  @population.step(edit @pasture, edit @rng)
  @traces.add_changes(before, @population.insects)
  for insect in @population.remove_starved() {
    @traces.add(:death, insect)
    @starved_this_season += 1
  }
}

// When the rain comes, the swarm flies off, and hatchlings join those who stayed green.
fn World.change_season(edit self) {
  swarm = @population.remove_marchers()
  for insect in swarm { @traces.add(:flight, insect) }
  @reports.push(Report {
    number: @season.number,
    title: @season.climate().title,
    green: @population.insects.size,
    swarmed: swarm.size,
    starved: replace(edit @starved_this_season, 0),
  })

  @season = @season.next()
  @pasture.refill_basket()
  @population.hatch_until(@season.climate().insects, edit @rng)
}
