// The whole world, as one plain value. It knows nothing of the page or the GPU.
//
// Claims here and elsewhere spell out the rules' numbers, such as 11_000 leaves or 4 seasons, where
// the code has constants. That's so that a changed constant breaks a proof, and not a rule
// unnoticed.
import random { Rng }
import shading { Vec2 }
import ./bands
import ./barrens { Barrens }
import ./crops { Crop }
import ./field
import ./greenery { Greenery }
import ./history { History }
import ./population { Population }
import ./rules/grid { Cell }
import ./rules/pasture { Pasture }
import ./score { Outcome, Score }
import ./season { Climate, Report, Season }
import ./soil
import ./ticks
import ./traces { Traces }
import ./wind

part undo, proofs/world

pub type World {
  pub readonly population: Population = Population(),
  pub readonly pasture: Pasture = Pasture(),
  pub readonly greenery: Greenery = Greenery(),
  pub readonly history: History = History(),
  pub readonly barrens: Barrens = Barrens(),
  pub readonly traces: Traces = Traces(),
  pub readonly season: Season = Season(),
  pub readonly reports: List<Report> = [],
  pub readonly starved_this_season: Int = 0,
  pub readonly is_wind_sowing: Bool = true,
  // Whether the player planted a leaf before the fourth rain.
  is_played: Bool = false,
  tick: Int = 0,
  rng: Rng,
}
  // No more is ever planted than one basket for each season.
  claim @pasture.planted + @pasture.in_basket <= 11_000 * @season.number

  // The journal has a row for each rain, and no row of the first four has more than its year's
  // mouths.
  claim @reports.size == @season.number - 1
  claim if @season.number <= 4 { @population.insects.size <= @season.climate().insects }
  claim every k in 0..min(@reports.size, 4) { 0 <= @reports[k].green <= Climate.all[k].insects }

  // Only stripped ground is ever barren.
  claim every cell, is_barren in @barrens.cells {
    if is_barren { @history.wear.is_stripped(cell) }
  }

  // Not even a new season wipes the ground clean, or starts the journal or the accounts afresh.
  claim every pub method except [undo] { @carries_on_from(old self) }

  // Until the rain, the basket loses just what's planted.
  claim every pub method {
    if @season.number == old @season.number {
      @pasture.planted + @pasture.in_basket == old @pasture.planted + old @pasture.in_basket
    }
  }

  // Only time brings the rain, and only time or an undo takes a leaf from the ground.
  claim every pub method except [step, undo] {
    @season == old @season
      and @pasture.eaten == old @pasture.eaten
      and every cell: Cell { @pasture.leaves[cell] >= old @pasture.leaves[cell] }
  }

  // Only the player's own planting gives an undo anything to take.
  claim every pub method except [plant] {
    every cell: Cell { @pasture.undoable[cell] <= old @pasture.undoable[cell] }
  }

  // Only time writes the history, or turns ground barren.
  claim every pub method except [step] {
    identical(@history, old @history) and identical(@barrens, old @barrens)
  }

  // Nothing that a player does reaches an insect, except through the food.
  claim every pub method except [step] { identical(@population, old @population) }

  // Only the player starts or stops the wind.
  claim every pub method except [plant, set_wind] { @is_wind_sowing == old @is_wind_sowing }

  // Only the player's own planting earns a result, and nothing after the fourth rain changes it.
  claim every pub method except [plant] { @is_played == old @is_played }
  claim every pub method {
    if old @season.number > 4 { @outcome() == old @outcome() }
  }

// The scars, the barren ground, the journal and the accounts are all still there, and no time has
// been lost.
pub spec fn World.carries_on_from(self, earlier: World) -> Bool {
  @history.keeps_all_of(earlier.history)
    and (every cell: Cell {
      if earlier.barrens.has(cell) { @barrens.has(cell) }
    })
    and @reports.size >= earlier.reports.size
    and (every k, report in earlier.reports { @reports[k] == report })
    and @pasture.planted >= earlier.pasture.planted
    and @pasture.eaten >= earlier.pasture.eaten
    and @tick >= earlier.tick
}

pub fn World.new(seed: Int) -> World {
  claim result.pasture.in_basket == 11_000 and result.pasture.planted == result.pasture.eaten == 0
  claim result.season.number == 1 and result.season.tick == 0
  claim every insect in result.population.insects { insect.temper.is_clean() }
  claim every cell: Cell { not result.barrens.has(cell) }
  claim not result.is_played and not result.pasture.can_undo()

  var world = World { rng: random.new(seed) }
  world.population.hatch_until(world.season.climate().insects, edit world.rng)
  world
}

// The world's age, at a moment that's `between` this tick and the next.
pub fn World.seconds(self, between: F32 = 0) -> F32 {
  (F32(@tick) + between) / F32(ticks.per_second)
}

// A field has a result from its fourth rain on, unless it was left to the wind.
pub fn World.outcome(self) -> Outcome? {
  claim never panics
  claim (result is not none) == (@is_played and @season.number > 4)
  claim if result is some(outcome) {
    outcome.score == @reports[0].green + @reports[1].green + @reports[2].green + @reports[3].green
      and outcome.barren_percent == @reports[3].barren_percent
  }

  if not @is_played { return none }
  last = try @reports.get(score.seasons - 1)
  Outcome { score: Score(score.so_far(@reports)), barren_percent: last.barren_percent }
}

pub fn World.set_wind(edit self, is_sowing: Bool) { @is_wind_sowing = is_sowing }

// Plants the player's patch, and returns whether any of it took. If so, it's part of the last
// planting or begins a new one, and the wind leaves the basket to the player.
pub fn World.plant(
  edit self,
  crop: Crop,
  center: Vec2,
  part_of: Planting = :new_planting,
) -> ignorable Bool {
  claim crop.is_sown(old @pasture, @pasture, center, @season.drought(), @barrens)
  claim @is_wind_sowing == (old @is_wind_sowing and @pasture.planted == old @pasture.planted)
  claim @is_played
    == (old @is_played or (@season.number <= 4 and @pasture.planted > old @pasture.planted))

  // An undo would take just what this patch added, and the rest of its planting.
  claim result == (@pasture.planted > old @pasture.planted)
  claim every cell: Cell {
    @pasture.undoable[cell]
      == @pasture.leaves[cell]
        - old @pasture.leaves[cell]
        + if part_of == :last_planting or not result { old @pasture.undoable[cell] } else { 0 }
  }

  before = copy @pasture
  cells = @sow(crop, center)
  if @pasture.planted == before.planted { return false }

  if part_of == :new_planting { @settle_planting() }
  @pasture.add_to_planting(before)
  for cell in cells { @greenery.sprout_undoable(cell, crop, before) }

  @is_wind_sowing = false
  if @season.number <= score.seasons { @is_played = true }
  true
}

fn World.sow_by_wind(edit self, crop: Crop, center: Vec2) {
  claim crop.is_sown(old @pasture, @pasture, center, @season.drought(), @barrens)

  // No undo can reach what the wind sows.
  claim @pasture.undoable == old @pasture.undoable

  before = copy @pasture
  cells = @sow(crop, center)
  for cell in cells { @greenery.sprout_for_good(cell, crop, before) }
}

// Puts a patch's leaves on the ground, whoever sows it, and returns the cells that gained any.
fn World.sow(edit self, crop: Crop, center: Vec2) -> List<Cell> {
  claim crop.is_sown(old @pasture, @pasture, center, @season.drought(), @barrens)

  // Barren ground never gains a leaf of grass, or one of clover unless it's damp.
  claim every cell: Cell {
    if @barrens.has(cell) and @pasture.leaves[cell] > old @pasture.leaves[cell] {
      crop == :aloe
        or (crop == :clover and soil.moisture(field.center_of(cell), @season.drought()) > 0)
    }
  }

  crop.plant(edit @pasture, center, @season.drought(), @barrens)
}

pub fn World.step(edit self) {
  claim @has_the_insects_due_after(old self)
  claim @has_the_history_due_after(old self)
  claim @has_the_season_due_after(old self)
  claim @has_the_ground_due_after(old self)
  claim @has_the_food_due_after(old self)

  @tick += 1
  @season.step()
  if @is_wind_sowing
      and wind.next_seed(@pasture, @season, @barrens, edit @rng) is some((crop, place)) {
    @sow_by_wind(crop, place)
  }

  @traces.step()
  @step_insects()
  @greenery.step(@pasture)
  @history.record(@population.marchers(), @seconds())
  prove @season.is_over() == (old self).is_rain_due()
  prove @carries_on_from(old self)
  if @season.is_over() { @change_season() }
}

fn World.step_insects(edit self) {
  spec earlier = old @population
  claim every insect in @population.insects {
    any k in 0..earlier.insects.size { earlier.becomes(k, insect) }
  }

  claim every was in earlier.insects {
    @population.has_id(was.id) or was.appetite.is_all_but_empty()
  }

  claim @population.hatched == earlier.hatched
  claim @pasture.is_grazed_from(old @pasture, earlier.insects.size)
  claim earlier.has_grazed(@population, old @pasture, @pasture)

  before = @population.figures()
  @population.step(edit @pasture, edit @rng)
  @traces.add_changes(before, @population.insects)
  for insect in @population.remove_starved() {
    @traces.add(:death, insect)
    @starved_this_season += 1
  }
}

// When the rain comes, the last planting is final, the swarm flies off, stripped ground turns
// barren, and hatchlings join those who stayed green.
fn World.change_season(edit self) {
  spec earlier = old @population
  claim every insect in @population.insects {
    if insect.id <= earlier.hatched {
      not insect.is_gregarious() and any was in earlier.insects { identical(was, insect) }
    } else {
      insect.temper.is_clean()
    }
  }

  claim every was in earlier.insects { @population.has_id(was.id) or was.is_gregarious() }
  claim @population.hatched >= earlier.hatched
  claim @population.insects.size >= @season.climate().insects
  claim @season.number == old @season.number + 1 and @season.tick == 0
  claim @pasture.in_basket == 11_000 and @carries_on_from(old self)
  claim every cell: Cell { @pasture.undoable[cell] == 0 }
  claim @population.marching() == 0
    and not @history.has_ongoing_outbreak()
    and @history.marchers.is_empty()
  claim every cell: Cell { @barrens.has(cell) == @history.wear.is_stripped(cell) }
  claim @reports[old @reports.size].barren_percent == @barrens.percent()
  claim @reports[old @reports.size].green
    == @population.insects.count(insect => insect.id <= earlier.hatched)

  @settle_planting()
  swarm = @population.remove_marchers()
  for insect in swarm { @traces.add(:flight, insect) }
  @history.record_flight(@seconds())
  @barrens = Barrens.of(@history.wear)
  @reports.push(Report {
    number: @season.number,
    title: @season.climate().title,
    green: @population.insects.size,
    swarmed: swarm.size,
    starved: replace(edit @starved_this_season, 0),
    barren_percent: @barrens.percent(),
  })

  @season = @season.next()
  @pasture.refill_basket()
  @population.hatch_until(@season.climate().insects, edit @rng)
}
