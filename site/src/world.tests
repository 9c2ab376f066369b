import shading { vec2 }
import ./chronicle { Chronicle, Sighting }
import ./rules/grid { cell_count }
import ./rules/pasture { supply }
import ./rules/wear { Wear }

fn World.without_wind(seed: Int = 1) -> World { World { ..World(seed), is_wind_sowing: false } }

fn World.run_for(edit self, seconds: Int) {
  for _ in 0..seconds * ticks.per_second { @step() }
}

// Plays as a careful person might, with up to two patches a second on the barest ground.
fn World.tend_for(edit self, seconds: Int, keep_standing: Int, crop: Crop = :grass) {
  var rng = random.new(7)
  for tick in 0..seconds * ticks.per_second {
    @step()
    if tick % 15 != 0 or @pasture.standing() > keep_standing { continue }
    barest = List
      .filled_by(12, _ => field.random_place(edit rng))
      .filter(place => crop.grows_at(place, @season.drought(), @barrens.has(field.cell_at(place))))
      .min_by(place => field.cells_within(place, 11).sum(cell => @pasture.leaves[cell]))
    if barest is some(place) { @plant(crop, place) }
  }
}

// A band of at least 25, from a single clump.
fn World.provoked(seed: Int = 1) -> World {
  var world = World.without_wind(seed: seed)
  world.plant(:aloe, vec2(0, 0))
  while world.population.marching() < 25 { world.step() }
  world
}

// The band has finished its clump, and has had three seconds to leave it.
fn World.with_a_hungry_band(seed: Int = 1) -> World {
  var world = World.provoked(seed: seed)
  while world.pasture.standing() > 0 { world.step() }
  world.run_for(3)
  world
}

// How many leaves a patch would take from the basket just now.
fn World.cost_of(self, crop: Crop, center: Vec2) -> Int {
  var trial = copy self
  trial.plant(crop, center)
  @pasture.in_basket - trial.pasture.in_basket
}

// Winds on the calendar alone, so that the next step brings the rain.
fn World.on_the_eve_of_rain(take self) -> World {
  var eve = copy @season
  while eve.tick < 3599 { eve.step() }
  World { ..self, season: eve }
}

test "the rain fills the basket, and leaves the standing food and the accounts alone" {
  var world = World.provoked()
  world.plant(:aloe, vec2(40, 20))
  world = World { ..world.on_the_eve_of_rain(), population: Population() }
  before = copy world.pasture
  expect before.eaten > 0 and before.standing() >= 480

  world.step()
  expect (world.season.number, world.pasture.in_basket) == (2, 11_000)
  expect (world.pasture.planted, world.pasture.eaten) == (960, before.eaten)
  expect world.pasture.leaves == before.leaves
}

test "those who are green at the rain stay on with their records, and hatchlings fill the gaps" {
  var dry = World.provoked()
  var wet = dry.on_the_eve_of_rain()
  dry.step()
  wet.step()

  green = dry.population.insects.filter(insect => not insect.is_gregarious())
  expect green.any(insect => insect.temper.level > 0)
  expect wet.population.insects[..green.size] == green

  hatchlings = wet.population.insects[green.size..]
  expect hatchlings.map(insect => insect.id) == List.filled_by(360 - green.size, k => 331 + k)
  expect hatchlings.all(insect => insect.temper.level == 0)
}

test "the tick that brings the rain wears the ground just as any other does" {
  var dry = World.provoked()
  var wet = dry.on_the_eve_of_rain()
  dry.step()
  wet.step()
  expect wet.season.number == 2 and wet.history.wear == dry.history.wear
  expect wet.history.footprints == dry.history.footprints
    and wet.history.tracks == dry.history.tracks
  expect wet.history.outbreaks
    == [history.Outbreak { ..dry.history.outbreaks[0], ended: dry.seconds() }]
}

test "ground that's stripped in the rain's own tick turns barren" {
  var world = World.provoked()
  loop {
    before = Barrens.of(world.history.wear)
    var wet = world.on_the_eve_of_rain()
    wet.step()
    world.step()
    if Barrens.of(world.history.wear) != before {
      expect wet.barrens == Barrens.of(world.history.wear) and world.barrens == Barrens()
      return
    }
  }
}

test "left to the wind, over half of the basin turns barren at the first rain, under its food" {
  set_time_limit(2m)
  var world = World(1)
  while world.reports.is_empty() {
    expect not world.barrens.cells.has(true)
    world.step()
  }

  report = world.reports[0]
  expect (report.green, report.swarmed, report.starved, report.barren_percent) == (106, 208, 16, 53)
  barren = List.filled_by(cell_count, cell => Cell(cell)).filter(cell => world.barrens.has(cell))
  expect barren.count(cell => field.is_well_inside(field.center_of(cell))) == 1261
  expect (world.pasture.standing(), barren.sum(cell => world.pasture.leaves[cell])) == (1477, 702)

  // Some of it was stripped by no outbreak's members.
  expect barren.any(cell => world.history.footprints.sum(wear => wear.footfalls[cell]) < 44)

  world.set_wind(false)
  world.run_for(20)
  expect barren.sum(cell => world.pasture.leaves[cell]) < 702
}

test "after the wind's first season, barren ground refuses grass, and clover where it's dry" {
  set_time_limit(2m)
  var world = World(1)
  world.run_for(120)
  (damp, dry) = (vec2(-27, -15), vec2(45, -25))
  patches: List<(Crop, Vec2)> = [(:grass, damp), (:clover, damp), (:clover, dry), (:aloe, dry)]
  expect patches.map(((crop, place)) => world.cost_of(crop, place)) == [34, 218, 8, 434]

  unspoilt = World { ..world, barrens: Barrens() }
  expect patches.map(((crop, place)) => unspoilt.cost_of(crop, place)) == [159, 218, 218, 434]
}

test "stripped ground takes grass until the rain, and none after it" {
  set_time_limit(2m)
  var world = World(1)
  world.plant(:aloe, vec2(-36, -12))
  world.run_for(40)
  place = vec2(-37, -13)
  expect world.history.wear.footfalls[field.cell_at(place)] >= 44
  expect world.cost_of(:grass, place) == 159

  world.run_for(80)
  world.plant(:grass, place)
  expect (world.pasture.planted, world.pasture.in_basket) == (480, 11_000)
}

test "on a field that's all barren, the wind sows clover and aloe, and no grass" {
  set_time_limit(2m)
  var world = World { rng: random.new(each(1..=3)) }
  var worn = Wear()
  for cell in 0..cell_count { worn.tread(cell, times: 44) }
  world.barrens = Barrens.of(worn)
  world.run_for(100)

  var sown = Set<Crop>()
  for cell, plant in world.greenery.plants {
    if world.pasture.leaves[cell] == 0 { continue }
    sown.add(plant.crop)
    is_ever_damp = soil.moisture(field.center_of(cell), Season().drought()) > 0
    expect plant.crop == :aloe or is_ever_damp
  }

  expect sown.size == 2 and not sown.has(:grass)
}

test "an outbreak that the rain cuts short still has stripped ground to show" {
  var world = World.without_wind()
  world.plant(:aloe, vec2(0, 0))
  while not world.history.has_ongoing_outbreak() { world.step() }
  world = world.on_the_eve_of_rain()
  world.run_for(1)

  // The picture takes off a cell's topsoil at 44 footfalls.
  expect world.history.footprints[0].footfalls.count(count => count >= 44) > 0
}

test "an outbreak ends in the very tick that its swarm flies off" {
  var world = World.provoked().on_the_eve_of_rain()
  world.step()
  expect world.population.marching() == 0
  expect world.history.outbreaks[0].ended == world.seconds()
}

test "two clumps that are far apart start an outbreak each" {
  var world = World(1)
  clumps = [vec2(-45, 0), vec2(45, 0)]
  for clump in clumps { world.plant(:aloe, clump) }
  world.run_for(30)
  expect world.population.marching() == 115
  expect world.history.outbreaks.map(outbreak => outbreak.ended) == [none, none]
  for k, outbreak in world.history.outbreaks {
    expect (outbreak.origin - clumps[k]).length() < 8
    for cell in field.cells_within(clumps[1 - k], 30) {
      expect world.history.footprints[k].footfalls[cell] == 0
    }
  }
}

test "left to the wind, the first season has three outbreaks, and the rain ends them all" {
  set_time_limit(2m)
  var world = World(1)
  world.run_for(120)
  beginnings: List<(F32, Vec2)> = [(47, vec2(45, -25)), (60, vec2(-28, -14)), (67, vec2(8, 18))]
  expect world.history.outbreaks.size == 3
  for k, outbreak in world.history.outbreaks {
    (began, origin) = beginnings[k]
    expect (outbreak.began - began).abs() < 1 and (outbreak.origin - origin).length() < 1.5
    expect outbreak.ended == 120
  }
}

test "wherever the clumps are, the journal and the scars are as a plain model has them" {
  set_time_limit(2m)
  seed = each(1..=6)
  var world = World(seed), model = Chronicle(), rng = random.new(seed)
  for _ in 0..seed { world.plant(:aloe, field.random_place(edit rng)) }
  for _ in 0..80 * ticks.per_second {
    world.step()
    marchers = world.population.insects.filter(insect => insect.is_gregarious())
    model.tick(marchers.map(one => Sighting { id: one.id, at: one.body.at }), world.seconds())
    expect world.history.outbreaks == model.outbreaks()
  }

  expect not model.outbreaks().is_empty() and model.has_the_ground_of(world.history)
}

test "planting under a band comes out of the basket, and changes no insect or scar" {
  before = World.provoked()
  place = before.population.insects.filter(insect => insect.is_gregarious())[0].body.at
  expect before.history.wear.footfalls[field.cell_at(place)] > 0
  for crop in Crop.all {
    var world = copy before
    world.plant(crop, place)
    grown = world.pasture.standing() - before.pasture.standing()
    expect before.pasture.in_basket - world.pasture.in_basket == grown > 0
    expect world.population == before.population and world.history == before.history
  }
}

test "grass that's sown as the last of an aloe is eaten comes up as grass" {
  var world = World.provoked()
  cell = field.cell_at(vec2(1, 1))
  while world.pasture.leaves[cell] > 0 { world.step() }
  world.plant(:grass, vec2(1, 1))
  expect world.greenery.plants[cell].crop == :grass
}

test "any crop shows at once on bare ground, whatever was eaten there and however lately" {
  (eaten, sown) = (each(Crop.all), each(Crop.all))
  var world = World { rng: random.new(1) }
  world.plant(eaten, vec2(0, 0))
  for cell in 0..world.pasture.leaves.size {
    while world.pasture.leaves[cell] > 0 { _ = world.pasture.bite(cell) }
  }

  for _ in 0..each(0, 1, 10, 30) { world.step() }
  world.plant(sown, vec2(0, 0))
  expect world.pasture.standing() > 0
  for cell, plant in world.greenery.plants {
    if world.pasture.leaves[cell] > 0 { expect plant.crop == sown and plant.size > 0.3 }
  }
}

test "careful planting wins the first season" {
  set_time_limit(2m)
  var world = World.without_wind()
  world.tend_for(120, 2600)
  expect world.reports[0].percent_green() >= 95
}

test "careful planting of clover wins the long drought" {
  set_time_limit(10m)
  var world = World(5)
  world.set_wind(false)
  world.tend_for(4 * 120, 2600, crop: :clover)
  drought = world.reports[3]
  expect drought.title == "The long drought"
    and drought.green + drought.swarmed + drought.starved == 420
  expect drought.green >= 315
  expect world.outcome() is some(outcome) and outcome.score >= 1300
  expect ["A good season", "A perfect peace"].any(
    verdict => drought.headline().starts_with(verdict)
  )
}

test "after a first season that's left to the wind, grass can't win the long drought" {
  set_time_limit(10m)
  var world = World(5)
  world.run_for(120)
  world.set_wind(false)
  world.tend_for(3 * 120, 2600)
  expect world.reports[3].green < 100
}

test "left to the wind, a swarm forms and flies off, and the next season starts afresh" {
  set_time_limit(2m)
  var world = World(1)
  world.run_for(120)
  report = world.reports[0]
  expect report.swarmed > 100 and report.green + report.swarmed + report.starved == 330
  expect (world.season.number, world.pasture.in_basket) == (2, supply)
  expect (world.population.insects.size, world.population.marching()) == (360, 0)
  expect world.pasture.planted == world.pasture.standing() + world.pasture.eaten

  worn = world.history.wear.footfalls.sum()
  world.step()
  expect not world.history.has_ongoing_outbreak() and world.history.wear.footfalls.sum() == worn > 0
}

test "the four years come round again, and every insect and leaf is accounted for" {
  set_time_limit(10m)
  var world = World(2)
  for mouths in [330, 360, 410, 420, 330] {
    expect (world.population.insects.size, world.pasture.in_basket) == (mouths, 11_000)
    for _ in 0..120 {
      world.run_for(1)
      expect world.pasture.planted == world.pasture.leaves.sum() + world.pasture.eaten

      // An insect that had lost its facing or its speed to a NaN would never move again.
      expect world.population.insects.all(
        insect => insect.body.facing.length() > 0.99 and insect.body.speed < 7.01
      )
    }

    report = world.reports[world.reports.size - 1]
    expect report.green + report.swarmed + report.starved == mouths
  }

  expect world.reports.map(report => report.number) == [1, 2, 3, 4, 5]
  expect world.reports[4].title == "The kind year"
}

test "a field has one result, from its fourth rain on" {
  set_time_limit(10m)
  var world = World(1)
  world.plant(:aloe, vec2(-36, -12))
  world.run_for(4 * 120 - 1)
  expect world.outcome() is none
  world.run_for(1)
  expect world.outcome() == Outcome { score: 0, barren_percent: 23 }

  world.set_wind(true)
  world.run_for(120)
  expect world.reports[4].green > 0 and world.reports[4].barren_percent > 23
  expect world.outcome() == Outcome { score: 0, barren_percent: 23 }
}

test "only a leaf that the player plants before the fourth rain earns a result" {
  (season, place, earns) = each((1, 0, true), (4, 0, true), (5, 0, false), (1, 90, false))
  var world = World(1)
  for number in 1..=5 {
    world = world.on_the_eve_of_rain()
    if number == season { world.plant(:aloe, vec2(F32(place), 0)) }
    world.set_wind(true)
    world.step()
  }

  expect (world.outcome() is not none) == earns
}

test "even if every insect starves, the rain hatches more" {
  set_time_limit(2m)
  var world = World.without_wind()
  world.run_for(120)
  expect (world.reports[0].starved, world.reports[0].percent_green()) == (330, 0)
  expect (world.population.insects.size, world.starved_this_season) == (360, 0)
}

test "a hungry band keeps together and marches one way" {
  set_time_limit(2m)
  var world = World.with_a_hungry_band()
  world.run_for(10)

  band = world.population.figures().filter(figure => figure.is_gregarious)
  in_step = band.count(
    one => band.count(
      other => (other.at - one.at).length() < 6 and other.facing.dot(one.facing) > 0.7
    ) > 3
  )
  expect in_step > band.size * 3 / 4
}

// Others calm or starve meanwhile, so the band needn't grow.
test "a hungry band recruits where there's no food" {
  set_time_limit(2m)
  var world = World.with_a_hungry_band(seed: each(1..=12)), recruits = 0
  for _ in 0..10 * ticks.per_second {
    before = copy world.population
    world.step()
    marchers = Set.of(world.population.marchers().map(marcher => marcher.id))
    recruits += before.insects.count(one => {
      not one.is_gregarious()
        and marchers.has(one.id)
        and before.marchers().any(marcher => (marcher.at - one.body.at).length() < 1.5)
    })
  }

  expect recruits > 0 and world.pasture.standing() == 0
}

test "a band that's fed on wide grass slowly calms" {
  set_time_limit(2m)
  var world = World.provoked()
  world.tend_for(20, 6000)
  peak = world.population.marching()
  expect peak >= 25
  world.tend_for(75, 6000)
  expect world.reports.is_empty() and world.starved_this_season < 10
  expect world.population.marching() < peak / 2
}
