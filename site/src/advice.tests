import shading { vec2 }

test "the advice follows a game from bare ground to an outbreak and an empty basket" {
  var world = World(1)
  expect for_world(world).starts_with("Click or drag")
  world.set_wind(false)
  expect for_world(world).starts_with("Food is short")
  for x in -3..=3 { world.plant(:aloe, vec2(F32(x) * 8, 0)) }
  expect for_world(world).starts_with("All is calm")
  while for_world(world).starts_with("All is calm") { world.step() }
  expect for_world(world).starts_with("Orange legs")
  while not world.history.has_ongoing_outbreak() { world.step() }
  expect for_world(world).starts_with("A band is recruiting")
  for x in -60..60 { world.plant(:aloe, vec2(F32(x), 20)) }
  expect for_world(world).starts_with("The basket is empty")
}

test "a watcher isn't told to plant from an empty basket" {
  var world = World(1)
  for x in -60..60 { world.plant(:aloe, vec2(F32(x), 20)) }
  world.set_wind(true)
  expect for_world(world).starts_with("The basket is empty")
}

test "all isn't calm once the first insect is marching" {
  var world = World(1)
  for x in 0..8 {
    world.plant(:aloe, vec2(-62 + F32(x % 2) * 6, F32(x / 2) * 6))
  }

  while world.population.marching() == 0 { world.step() }
  expect not for_world(world).starts_with("All is calm")
}

test "while the wind sows, the advice speaks of a band" {
  set_time_limit(2m)
  var world = World(1)
  while world.seconds() < 70 { world.step() }
  expect world.is_wind_sowing and for_world(world).starts_with("A band is recruiting")
}

test "once barren ground leaves grass nowhere to take, a band is to be fed on clover" {
  set_time_limit(10m)
  var world = World(3), seen = Set<Text>()
  while world.reports.size < 4 {
    for _ in 0..300 { world.step() }
    line = for_world(world)
    if not line.starts_with("A band") { continue }
    seen.add(line)
    expect line.contains("grass") == can_plant(world, :grass)
    expect line.contains("grass") or (line.contains("clover") and can_plant(world, :clover))
  }

  expect seen.size == 2
}

// Tries patches all over the basin, which overlap.
fn can_plant(world: World, crop: Crop) -> Bool {
  var trial = copy world
  for y in -40..=40 by 7 {
    for x in -72..=72 by 7 {
      trial.plant(crop, vec2(F32(x), F32(y)))
      if trial.pasture.planted > world.pasture.planted { return true }
    }
  }

  false
}
