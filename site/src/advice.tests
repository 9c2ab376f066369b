import shading { vec2 }

test "the advice follows a game from bare ground to an outbreak and an empty basket" {
  var world = World(1)
  expect for_world(world).starts_with("Click or drag")
  world.set_wind(false)
  expect for_world(world).starts_with("Food is short")
  for x in -3..=3 { world.plant(:aloe, vec2(F32(x) * 8, 0)) }
  expect for_world(world).starts_with("All is calm")
  while for_world(world).starts_with("All is calm") { world.step() }
  expect for_world(world).starts_with("Orange legs")
  while not world.history.has_outbreak() { world.step() }
  expect for_world(world).starts_with("A band is recruiting")
  for x in -60..60 { world.plant(:aloe, vec2(F32(x), 20)) }
  expect for_world(world).starts_with("The basket is empty")
}

test "a watcher isn't told to plant from an empty basket" {
  var world = World(1)
  for x in -60..60 { world.plant(:aloe, vec2(F32(x), 20)) }
  world.set_wind(true)
  expect for_world(world).starts_with("The basket is empty")
}

test "all isn't calm once the first insect is marching" {
  var world = World(1)
  for x in 0..8 {
    world.plant(:aloe, vec2(-62 + F32(x % 2) * 6, F32(x / 2) * 6))
  }

  while world.population.marching() == 0 { world.step() }
  expect not for_world(world).starts_with("All is calm")
}
