// The world that's being played. No other file can put another in its place, so keep this one
// small, and have each function but `start_over` claim that the world carries on, or loses just
// its last planting.
import shading { Vec2 }
import ./crops { Crop }
import ./world { Planting, World }

var has_opened = false
pub var world = first_world()

// No task runs until every var has its first value.
task finish_opening { @has_opened = true }

// No claim can tell a var's first value from a later call, so this is checked on every call.
fn first_world() -> World {
  if @has_opened { panic("the field is opened only once") }
  World(1)
}

pub fn step() {
  claim @world.carries_on_from(old @world)

  @world.step()
}

pub fn plant(crop: Crop, place: Vec2, part_of: Planting) -> Bool {
  claim @world.carries_on_from(old @world)

  @world.plant(crop, place, part_of: part_of)
}

pub fn undo() {
  claim @world.is_undone_from(old @world)

  @world.undo()
}

pub fn toggle_wind() {
  claim @world.carries_on_from(old @world)

  @world.set_wind(not @world.is_wind_sowing)
}

// Someone who starts over means to play, so the whole basket is theirs.
pub fn start_over() {
  @world = World(Random.below(1_000_000))
  @world.set_wind(false)
}
