// Undo, first in the world and then on the page.
import shading { vec2 }
import test_tabs { BrowserTab, css, open_tab, wait }
import ./helpers/picture { picture_around }
import ./helpers/pointer { click_at, point_at }
import ./helpers/readings { food }
import ./helpers/tabs { open_field, open_paused_field }
import ./rules/grid { cell_count }
import ./rules/pasture { supply }

test "an undo hands back the last planting, less every bite from its cells" {
  (bites, left, returned) = each((0, 3, 10), (4, 3, 6), (10, 3, 0), (12, 1, 0))
  var pasture = Pasture()
  pasture.plant(7, 3)
  before = copy pasture
  pasture.plant(7, 10)
  pasture.add_to_planting(before)
  for _ in 0..bites { _ = pasture.bite(7) }
  expect pasture.can_undo() == (returned > 0)

  pasture.undo()
  expect (pasture.leaves[7], pasture.in_basket) == (left, supply - 13 + returned)
  expect (pasture.planted, pasture.eaten) == (13 - returned, bites)
}

fn World.accounts(self) -> (Int, Int, Int) {
  (@pasture.in_basket, @pasture.planted, @pasture.standing())
}

fn World.has_the_food_of(self, other: World) -> Bool {
  @pasture == other.pasture and @greenery == other.greenery
}

test "after an undo, the season plays exactly as if nothing had been planted" {
  set_time_limit(2m)
  var world = World.without_wind(), untouched = World.without_wind()
  world.plant(:aloe, vec2(-36, -12))
  expect world.accounts() == (10_520, 480, 480)
  world.undo()
  for _ in 0..2 {
    expect world.has_the_food_of(untouched) and world.population == untouched.population
    expect world.history == untouched.history and world.reports == untouched.reports
    world.run_for(120)
    untouched.run_for(120)
  }
}

test "an undo uncovers the grass under an aloe, passes over a miss, and goes back one step only" {
  var world = World.without_wind()
  world.plant(:grass, vec2(-27, -15))
  grass = copy world.greenery.plants
  world.plant(:aloe, vec2(-27, -15))
  expect not world.plant(:aloe, vec2(71, 39))
  expect world.pasture.planted == 159 + 434 and world.greenery.plants != grass
  for _ in 0..2 {
    world.undo()
    expect world.accounts() == (10_841, 159, 159) and world.greenery.plants == grass
  }
}

test "an undo takes only what fitted in cells that filled up" {
  var world = World.without_wind()
  world.plant(:aloe, vec2(-36, -12))
  first = copy world
  world.plant(:aloe, vec2(-36, -12))
  expect world.pasture.planted == 480 + 304
  world.undo()
  expect world.accounts() == (10_520, 480, 480) and world.pasture.leaves == first.pasture.leaves
  expect world.greenery.plants == first.greenery.plants
}

test "what an undo uncovers has gone on growing, and shows at its own size at once" {
  (under, over) = (each(Crop.all), each(Crop.all))
  var world = World { rng: random.new(1) }
  world.plant(under, vec2(0, 0))
  var alone = copy world
  world.plant(over, vec2(0, 0))
  world.plant(over, vec2(3, 0), part_of: :last_planting)
  world.run_for(1)
  alone.run_for(1)
  world.undo()
  expect world.greenery.plants == alone.greenery.plants
}

test "what the wind sows over a planting outlasts its undo, and shows as its own crop" {
  var world = World { rng: random.new(1) }
  var winds_own = copy world
  world.plant(:aloe, vec2(0, 0))
  world.set_wind(true)
  world.sow_by_wind(:clover, vec2(2, 0))
  winds_own.sow_by_wind(:clover, vec2(2, 0))
  world.undo()
  expect world.has_the_food_of(winds_own) and world.is_wind_sowing
}

test "an undo leaves what's been eaten, and the outbreak that it caused" {
  var world = World.provoked()
  before = copy world
  expect 0 < before.pasture.eaten < 480 and before.history.has_ongoing_outbreak()
  world.undo()
  expect world.accounts() == (11_000 - before.pasture.eaten, before.pasture.eaten, 0)
  expect world.population == before.population and world.history == before.history
}

test "the rain makes a planting final, even in the middle of a drag" {
  var world = World { rng: random.new(1) }.on_the_eve_of_rain()
  world.plant(:aloe, vec2(0, 0))
  world.step()
  at_rain = copy world
  world.undo()
  expect world.has_the_food_of(at_rain) and world.accounts() == (11_000, 480, 480)

  world.plant(:aloe, vec2(3, 0), part_of: :last_planting)
  world.undo()
  expect world.has_the_food_of(at_rain)
}

test "a field whose only planting was undone still has a result" {
  var world = World(1)
  world.run_for(10)
  expect world.accounts() == (7971, 3029, 2477) and not world.pasture.can_undo()
  world.plant(:clover, vec2(-27, -15))
  expect world.pasture.planted == 3029 + 218
  world.undo()
  expect world.accounts() == (7971, 3029, 2477) and not world.is_wind_sowing
  for _ in 0..4 {
    world = world.on_the_eve_of_rain()
    world.step()
  }

  expect world.outcome() is not none
}

// In this plain model each leaf is marked with its planting's number, or with 0 if the wind sowed
// it. `leaves` is what the cells have now.
fn mark_new_leaves(edit marks: List<List<Int>>, leaves: [Int], number: Int) {
  for cell, count in leaves { marks[cell].grow_by(count - marks[cell].size, number) }
}

fn drop_eaten_leaves(edit marks: List<List<Int>>, leaves: [Int], last: Int) {
  for cell, count in leaves {
    while marks[cell].size > count { _ = marks[cell].remove(marks[cell].find(last) else 0) }
  }
}

test "among hungry insects and the wind, an undo takes just the leaves that a plain model marks" {
  set_time_limit(4m)
  var rng = random.new(each(1..=3)), world = World(1)
  world.run_for(105)
  var marks = List.filled(cell_count, List<Int>()), last = 1, returned = 0
  mark_new_leaves(edit marks, world.pasture.leaves, 0)
  for _ in 0..120 {
    match rng.below(5) {
      0 | 1 => {
        planted = world.pasture.planted
        part_of: Planting = if rng.below(2) == 0 { :last_planting } else { :new_planting }
        world.plant(Crop.all[rng.below(3)], field.random_place(edit rng) / 4, part_of: part_of)
        if world.pasture.planted > planted and part_of == :new_planting { last += 1 }
        mark_new_leaves(edit marks, world.pasture.leaves, last)
        world.set_wind(rng.below(2) == 0)
      }
      2 => {
        returned += marks.sum(cell => cell.count(mark => mark == last))
        for edit cell in marks { cell.retain(mark => mark != last) }
        world.undo()
        expect world.pasture.leaves == marks.map(cell => cell.size)
      }
      else => for _ in 0..20 {
        // The wind sows before anyone eats, so a field with no insects shows what it sowed.
        var unbitten = World { ..world, population: Population() }
        unbitten.step()
        world.step()
        mark_new_leaves(edit marks, unbitten.pasture.leaves, 0)
        drop_eaten_leaves(edit marks, world.pasture.leaves, last)
        if world.season.tick == 0 { last += 1 }
      }
    }

    expect world.pasture.can_undo() == marks.any(cell => cell.has(last))
  }

  expect returned > 1000 and world.season.number == 2
}

const nothing_planted: List<Text> = ["11,000", "0", "0", "0"]

fn plant_at(tab: BrowserTab, crop: Str, place: Vec2) {
  tab.click(crop)
  click_at(tab, place)
}

test "U takes back a click while paused, and the ground is drawn bare, but not behind a dialog"
    with test_tabs {
  set_time_limit(12m)
  tab = open_paused_field(:wind_off)
  place = vec2(-36, -12)
  bare = picture_around(tab, place)
  expect tab.is_disabled("Undo")
  plant_at(tab, "Aloe", place)
  expect tab.is_enabled("Undo") and picture_around(tab, place) != bare

  for dialog in ["j", "?", "r"] {
    for key in [dialog, "u"] { tab.press(key) }
    expect tab.count(css("dialog[open]")) == 1
    tab.press("escape")
    expect food(tab) == ["10,520", "480", "480", "0"]
  }

  tab.press("u")
  expect food(tab) == nothing_planted and tab.is_disabled("Undo")
  expect picture_around(tab, place) == bare
}

test "Undo passes over a click that planted nothing, and the grass under an aloe shows again"
    with test_tabs {
  set_time_limit(12m)
  tab = open_paused_field(:wind_off)
  place = vec2(-27, -15)
  plant_at(tab, "Grass", place)
  grass = picture_around(tab, place)
  plant_at(tab, "Aloe", place)

  // Nothing takes in a corner. In this window the zoom buttons cover the one at (71, 39).
  click_at(tab, vec2(71, -39))
  expect food(tab)[1] == "593" and picture_around(tab, place) != grass

  tab.click("Undo")
  expect tab.is_disabled("Undo")
  tab.press("u")
  expect food(tab) == ["10,841", "159", "159", "0"] and picture_around(tab, place) == grass

  // The keys still work, though the button was dimmed while it had the focus.
  for key in ["s", "u", "p"] { tab.press(key) }
  expect food(tab)[0] == "10,841" and tab.attribute("Pause", "aria-pressed") == "false"
}

fn start_over(tab: BrowserTab) {
  tab.press("r")
  tab.click("New field")
  expect tab.is_disabled("Undo")
}

// These share a tab, since opening one with a GPU takes far longer than any of them.
test "a whole drag, a click and a press of S are each one planting, and a new field has none"
    with test_tabs {
  set_time_limit(12m)
  tab = open_paused_field(:wind_off)
  tab.click("Clover")
  point_at(tab, vec2(-29, -11))
  tab.pointer_down()
  for x in [-20, -10, 0] { point_at(tab, vec2(F32(x), -11)) }
  tab.pointer_up()
  expect food(tab)[1] == "910"
  tab.click("Undo")
  expect food(tab) == nothing_planted

  one_aloe: List<Text> = ["10,520", "480", "480", "0"]
  for is_by_key in [false, true] {
    plant_at(tab, "Aloe", vec2(-36, -12))
    if is_by_key { tab.press("s") } else { click_at(tab, vec2(-36, -12)) }
    expect food(tab)[1] == "784"
    tab.press("u")
    expect food(tab) == one_aloe

    click_at(tab, vec2(0, 0))
    expect tab.is_enabled("Undo")
    start_over(tab)
  }

  // A drag from the dunes is one planting through a change of crop, but S or U divides it.
  for key in ["2", "s", "u"] {
    plant_at(tab, "Aloe", vec2(-36, -12))
    point_at(tab, vec2(73, 0))
    tab.pointer_down()
    point_at(tab, vec2(50, 0))
    tab.press(key)
    midway = food(tab)
    point_at(tab, vec2(20, 0))
    tab.pointer_up()
    expect food(tab) != midway and (midway == one_aloe) == (key == "u")

    tab.press("u")
    expect food(tab) == if key == "2" { one_aloe } else { midway }
    start_over(tab)
  }
}

test "Undo leaves the wind's sowing and its switch alone, and the card still comes" with test_tabs {
  set_time_limit(20m)
  tab = open_field(:wind_on)
  wait(10s)
  tab.press("p")
  sown = food(tab)
  expect sown[..3] == ["7,971", "3,029", "2,477"] and tab.is_disabled("Undo")
  tab.press("u")
  plant_at(tab, "Clover", vec2(-27, -15))
  expect food(tab)[1] == "3,247"
  tab.click("Undo")
  expect food(tab) == sown and not tab.is_checked("Wind sows")

  tab.press("f")
  wait(120s)
  expect tab.count(css(".result[open]")) == 1
}

test "Undo works while the field runs, until the rain" with test_tabs {
  set_time_limit(12m)
  tab = open_field(:wind_off)
  wait(90s)
  expect tab.texts(css(".census dd")) == ["0", "0", "0", "330"]
  plant_at(tab, "Clover", vec2(-27, -15))
  wait(20s)
  expect food(tab)[0] == "10,782"
  tab.click("Undo")
  expect food(tab) == nothing_planted

  click_at(tab, vec2(-27, -15))
  wait(9s)
  expect tab.is_enabled("Undo")
  wait(1.4s)
  tab.press("u")
  expect tab.is_disabled("Undo") and food(tab)[..2] == ["11,000", "218"]
}

test "the guide lists Undo and its key" with test_tabs {
  tab = open_tab("/")
  tab.click("How to play")
  keys = tab.texts(css("dialog :is(dt, dd)"))
  expect keys.find("Undo") is some(at) and keys[at + 1] == "U"
}
