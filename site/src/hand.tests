import shading { Vec2, vec2 }
import test_tabs { BrowserTab, css, open_tab, wait }
import ./helpers/picture { Color, color_at, draw_a_frame }
import ./helpers/pointer { click_at, click_here, pixel_of, point_at }
import ./helpers/readings { food }
import ./helpers/tabs { open_field, open_paused_field }

with test_tabs

const nothing_planted: List<Text> = ["11,000", "0", "0", "0"]

fn plant_at(tab: BrowserTab, crop: Str, place: Vec2) {
  tab.click(crop)
  click_at(tab, place)
}

// The ring is moved aside, since it tints what's under it.
fn picture_around(tab: BrowserTab, center: Vec2) -> List<Color> {
  point_at(tab, vec2(60, 30))
  draw_a_frame(tab)
  List.filled_by(25, k => color_at(tab, center + vec2(F32(k % 5 - 2), F32(k / 5 - 2))))
}

test "U takes back a click while paused, and the ground is drawn bare, but not behind a dialog" {
  set_time_limit(12m)
  tab = open_paused_field(:wind_off)
  place = vec2(-36, -12)
  bare = picture_around(tab, place)
  expect tab.is_disabled("Undo")
  plant_at(tab, "Aloe", place)
  expect tab.is_enabled("Undo") and picture_around(tab, place) != bare

  for dialog in ["j", "?", "r"] {
    for key in [dialog, "u"] { tab.press(key) }
    expect tab.count(css("dialog[open]")) == 1
    tab.press("escape")
    expect food(tab) == ["10,520", "480", "480", "0"]
  }

  tab.press("u")
  expect food(tab) == nothing_planted and tab.is_disabled("Undo")
  expect picture_around(tab, place) == bare
}

test "Undo passes over a click that planted nothing, and the grass under an aloe shows again" {
  set_time_limit(12m)
  tab = open_paused_field(:wind_off)
  place = vec2(-27, -15)
  plant_at(tab, "Grass", place)
  grass = picture_around(tab, place)
  plant_at(tab, "Aloe", place)

  // Nothing takes in a corner. In this window the zoom buttons cover the one at (71, 39).
  click_at(tab, vec2(71, -39))
  expect food(tab)[1] == "593" and picture_around(tab, place) != grass

  tab.click("Undo")
  expect tab.is_disabled("Undo")
  tab.press("u")
  expect food(tab) == ["10,841", "159", "159", "0"] and picture_around(tab, place) == grass

  // The keys still work, though the button was dimmed while it had the focus.
  for key in ["s", "u", "p"] { tab.press(key) }
  expect food(tab)[0] == "10,841" and tab.attribute("Pause", "aria-pressed") == "false"
}

fn start_over(tab: BrowserTab) {
  tab.press("r")
  tab.click("New field")
  expect tab.is_disabled("Undo")
}

// These share a tab, since opening one with a GPU takes far longer than any of them.
test "a whole drag, a click and a press of S are each one planting, and a new field has none" {
  set_time_limit(12m)
  tab = open_paused_field(:wind_off)
  tab.click("Clover")
  point_at(tab, vec2(-29, -11))
  tab.pointer_down()
  for x in [-20, -10, 0] { point_at(tab, vec2(F32(x), -11)) }
  tab.pointer_up()
  expect food(tab)[1] == "910"
  tab.click("Undo")
  expect food(tab) == nothing_planted

  one_aloe: List<Text> = ["10,520", "480", "480", "0"]
  for is_by_key in [false, true] {
    plant_at(tab, "Aloe", vec2(-36, -12))
    if is_by_key { tab.press("s") } else { click_at(tab, vec2(-36, -12)) }
    expect food(tab)[1] == "784"
    tab.press("u")
    expect food(tab) == one_aloe

    click_at(tab, vec2(0, 0))
    expect tab.is_enabled("Undo")
    start_over(tab)
  }

  // A drag from the dunes is one planting through a change of crop, but S or U divides it.
  for key in ["2", "s", "u"] {
    plant_at(tab, "Aloe", vec2(-36, -12))
    point_at(tab, vec2(73, 0))
    tab.pointer_down()
    point_at(tab, vec2(50, 0))
    tab.press(key)
    midway = food(tab)
    point_at(tab, vec2(20, 0))
    tab.pointer_up()
    expect food(tab) != midway and (midway == one_aloe) == (key == "u")

    tab.press("u")
    expect food(tab) == if key == "2" { one_aloe } else { midway }
    start_over(tab)
  }
}

test "Undo leaves the wind's sowing and its switch alone, and the card still comes" {
  set_time_limit(20m)
  tab = open_field(:wind_on)
  wait(10s)
  tab.press("p")
  sown = food(tab)
  expect sown[..3] == ["7,971", "3,029", "2,477"] and tab.is_disabled("Undo")
  tab.press("u")
  plant_at(tab, "Clover", vec2(-27, -15))
  expect food(tab)[1] == "3,247"
  tab.click("Undo")
  expect food(tab) == sown and not tab.is_checked("Wind sows")

  tab.press("f")
  wait(120s)
  expect tab.count(css(".result[open]")) == 1
}

test "Undo works while the field runs, until the rain" {
  set_time_limit(12m)
  tab = open_field(:wind_off)
  wait(90s)
  expect tab.texts(css(".census dd")) == ["0", "0", "0", "330"]
  plant_at(tab, "Clover", vec2(-27, -15))
  wait(20s)
  expect food(tab)[0] == "10,782"
  tab.click("Undo")
  expect food(tab) == nothing_planted

  click_at(tab, vec2(-27, -15))
  wait(9s)
  expect tab.is_enabled("Undo")
  wait(1.4s)
  tab.press("u")
  expect tab.is_disabled("Undo") and food(tab)[..2] == ["11,000", "218"]
}

test "the guide lists Undo and its key" {
  tab = open_tab("/")
  tab.click("How to play")
  keys = tab.texts(css("dialog :is(dt, dd)"))
  expect keys.find("Undo") is some(at) and keys[at + 1] == "U"
}

const middle = vec2(0, 0)

// The aloe at this place starts an outbreak, whose marker covers it.
const under_marker = vec2(-45, 0)

fn run_until_there_is_a_marker(tab: BrowserTab) {
  tab.press("p")
  wait(30s)
  tab.press("p")
  (box, (x, y)) = (tab.bounding_box("Outbreak 1"), pixel_of(under_marker))
  expect box.x < x < box.x + box.width and box.y < y < box.y + box.height
}

// Takes back the last planting, and returns those of the places that it had covered.
fn undo_and_find(tab: BrowserTab, places: [Vec2]) -> List<Vec2> {
  planted = places.map(place => (place, picture_around(tab, place)))
  tab.press("u")
  planted.filter(((place, picture)) => picture_around(tab, place) != picture).map(pair => pair.0)
}

test "S uses the middle from a bar, plants nothing on a marker, and follows the arrows from there" {
  set_time_limit(12m)
  tab = open_paused_field(:wind_off)
  tab.click("Aloe")
  tab.press("s")
  expect food(tab)[1] == "480" and undo_and_find(tab, [middle]) == [middle]

  point_at(tab, under_marker)
  tab.press("s")
  expect food(tab)[0] == "10,606"
  run_until_there_is_a_marker(tab)
  tab.press("s")
  expect food(tab)[..2] == ["10,606", "394"]

  for key in "right right right s".words() { tab.press(key) }
  expect undo_and_find(tab, [vec2(-49, 0), vec2(-37, 0), middle]) == [vec2(-37, 0)]
}

// The food, and the insect under the lens, after a step that's then taken back.
fn outcome_of(tab: BrowserTab, step: fn()) -> List<Text> {
  before = food(tab)
  step()
  outcome = tab.texts(css(".food dd, .study h2"))
  if food(tab) != before { tab.press("u") }
  outcome
}

// Each of these changes what's under the pointer, and most do so without moving it.
type Shift = onto_marker | onto_its_tip | dialog_comes_and_goes | zoom_in | show_all | onto_ground

fn Shift.make(self, tab: BrowserTab) {
  match self {
    :onto_marker => tab.hover("Outbreak 1")
    :onto_its_tip => {
      tab.hover("Outbreak 1")
      wait(1s)
      tab.hover(css("[role=tooltip]"))
    }
    :dialog_comes_and_goes => for key in ["j", "escape"] {
      tab.press(key)
      wait(200ms)
    }
    :zoom_in => tab.press_in("Zoom in", "enter")
    :show_all => tab.press_in("Show all", "enter")
    :onto_ground => point_at(tab, under_marker + vec2(0, -5))
  }

  wait(200ms)
}

test "S does what a click does, however the pointer came to be on a marker or off it" {
  set_time_limit(20m)
  tab = open_paused_field(:wind_off)
  tab.press("3")
  click_at(tab, under_marker)

  // The keys keep their aim when a marker comes up there, or slides away and back. A patch there
  // adds 356 leaves to the 394, where one in the middle would add 480.
  for key in ["left", "right"] { tab.press(key) }
  run_until_there_is_a_marker(tab)
  expect outcome_of(tab, () => tab.press("s"))[1] == "750"
  for shift in [Shift.zoom_in, Shift.show_all] { shift.make(tab) }
  expect outcome_of(tab, () => tab.press("s"))[1] == "750"

  // Another patch in the middle would now have fewer leaves than one anywhere else.
  click_at(tab, middle)
  histories: List<List<Shift>> = [
    [:onto_marker],
    [:onto_its_tip],
    [:onto_marker, :dialog_comes_and_goes],
    [:onto_ground, :dialog_comes_and_goes],
    [:onto_marker, :zoom_in, :show_all],
    [:onto_marker, :zoom_in],
  ]
  for shifts in histories {
    for tool in ["3", "4"] {
      var outcomes = List<List<Text>>()
      for is_by_key in [true, false] {
        tab.press(tool)
        for shift in shifts { shift.make(tab) }
        outcomes.push(outcome_of(tab, () => if is_by_key {
          tab.press("s")
        } else {
          click_here(tab)
        }))

        tab.press("3")
        tab.hover("Aloe")
        if tab.is_enabled("Zoom out") { Shift.show_all.make(tab) }
      }

      expect outcomes[0] == outcomes[1]
    }
  }
}
