// Aiming by the keys, and S.
import shading { Vec2, vec2 }
import test_tabs { BrowserTab, css, wait }
import ./helpers/picture { color_at, count_near, draw_a_frame, picture_around }
import ./helpers/pointer { click_at, click_here, pixel_of, point_at }
import ./helpers/readings { food }
import ./helpers/tabs { open_field, open_paused_field }

with test_tabs

test "the keys alone can aim and plant" {
  set_time_limit(12m)
  tab = open_field(:wind_off)
  wait(400ms)
  for key in "3 right right right right right up up s".words() { tab.press(key) }
  expect food(tab)[1] == "480"

  // The ring is moved aside, since it tints what's under it.
  for _ in 0..5 { tab.press("left") }
  wait(1s)
  draw_a_frame(tab)
  expect count_near(tab, vec2(10, -4), 3, color => color.is_plant_green()) > 12

  // The lens is aimed with a pale cross.
  expect color_at(tab, vec2(0, -4)).brightness() < 200
  tab.press("4")
  draw_a_frame(tab)
  expect color_at(tab, vec2(0, -4)).brightness() > 200
}

test "the keys can do what a click does, with any tool and out of sight of a zoomed view" {
  set_time_limit(12m)
  tool_key = each("1", "2", "3", "4")
  (by_mouse, by_keys) = (open_field(:wind_off), open_field(:wind_off))
  for tab in [by_mouse, by_keys] {
    tab.press("p")
    tab.press(tool_key)
  }

  wait(400ms)
  outcome = css(".food dd, .study h2")
  click_at(by_mouse, vec2(-40, -10))
  expect by_keys.texts(outcome) != by_mouse.texts(outcome)

  for _ in 0..2 { by_keys.press_in("Zoom in", "enter") }
  for _ in 0..5 { by_keys.press("up") }
  by_keys.key_down("left")
  for _ in 1..20 { by_keys.key_repeat("left") }
  by_keys.key_up("left")
  by_keys.press("s")
  expect by_keys.texts(outcome) == by_mouse.texts(outcome)
}

const middle = vec2(0, 0)

// The aloe at this place starts an outbreak, whose marker covers it.
const under_marker = vec2(-45, 0)

fn run_until_there_is_a_marker(tab: BrowserTab) {
  tab.press("p")
  wait(30s)
  tab.press("p")
  (box, (x, y)) = (tab.bounding_box("Outbreak 1"), pixel_of(under_marker))
  expect box.x < x < box.x + box.width and box.y < y < box.y + box.height
}

// Takes back the last planting, and returns those of the places that it had covered.
fn undo_and_find(tab: BrowserTab, places: [Vec2]) -> List<Vec2> {
  planted = places.map(place => (place, picture_around(tab, place)))
  tab.press("u")
  planted.filter(((place, picture)) => picture_around(tab, place) != picture).map(pair => pair.0)
}

test "S uses the middle from a bar, plants nothing on a marker, and follows the arrows from there" {
  set_time_limit(12m)
  tab = open_paused_field(:wind_off)
  tab.click("Aloe")
  tab.press("s")
  expect food(tab)[1] == "480" and undo_and_find(tab, [middle]) == [middle]

  point_at(tab, under_marker)
  tab.press("s")
  expect food(tab)[0] == "10,606"
  run_until_there_is_a_marker(tab)
  tab.press("s")
  expect food(tab)[..2] == ["10,606", "394"]

  for key in "right right right s".words() { tab.press(key) }
  expect undo_and_find(tab, [vec2(-49, 0), vec2(-37, 0), middle]) == [vec2(-37, 0)]
}

// The food, and the insect under the lens, after a step that's then taken back.
fn outcome_of(tab: BrowserTab, step: fn()) -> List<Text> {
  before = food(tab)
  step()
  outcome = tab.texts(css(".food dd, .study h2"))
  if food(tab) != before { tab.press("u") }
  outcome
}

// Each of these changes what's under the pointer, and most do so without moving it.
type Shift = onto_marker | onto_its_tip | dialog_comes_and_goes | zoom_in | show_all | onto_ground

fn Shift.make(self, tab: BrowserTab) {
  match self {
    :onto_marker => tab.hover("Outbreak 1")
    :onto_its_tip => {
      tab.hover("Outbreak 1")
      wait(1s)
      tab.hover(css("[role=tooltip]"))
    }
    :dialog_comes_and_goes => for key in ["j", "escape"] {
      tab.press(key)
      wait(200ms)
    }
    :zoom_in => tab.press_in("Zoom in", "enter")
    :show_all => tab.press_in("Show all", "enter")
    :onto_ground => point_at(tab, under_marker + vec2(0, -5))
  }

  wait(200ms)
}

test "S does what a click does, however the pointer came to be on a marker or off it" {
  set_time_limit(20m)
  tab = open_paused_field(:wind_off)
  tab.press("3")
  click_at(tab, under_marker)

  // The keys keep their aim when a marker comes up there, or slides away and back. A patch there
  // adds 356 leaves to the 394, where one in the middle would add 480.
  for key in ["left", "right"] { tab.press(key) }
  run_until_there_is_a_marker(tab)
  expect outcome_of(tab, () => tab.press("s"))[1] == "750"
  for shift in [Shift.zoom_in, Shift.show_all] { shift.make(tab) }
  expect outcome_of(tab, () => tab.press("s"))[1] == "750"

  // Another patch in the middle would now have fewer leaves than one anywhere else.
  click_at(tab, middle)
  histories: List<List<Shift>> = [
    [:onto_marker],
    [:onto_its_tip],
    [:onto_marker, :dialog_comes_and_goes],
    [:onto_ground, :dialog_comes_and_goes],
    [:onto_marker, :zoom_in, :show_all],
    [:onto_marker, :zoom_in],
  ]
  for shifts in histories {
    for tool in ["3", "4"] {
      var outcomes = List<List<Text>>()
      for is_by_key in [true, false] {
        tab.press(tool)
        for shift in shifts { shift.make(tab) }
        outcomes.push(outcome_of(tab, () => if is_by_key {
          tab.press("s")
        } else {
          click_here(tab)
        }))

        tab.press("3")
        tab.hover("Aloe")
        if tab.is_enabled("Zoom out") { Shift.show_all.make(tab) }
      }

      expect outcomes[0] == outcomes[1]
    }
  }
}
