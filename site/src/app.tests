import shading { Vec2, direction, vec2 }
import test_tabs { css, open_tab, wait }
import ./helpers/layout { Survey, is_within, window_sizes }
import ./helpers/picture { color_at, count_near, draw_a_frame }
import ./helpers/pointer { click_at, high_ground, pixel_of, point_at, riverbed }
import ./helpers/readings { food }
import ./helpers/tabs { Device, open_field, open_paused_field, skip_ahead }

with test_tabs

test "a browser with no GPU is told so" {
  expect open_tab("/").is_visible("This page needs a browser with WebGPU.")
}

test "a drag lays patches side by side" {
  set_time_limit(12m)
  tab = open_field(:wind_off)
  tab.click("Aloe")
  wait(400ms)
  point_at(tab, vec2(0, 0))
  tab.pointer_down()
  for x in 1..=13 { point_at(tab, vec2(F32(x), 0)) }
  tab.pointer_up()
  expect food(tab)[1] == "1,262"
}

test "a quick drag leaves no gaps" {
  set_time_limit(12m)
  tab = open_field(:wind_off)
  tab.click("Aloe")
  wait(400ms)
  point_at(tab, vec2(-30, 0))
  tab.pointer_down()
  for x in [-10, 10, 30] { point_at(tab, vec2(F32(x), 0)) }
  tab.pointer_up()

  // That's twelve patches, 5.44 paces apart.
  expect food(tab)[1] == "4,774"
}

test "the keys alone can aim and plant" {
  set_time_limit(12m)
  tab = open_field(:wind_off)
  wait(400ms)
  for key in "3 right right right right right up up s".words() { tab.press(key) }
  expect food(tab)[1] == "480"

  // The ring is moved aside, since it tints what's under it.
  for _ in 0..5 { tab.press("left") }
  wait(1s)
  draw_a_frame(tab)
  expect count_near(tab, vec2(10, -4), 3, color => color.is_plant_green()) > 12

  // The lens is aimed with a pale cross.
  expect color_at(tab, vec2(0, -4)).brightness() < 200
  tab.press("4")
  draw_a_frame(tab)
  expect color_at(tab, vec2(0, -4)).brightness() > 200
}

test "the keys can do what a click does, with any tool and out of sight of a zoomed view" {
  set_time_limit(12m)
  tool = each("1", "2", "3", "4")
  (by_mouse, by_keys) = (open_field(:wind_off), open_field(:wind_off))
  for tab in [by_mouse, by_keys] {
    tab.press("p")
    tab.press(tool)
  }

  wait(400ms)
  outcome = css(".food dd, .study h2")
  click_at(by_mouse, vec2(-40, -10))
  expect by_keys.texts(outcome) != by_mouse.texts(outcome)

  for _ in 0..2 { by_keys.press_in("Zoom in", "enter") }
  for _ in 0..5 { by_keys.press("up") }
  by_keys.key_down("left")
  for _ in 1..20 { by_keys.key_repeat("left") }
  by_keys.key_up("left")
  by_keys.press("s")
  expect by_keys.texts(outcome) == by_mouse.texts(outcome)
}

test "a rich clump turns them yellow, and they strip the ground around it" {
  set_time_limit(12m)
  tab = open_field(:wind_off)
  draw_a_frame(tab)
  place = vec2(-36, -12)
  expect count_near(tab, place, 5, color => color.is_swarm_yellow() or color.is_raw_clay()) == 0
  expect tab.count(css(".marker")) == 0

  tab.click("Aloe")
  for _ in 0..3 { click_at(tab, place) }
  point_at(tab, high_ground)
  wait(28s)
  draw_a_frame(tab)
  expect count_near(tab, place, 5, color => color.is_swarm_yellow()) >= 3
  expect count_near(tab, place, 7, color => color.is_raw_clay()) >= 10
  expect count_near(tab, place * -1, 7, color => color.is_raw_clay()) == 0

  expect tab.texts(css(".marker")) == ["1"]
  (marker, (x, y)) = (tab.bounding_box(css(".marker")), pixel_of(place))
  expect (marker.x - x).abs() < 45 and (marker.y - y).abs() < 45

  // Pointing at the marker dims all but the ground that this outbreak stripped.
  undimmed = color_at(tab, vec2(-30, 37)).brightness()
  tab.hover("Outbreak 1")
  draw_a_frame(tab)
  expect color_at(tab, vec2(-30, 37)).brightness() < undimmed - 30
  expect count_near(tab, place, 4, color => color.r > 100) >= 30
}

test "each of two distant bands has its own marker, stripped ground and entry" {
  set_time_limit(12m)
  tab = open_paused_field(:wind_off)
  tab.click("Aloe")
  (west, east) = (vec2(-45, 0), vec2(45, 0))
  for clump in [west, east] { click_at(tab, clump) }
  tab.press("p")
  wait(30s)
  tab.press("p")
  expect tab.texts(css(".census .yellow dd")) == ["115"]
  expect tab.texts(css(".marker.raging")) == ["1", "2"]

  for (name, own, other) in [("Outbreak 1", west, east), ("Outbreak 2", east, west)] {
    (marker, (x, y)) = (tab.bounding_box(name), pixel_of(own))
    (across, down) = (marker.x + marker.width / 2 - x, marker.y + marker.height / 2 - y)
    expect (across * across + down * down).sqrt() < 8 * 6

    // Ground that isn't picked out is dimmed, and only the insects on it stay bright.
    tab.hover(name)
    draw_a_frame(tab)
    expect count_near(tab, own, 4, color => color.is_raw_clay() and color.r > 100) >= 10
    expect count_near(tab, other, 4, color => color.is_raw_clay() and color.r > 100) == 0
  }

  tab.click("Field journal")
  expect tab.texts(css("dialog li")) == [
    "In season 1, 60 marched at its height. It's still going.",
    "In season 1, 55 marched at its height. It's still going.",
  ]
}

test "the top bar follows a season in which nothing is planted" {
  set_time_limit(12m)
  tab = open_field(:wind_off)
  expect tab.texts(css(".census dd")) == ["330", "0", "0", "0"]
  wait(55.8s)
  expect tab.is_visible("Season 1 of 4 · The kind year · rain in 1:05")
  [solitary, marching, famished, _] = tab.texts(css(".census dd")) else panic("it has four figures")
  expect marching == "0" and famished == solitary and famished != "0"

  wait(25s)
  expect tab.texts(css(".census dd")) == ["0", "0", "0", "330"]
  wait(40s)
  expect tab.is_visible("Season 2 of 4 · The lean year · rain in 2:00")
  expect tab.texts(css(".census dd")) == ["360", "0", "0", "0"]
  expect tab.is_visible("A disaster: 0 stayed green, 0 flew off and 330 starved.")
  expect tab.is_visible("Food is short, and they'll crowd onto what's left. Plant widely.")
}

test "a pinch zooms in on the field, and plants nothing" {
  set_time_limit(12m)
  tab = open_field(:wind_off)
  wait(400ms)
  tab.click("Aloe")
  click_at(tab, vec2(0, 0))

  canvas = css("canvas")
  tab.finger_down(canvas, 414, 358, finger: 1)
  tab.finger_down(canvas, 474, 358, finger: 2)
  tab.finger_move(canvas, 264, 358, finger: 1)
  tab.finger_move(canvas, 624, 358, finger: 2)
  tab.finger_up(finger: 1)
  tab.finger_up(finger: 2)
  wait(1s)
  draw_a_frame(tab)

  // The clump's edge is now about twenty of the old paces from the middle.
  expect count_near(tab, vec2(10, 0), 4, color => color.is_plant_green()) > 12
  expect food(tab)[1] == "480"
}

test "the field outlasts the loss of the GPU" {
  set_time_limit(12m)
  tab = open_field(:wind_off)
  wait(400ms)
  tab.click("Aloe")
  click_at(tab, riverbed)
  tab.lose_gpu(missing_for: 1s)
  wait(3s)
  draw_a_frame(tab)
  expect count_near(tab, riverbed, 3, color => color.is_plant_green()) > 12
}

test "on a phone the field stands on end, and a plant comes up under the finger" {
  set_time_limit(12m)
  tab = open_field(:wind_off)
  tab.resize(390, 800)
  wait(400ms)
  tab.click("Aloe")
  tab.finger_down(css("canvas"), 120, 560)
  tab.finger_up()
  wait(1s)
  draw_a_frame(tab)
  row = List.filled_by(20, k => tab.color_at(css("canvas"), 110 + F64(k), 560))
  expect row.count(color => color.g > color.r and color.b > color.r) > 8
  expect tab.bounding_boxes(css(".panel")).all(box => box.x >= 0 and box.x + box.width <= 390)
}

test "on a small phone the panels leave the basin clear, and on a laptop it's 550 pixels high" {
  set_time_limit(12m)
  survey = Survey()
  expect (survey.basin_in(1280, 720).height - 550).abs() < 0.5
  for (width, height) in [(568, 320), (320, 568), (640, 360), (390, 800)] {
    basin = survey.basin_in(width, height)
    for panel in survey.tab.bounding_boxes(css(".panel, .advice")) {
      expect not panel.overlaps(basin) and is_within(panel, width, height)
    }
  }
}

test "in any window the basin just fits between the bars, which have all of their parts" {
  set_time_limit(12m)
  survey = Survey(device: each(Device.all))
  for (width, height) in window_sizes() {
    basin = survey.basin_in(width, height)
    panels = survey.tab.bounding_boxes(css(".panel, .advice"))
    expect is_within(basin, width, height)
    expect panels.all(panel => is_within(panel, width, height) and not panel.overlaps(basin))

    // A basin that was a little larger would meet a bar or the sides of the window.
    edges = panels.flat_map(panel => [panel.y, panel.y + panel.height])
    meets_bars =
      [basin.y, basin.y + basin.height].all(y => edges.any(edge => (edge - y).abs() < 18))
    expect meets_bars or basin.width > F64(width) - 25

    // There are ten buttons, a switch, eight figures with their names, and three lines of text.
    parts = survey.tab.bounding_boxes(css(".bar :is(button, label, dt, dd, h1, p)"))
    expect parts.size == 30
    for part in parts {
      expect is_within(part, width, height) and part.width > 20 and part.height > 10
      expect parts.count(other => other.overlaps(part)) == 1
    }
  }
}

test "the advice has a backing, and the basin stays still when the advice changes" {
  set_time_limit(12m)
  survey = Survey()
  tab = survey.tab
  tab.click("Wind sows")
  expect tab.has_text(css(".advice.panel"), "A band is recruiting. Feed it on wide grass")
  under_long_advice = window_sizes().map(((width, height)) => survey.basin_in(width, height))

  // Resizing has left the pointer on the field. From a bar, the keys begin in the middle.
  tab.hover("Wind sows")
  for key in "3 up up up up up".words() { tab.press(key) }
  for direction in ["left", "down", "right"] {
    for _ in 0..12 {
      for key in [direction, direction, "s"] { tab.press(key) }
    }
  }

  expect tab.has_text(css(".advice.panel"), "The basket is empty until the rain.")
  for k, (width, height) in window_sizes() {
    expect survey.basin_in(width, height) == under_long_advice[k]
  }
}

test "the basin stays still, and the season's line whole, as the years go by" {
  set_time_limit(48m)
  survey = Survey()
  sizes = window_sizes().filter(((_, height)) => height is 320 | 568)
  at_first = sizes.map(((width, height)) => survey.basin_in(width, height))
  for title in ["Season 3 of 4 · The crowded year", "Season 4 of 4 · The long drought"] {
    while not survey.tab.has_text(css(".calendar p"), title) { skip_ahead(survey.tab, 60) }
    for k, (width, height) in sizes {
      expect survey.basin_in(width, height) == at_first[k]
      expect not survey.tab.overflows_horizontally(css(".calendar"))
    }
  }
}
