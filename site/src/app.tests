import test_tabs { css, open_tab, wait }
import ./helpers/layout { Survey, is_within, window_sizes }
import ./helpers/picture { count_near, draw_a_frame }
import ./helpers/pointer { click_at, riverbed }
import ./helpers/tabs { Device, open_field, skip_ahead }

with test_tabs

test "a browser with no GPU is told so" {
  expect open_tab("/").is_visible("This page needs a browser with WebGPU.")
}

test "the top bar follows a season in which nothing is planted" {
  set_time_limit(12m)
  tab = open_field(:wind_off)
  expect tab.texts(css(".census dd")) == ["330", "0", "0", "0"]
  wait(55.8s)
  expect tab.is_visible("Season 1 of 4 · The kind year · rain in 1:05")
  [solitary, marching, famished, _] = tab.texts(css(".census dd")) else panic("it has four figures")
  expect marching == "0" and famished == solitary and famished != "0"

  wait(25s)
  expect tab.texts(css(".census dd")) == ["0", "0", "0", "330"]
  wait(40s)
  expect tab.is_visible("Season 2 of 4 · The lean year · rain in 2:00")
  expect tab.texts(css(".census dd")) == ["360", "0", "0", "0"]
  expect tab.is_visible("A disaster: 0 stayed green, 0 flew off and 330 starved.")
  expect tab.is_visible("Food is short, and they'll crowd onto what's left. Plant widely.")
}

test "the field outlasts the loss of the GPU" {
  set_time_limit(12m)
  tab = open_field(:wind_off)
  wait(400ms)
  tab.click("Aloe")
  click_at(tab, riverbed)
  tab.lose_gpu(missing_for: 1s)
  wait(3s)
  draw_a_frame(tab)
  expect count_near(tab, riverbed, 3, color => color.is_plant_green()) > 12
}

test "on a small phone the panels leave the basin clear, and on a laptop it's 550 pixels high" {
  set_time_limit(12m)
  survey = Survey()
  expect (survey.basin_in(1280, 720).height - 550).abs() < 0.5
  for (width, height) in [(568, 320), (320, 568), (640, 360), (390, 800)] {
    basin = survey.basin_in(width, height)
    for panel in survey.tab.bounding_boxes(css(".panel, .advice")) {
      expect not panel.overlaps(basin) and is_within(panel, width, height)
    }
  }
}

test "in any window the basin just fits between the bars, which have all of their parts" {
  set_time_limit(12m)
  survey = Survey(device: each(Device.all))
  for (width, height) in window_sizes() {
    basin = survey.basin_in(width, height)
    panels = survey.tab.bounding_boxes(css(".panel, .advice"))
    expect is_within(basin, width, height)
    expect panels.all(panel => is_within(panel, width, height) and not panel.overlaps(basin))

    // A basin that was a little larger would meet a bar or the sides of the window.
    edges = panels.flat_map(panel => [panel.y, panel.y + panel.height])
    meets_bars =
      [basin.y, basin.y + basin.height].all(y => edges.any(edge => (edge - y).abs() < 18))
    expect meets_bars or basin.width > F64(width) - 25

    // There are ten buttons, a switch, eight figures with their names, and three lines of text.
    parts = survey.tab.bounding_boxes(css(".bar :is(button, label, dt, dd, h1, p)"))
    expect parts.size == 30
    for part in parts {
      expect is_within(part, width, height) and part.width > 20 and part.height > 10
      expect parts.count(other => other.overlaps(part)) == 1
    }
  }
}

test "the advice has a backing, and the basin stays still when the advice changes" {
  set_time_limit(12m)
  survey = Survey()
  tab = survey.tab
  tab.click("Wind sows")
  expect tab.has_text(css(".advice.panel"), "A band is recruiting. Feed it on wide grass")
  under_long_advice = window_sizes().map(((width, height)) => survey.basin_in(width, height))

  // Resizing has left the pointer on the field. From a bar, the keys begin in the middle.
  tab.hover("Wind sows")
  for key in "3 up up up up up".words() { tab.press(key) }
  for direction in ["left", "down", "right"] {
    for _ in 0..12 {
      for key in [direction, direction, "s"] { tab.press(key) }
    }
  }

  expect tab.has_text(css(".advice.panel"), "The basket is empty until the rain.")
  for k, (width, height) in window_sizes() {
    expect survey.basin_in(width, height) == under_long_advice[k]
  }
}

test "the basin stays still, and the season's line whole, as the years go by" {
  set_time_limit(48m)
  survey = Survey()
  sizes = window_sizes().filter(((_, height)) => height is 320 | 568)
  at_first = sizes.map(((width, height)) => survey.basin_in(width, height))
  for title in ["Season 3 of 4 · The crowded year", "Season 4 of 4 · The long drought"] {
    while not survey.tab.has_text(css(".calendar p"), title) { skip_ahead(survey.tab, 60) }
    for k, (width, height) in sizes {
      expect survey.basin_in(width, height) == at_first[k]
      expect not survey.tab.overflows_horizontally(css(".calendar"))
    }
  }
}
