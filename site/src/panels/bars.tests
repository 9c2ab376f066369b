// The layout. The camera fits the basin to the clearing between the bars, and the clearing stays
// still.
import shading { Vec2, vec2 }
import test_tabs { BoundingBox, BrowserTab, css, wait }
import ../field
import ../helpers/layout { is_within, window_sizes }
import ../helpers/readings { food }
import ../helpers/tabs { Device, open_window, skip_ahead }
import ../helpers/twin { Twin }

with test_tabs

// Resizes the window, and returns the strip between the bars, to which the camera fits the basin.
fn clearing_in(tab: BrowserTab, size: (Int, Int)) -> BoundingBox {
  tab.resize(size.0, size.1)
  tab.bounding_box(css(".clearing"))
}

// A paused field with two markers in it, from which a test can tell where the basin is drawn.
type Survey { tab: BrowserTab, origins: List<Vec2> }

fn Survey.new(device: Device = :mouse) -> Survey {
  tab = open_window(888, 688, device)
  var twin = Twin(:wind_on)
  twin.show_when(tab, world => world.history.outbreaks.size == 2)
  tab.press("p")
  Survey { tab, origins: twin.world.history.outbreaks.map(outbreak => outbreak.origin) }
}

// Resizes the window, and returns the box around the basin.
fn Survey.basin_in(self, width: Int, height: Int) -> BoundingBox {
  @tab.resize(width, height)
  wait(200ms)
  pixels = @tab.bounding_boxes(css(".marker"))
    .map(box => vec2(F32(box.x + box.width / 2), F32(box.y + box.height / 2)))
  scale = (pixels[1] - pixels[0]).length() / (@origins[1] - @origins[0]).length()
  size = upright(field.size, height > width) * scale
  corner = pixels[0] - upright(@origins[0], height > width) * scale - size / 2
  BoundingBox { x: F64(corner.x), y: F64(corner.y), width: F64(size.x), height: F64(size.y) }
}

fn upright(v: Vec2, is_tall: Bool) -> Vec2 {
  if is_tall { vec2(v.y, v.x) } else { v }
}

test "on a small phone the panels leave the basin clear, and on a laptop it's 550 pixels high" {
  set_time_limit(12m)
  survey = Survey()
  expect (survey.basin_in(1280, 720).height - 550).abs() < 0.5
  for (width, height) in [(568, 320), (320, 568), (640, 360), (390, 800)] {
    basin = survey.basin_in(width, height)
    for panel in survey.tab.bounding_boxes(css(".panel, .advice")) {
      expect not panel.overlaps(basin) and is_within(panel, width, height)
    }
  }
}

test "in any window the basin just fits between the bars, which have all of their parts" {
  set_time_limit(12m)
  survey = Survey(device: each(Device.all))
  for (width, height) in window_sizes() {
    basin = survey.basin_in(width, height)
    panels = survey.tab.bounding_boxes(css(".panel, .advice"))
    expect is_within(basin, width, height)
    expect panels.all(panel => is_within(panel, width, height) and not panel.overlaps(basin))

    // A basin that was a little larger would meet a bar or the sides of the window.
    edges = panels.flat_map(panel => [panel.y, panel.y + panel.height])
    meets_bars =
      [basin.y, basin.y + basin.height].all(y => edges.any(edge => (edge - y).abs() < 18))
    expect meets_bars or basin.width > F64(width) - 25

    // There are ten buttons, a switch, eight figures with their names, and three lines of text.
    parts = survey.tab.bounding_boxes(css(".bar :is(button, label, dt, dd, h1, p)"))
    expect parts.size == 30
    for part in parts {
      expect is_within(part, width, height) and part.width > 20 and part.height > 10
      expect parts.count(other => other.overlaps(part)) == 1
    }
  }
}

test "the basin is in the middle of the clearing and as large as fits, in any window and year" {
  set_time_limit(20m)
  survey = Survey()
  for (seconds, season) in [(0, "Season 1 "), (200, "Season 3 "), (120, "Season 4 ")] {
    if seconds > 0 { skip_ahead(survey.tab, seconds) }
    expect survey.tab.has_text(css(".calendar p"), season)
    for (width, height) in window_sizes() {
      (basin, clearing) = (survey.basin_in(width, height), clearing_in(survey.tab, (width, height)))
      expect (basin.x + basin.width / 2 - F64(width) / 2).abs() < 0.1
      expect (basin.y + basin.height / 2 - clearing.y - clearing.height / 2).abs() < 0.1

      // Twelve pixels are left free on each side.
      expect min(clearing.height - basin.height, F64(width) - 24 - basin.width).abs() < 0.1
    }
  }
}

fn holds(outer: BoundingBox, inner: BoundingBox) -> Bool {
  (outer.x <= inner.x + 0.5 and inner.x + inner.width <= outer.x + outer.width + 0.5)
    and (outer.y <= inner.y + 0.5 and inner.y + inner.height <= outer.y + outer.height + 0.5)
}

// The panels are in the window and clear of the basin and each other, and their words are whole.
fn expect_readable_bars(tab: BrowserTab, size: (Int, Int), clearing: BoundingBox) {
  panels = tab.bounding_boxes(css(".bar .panel"))
  for panel in panels {
    expect is_within(panel, size.0, size.1) and not panel.overlaps(clearing)
    expect panels.count(other => other.overlaps(panel)) == 1
  }

  for words in tab.bounding_boxes(css(".bar :is(h1, p, span, dt, dd, button)")) {
    expect panels.any(panel => holds(panel, words))
  }

  expect not tab.overflows_horizontally(css(".calendar"))
}

// Lets the field run through all of the advice, every year, and food in six figures.
fn tour(tab: BrowserTab, look: fn()) {
  tab.press("p")
  wait(400ms)
  for season in 1..=11 {
    // Nobody sows in the first season, so they all starve.
    if season <= 2 { tab.press_in("Wind sows", "space") }
    gaps: List<Int> = if season <= 6 { [2, 4, 14, 50, 48, 2] } else { [120] }
    for seconds in gaps {
      look()

      // Most of the advice is only given with the wind off.
      tab.press_in("Wind sows", "space")
      look()
      tab.press_in("Wind sows", "space")
      skip_ahead(tab, seconds)
    }
  }
}

// With a touch screen's larger buttons, the top bar is at its tightest in these.
const tablets: List<(Int, Int)> = [(1112, 834), (882, 690)]

test "the basin stays still and the bars' words whole, whatever they say, in any window" {
  set_time_limit(48m)
  tab = open_window(888, 688, each(Device.all))
  sizes = tablets + window_sizes()
  at_first = sizes.map(size => clearing_in(tab, size))
  var lines = Set<Text>(), years = Set<Text>(), most_at_top = 0, most_at_bottom = 0
  tour(tab, () => {
    (line, calendar) = (tab.texts(css(".advice.panel"))[0], tab.texts(css(".calendar p"))[0])
    year = calendar.split_text(" · ").list()[1]
    (at_top, at_bottom) = (calendar.size + line.size, food(tab).sum(figure => figure.size))
    is_new = not lines.has(line) or not years.has(year)
    is_longer = at_top > most_at_top or at_bottom > most_at_bottom
    lines.add(line)
    years.add(year)
    most_at_top = max(most_at_top, at_top)
    most_at_bottom = max(most_at_bottom, at_bottom)

    // Every window is tried with a new line of advice or a new year. When a bar has more to say
    // than ever, each width is tried on both sides of the layout's one change with height.
    for k, size in sizes {
      if is_new or (is_longer and size.1 is 320 | 568) or tablets.has(size) {
        expect clearing_in(tab, size) == at_first[k]
        expect_readable_bars(tab, size, at_first[k])
      }
    }

    tab.resize(320, 568)
  })

  expect lines.size == 9 and years.size == 4 and food(tab)[1].size == "100,000".size
}
