import test_tabs { BoundingBox, BrowserTab, css, wait }
import ../helpers/layout { is_within, window_sizes }
import ../helpers/readings { food }
import ../helpers/tabs { Device, open_window, skip_ahead }

with test_tabs

// Resizes the window, and returns the strip between the bars, to which the camera fits the basin.
fn clearing_in(tab: BrowserTab, size: (Int, Int)) -> BoundingBox {
  tab.resize(size.0, size.1)
  tab.bounding_box(css(".clearing"))
}

fn holds(outer: BoundingBox, inner: BoundingBox) -> Bool {
  (outer.x <= inner.x + 0.5 and inner.x + inner.width <= outer.x + outer.width + 0.5)
    and (outer.y <= inner.y + 0.5 and inner.y + inner.height <= outer.y + outer.height + 0.5)
}

// The panels are in the window and clear of the basin and each other, and their words are whole.
fn expect_readable_bars(tab: BrowserTab, size: (Int, Int), clearing: BoundingBox) {
  panels = tab.bounding_boxes(css(".bar .panel"))
  for panel in panels {
    expect is_within(panel, size.0, size.1) and not panel.overlaps(clearing)
    expect panels.count(other => other.overlaps(panel)) == 1
  }

  for words in tab.bounding_boxes(css(".bar :is(h1, p, span, dt, dd, button)")) {
    expect panels.any(panel => holds(panel, words))
  }
}

test "on a tablet the basin stays still through four seasons, and the advice can be read whole" {
  set_time_limit(20m)
  tab = open_window(1112, 834, :touch_screen)
  tab.press("p")
  wait(400ms)
  sizes = [(1112, 834), (882, 690)]
  at_first = sizes.map(size => clearing_in(tab, size))
  for _ in 0..4 * 120 / 20 {
    skip_ahead(tab, 20)
    for k, size in sizes {
      expect clearing_in(tab, size) == at_first[k]
      expect_readable_bars(tab, size, at_first[k])
    }
  }

  expect tab.has_text(css(".calendar p"), "Season 5")
}

// Lets the field run through all of the advice, every year, and food in six figures.
fn tour(tab: BrowserTab, look: fn()) {
  tab.press("p")
  wait(400ms)
  for season in 1..=11 {
    // Nobody sows in the first season, so they all starve.
    if season <= 2 { tab.press_in("Wind sows", "space") }
    gaps: List<Int> = if season <= 6 { [2, 4, 14, 50, 48, 2] } else { [120] }
    for seconds in gaps {
      look()

      // Most of the advice is only given with the wind off.
      tab.press_in("Wind sows", "space")
      look()
      tab.press_in("Wind sows", "space")
      skip_ahead(tab, seconds)
    }
  }
}

test "nothing that the bars say moves the basin or is cut off, with any device in any window" {
  set_time_limit(48m)
  device = each(Device.all)
  tab = open_window(888, 688, device)

  // The layout has one change with height, and these are on each side of it.
  sizes = window_sizes().filter(((_, height)) => height is 320 | 568)
  at_first = sizes.map(size => clearing_in(tab, size))
  var lines = Set<Text>(), most_at_top = 0, most_at_bottom = 0
  tour(tab, () => {
    // Every window is tried at each new line of advice, and whenever a bar has more to say than
    // ever.
    line = tab.texts(css(".advice"))[0]
    at_top = tab.texts(css(".calendar p"))[0].size + line.size
    at_bottom = food(tab).sum(figure => figure.size)
    if lines.has(line) and at_top <= most_at_top and at_bottom <= most_at_bottom { return }
    lines.add(line)
    most_at_top = max(most_at_top, at_top)
    most_at_bottom = max(most_at_bottom, at_bottom)
    for k, size in sizes {
      expect clearing_in(tab, size) == at_first[k]
      expect_readable_bars(tab, size, at_first[k])
    }

    tab.resize(320, 568)
  })

  expect lines.size == 9 and food(tab)[1].size == "100,000".size
}
