import test_tabs { BoundingBox, BrowserTab, css, wait }
import ../viewer { is_within, open_window, skip_ahead }

with test_tabs

// Resizes the window, and returns the strip between the bars, to which the camera fits the basin.
fn clearing_in(tab: BrowserTab, size: (Int, Int)) -> BoundingBox {
  tab.resize(size.0, size.1)
  tab.bounding_box(css(".clearing"))
}

fn holds(outer: BoundingBox, inner: BoundingBox) -> Bool {
  (outer.x <= inner.x + 0.5 and inner.x + inner.width <= outer.x + outer.width + 0.5)
    and (outer.y <= inner.y + 0.5 and inner.y + inner.height <= outer.y + outer.height + 0.5)
}

// The panels are in the window and clear of the basin and each other, and their words are whole.
fn expect_readable_bars(tab: BrowserTab, size: (Int, Int), clearing: BoundingBox) {
  panels = tab.bounding_boxes(css(".bar .panel"))
  for panel in panels {
    expect is_within(panel, size.0, size.1) and not panel.overlaps(clearing)
    expect panels.count(other => other.overlaps(panel)) == 1
  }

  for words in tab.bounding_boxes(css(".bar :is(h1, p, span, dt, dd, button)")) {
    expect panels.any(panel => holds(panel, words))
  }
}

test "on a tablet the basin stays still through four seasons, and the advice can be read whole" {
  set_time_limit(20m)
  tab = open_window(1112, 834, :touch_screen)
  tab.press("p")
  wait(400ms)
  sizes = [(1112, 834), (882, 690)]
  at_first = sizes.map(size => clearing_in(tab, size))
  for _ in 0..4 * 120 / 20 {
    skip_ahead(tab, 20)
    for k, size in sizes {
      expect clearing_in(tab, size) == at_first[k]
      expect_readable_bars(tab, size, at_first[k])
    }
  }

  expect tab.has_text(css(".calendar p"), "Season 5")
}
