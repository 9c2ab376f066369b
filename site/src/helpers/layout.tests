// The windows that a layout is tried in.
import test_tabs { BoundingBox, BrowserTab, css, open_tab }

pub fn is_within(box: BoundingBox, width: Int, height: Int) -> Bool {
  box.x >= 0
    and box.y >= 0
    and box.x + box.width <= F64(width)
    and box.y + box.height <= F64(height)
}

// These are on each side of every change in the layout. Some of those are style.css's limits, and
// those at 560 and 567 are where a phone's top and bottom bars lose a row.
const widths: List<Int> = [
  320, 360, 389, 390, 559, 560, 566, 567, 568, 700, 839, 840, 1099, 1100, 1920,
]

const heights: List<Int> = [320, 499, 500, 568, 900]

pub fn window_sizes() -> List<(Int, Int)> {
  widths
    .flat_map(width => heights.map(height => (width, height)))
    .filter(((width, height)) => max(width, height) >= 568)
}

fn bar_heights(tab: BrowserTab, width: Int, height: Int) -> List<F64> {
  tab.resize(width, height)
  tab.bounding_boxes(css(".bar")).map(bar => bar.height)
}

test "the bars change their rows only between window sizes that are a pixel apart" with test_tabs {
  set_time_limit(4m)
  tab = open_tab("/")
  rows = heights.map(height => widths.map(width => bar_heights(tab, width, height)))
  for y, row in rows {
    for x, bars in row {
      if x > 0 and widths[x] - widths[x - 1] > 1 { expect bars == row[x - 1] }
      if y > 0 and heights[y] - heights[y - 1] > 1 { expect bars == rows[y - 1][x] }
    }
  }
}
