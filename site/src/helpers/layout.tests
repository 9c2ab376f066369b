// Measures where things are in the window.
import shading { Vec2, vec2 }
import test_tabs { BoundingBox, BrowserTab, css, wait }
import ../field
import ./tabs { Device, open_window }
import ./twin { Twin }

// A paused field with two markers in it, from which a test can tell where the basin is drawn.
pub type Survey { pub readonly tab: BrowserTab, origins: List<Vec2> }

pub fn Survey.new(device: Device = :mouse) -> Survey {
  tab = open_window(888, 688, device)
  var twin = Twin(:wind_on)
  twin.show_when(tab, world => world.history.outbreaks.size == 2)
  tab.press("p")
  Survey { tab, origins: twin.world.history.outbreaks.map(outbreak => outbreak.origin) }
}

// Resizes the window, and returns the box around the basin.
pub fn Survey.basin_in(self, width: Int, height: Int) -> BoundingBox {
  @tab.resize(width, height)
  wait(200ms)
  pixels = @tab.bounding_boxes(css(".marker"))
    .map(box => vec2(F32(box.x + box.width / 2), F32(box.y + box.height / 2)))
  scale = (pixels[1] - pixels[0]).length() / (@origins[1] - @origins[0]).length()
  size = upright(field.size, height > width) * scale
  corner = pixels[0] - upright(@origins[0], height > width) * scale - size / 2
  BoundingBox { x: F64(corner.x), y: F64(corner.y), width: F64(size.x), height: F64(size.y) }
}

fn upright(v: Vec2, is_tall: Bool) -> Vec2 {
  if is_tall { vec2(v.y, v.x) } else { v }
}

pub fn is_within(box: BoundingBox, width: Int, height: Int) -> Bool {
  box.x >= 0
    and box.y >= 0
    and box.x + box.width <= F64(width)
    and box.y + box.height <= F64(height)
}

// These are on each side of every change in the layout.
pub fn window_sizes() -> List<(Int, Int)> {
  [320, 360, 389, 390, 567, 568, 700, 839, 840, 1099, 1100, 1920]
    .flat_map(width => [320, 499, 500, 568, 900].map(height => (width, height)))
    .filter(((width, height)) => max(width, height) >= 568)
}
