// Helpers for the tests that open the page and look at its picture.
import shading { Vec2, vec2 }
import test_tabs { BoundingBox, BrowserTab, css, open_blank_tab, wait }
import ./field
import ./world { World }

pub type Device = mouse | touch_screen

pub fn open_window(width: Int, height: Int, device: Device) -> BrowserTab {
  tab = open_blank_tab()
  tab.add_gpu()
  if device == :touch_screen { tab.add_touch_screen() }
  tab.resize(width, height)
  tab.set_frame_rate(5)
  tab.set_gpu_drawing(false)
  tab.visit("/")
  tab
}

// In a window of this size, a pace is exactly six pixels. The wind is stopped before it sows.
pub fn open_field() -> BrowserTab {
  tab = open_window(888, 688, :mouse)
  tab.click("Wind sows")
  tab
}

pub fn open_paused_field() -> BrowserTab {
  tab = open_field()
  tab.press("p")
  wait(400ms)
  tab
}

// A paused field that the wind has sown, with three markers in it and Aloe chosen.
pub fn open_phone_field() -> BrowserTab {
  tab = open_window(390, 800, :touch_screen)
  wait(70s)
  for key in ["p", "3"] { tab.press(key) }
  expect_only_the_wind_has_sown(tab)
  tab
}

pub fn expect_only_the_wind_has_sown(tab: BrowserTab) {
  expect tab.texts(css(".basket dd")) == ["3,612"]
  expect tab.is_checked("Wind sows") and tab.is_disabled("Undo")
}

// Puts the mouse's button or a finger down on whatever is at a pixel of the window.
pub fn press_pixel(tab: BrowserTab, device: Device, pixel: (F64, F64)) {
  dialog = [css(".confirm[open]"), css("dialog[open]")].first_where(open => tab.count(open) == 1)
  front = dialog else css("html")
  box = tab.bounding_box(front)
  (x, y) = (pixel.0 - box.x, pixel.1 - box.y)
  if device == :touch_screen { return tab.finger_down(front, x, y) }
  tab.point_at(front, x, y)
  tab.pointer_down()
}

pub fn release(tab: BrowserTab, device: Device) {
  if device == :touch_screen { tab.finger_up() } else { tab.pointer_up() }
}

pub fn click_pixel(tab: BrowserTab, device: Device, pixel: (F64, F64)) {
  press_pixel(tab, device, pixel)
  release(tab, device)
}

pub fn middle_of(tab: BrowserTab, target: Str) -> (F64, F64) {
  box = tab.bounding_box(target)
  (box.x + box.width / 2, box.y + box.height / 2)
}

// Runs a paused field on at fast forward, and pauses it again. A frame is 24 ticks.
pub fn skip_ahead(tab: BrowserTab, seconds: Int) {
  tab.press("f")
  wait(250ms * seconds)
  tab.press("p")
}

pub fn pixel_of(place: Vec2) -> (F64, F64) { (444 + F64(place.x) * 6, 358 + F64(place.y) * 6) }

// The test's GPU is slow, so it draws only when there's something to look at.
pub fn draw_a_frame(tab: BrowserTab) {
  tab.set_gpu_drawing(true)
  wait(400ms)
  tab.set_gpu_drawing(false)
}

pub data Color { r: Int, g: Int, b: Int }

pub fn color_at(tab: BrowserTab, place: Vec2) -> Color {
  (x, y) = pixel_of(place)
  seen = tab.color_at(css("canvas"), x, y)
  Color { r: seen.r, g: seen.g, b: seen.b }
}

pub fn Color.brightness(self) -> Int { (@r + @g + @b) / 3 }

pub fn Color.is_insect_green(self) -> Bool { @g > 140 and @g > @r + 30 and @r > @b + 15 }

// A plant is bluer than an insect, but not as blue as the stream.
pub fn Color.is_plant_green(self) -> Bool { @g > @r + 30 and @r < @b < @g + 12 }

pub fn Color.is_swarm_yellow(self) -> Bool { @r > 170 and @g > 135 and @r > @g and @b < 70 }

pub fn Color.is_raw_clay(self) -> Bool { 65 < @r < 170 and @r * 10 > @g * 16 and @r > @b + 30 }

pub fn Color.is_gray(self) -> Bool { (@r - @g).abs() * 5 < @g and @g * 10 < @b * 12 }

// How many of 49 spots, in a square around a place, have such a color.
pub fn count_near(tab: BrowserTab, center: Vec2, radius: F32, is_wanted: fn(Color) -> Bool) -> Int {
  var found = 0
  for y in -3..=3 {
    for x in -3..=3 {
      if is_wanted(color_at(tab, center + vec2(F32(x), F32(y)) * (radius / 3))) { found += 1 }
    }
  }

  found
}

pub fn point_at(tab: BrowserTab, place: Vec2) {
  (x, y) = pixel_of(place)
  tab.point_at(css("canvas"), x, y)
}

pub fn click_at(tab: BrowserTab, place: Vec2) {
  point_at(tab, place)
  tab.pointer_down()
  tab.pointer_up()
}

// The page's world starts from a known seed, so a test can run a twin of it to learn where
// everything should be. A frame is six ticks.
pub type Twin { pub readonly world: World, frames_ahead: Int = 0 }

pub fn Twin.new(is_wind_sowing: Bool) -> Twin {
  var world = World(1)
  world.set_wind(is_wind_sowing)
  Twin { world }
}

// Runs until there's something to see, and then brings the page to the same moment and draws it.
pub fn Twin.show_when(edit self, tab: BrowserTab, is_ready: fn(World) -> Bool) {
  while @frames_ahead < 2 or not is_ready(@world) {
    for _ in 0..6 { @world.step() }
    @frames_ahead += 1
  }

  wait(200ms * (replace(edit @frames_ahead, 0) - 2))
  draw_a_frame(tab)
}

// A paused field with two markers in it, from which a test can tell where the basin is drawn.
pub type Survey { pub readonly tab: BrowserTab, origins: List<Vec2> }

pub fn Survey.new(device: Device = :mouse) -> Survey {
  tab = open_window(888, 688, device)
  var twin = Twin(true)
  twin.show_when(tab, world => world.history.outbreaks.size == 2)
  tab.press("p")
  Survey { tab, origins: twin.world.history.outbreaks.map(outbreak => outbreak.origin) }
}

// Resizes the window, and returns the box around the basin.
pub fn Survey.basin_in(self, width: Int, height: Int) -> BoundingBox {
  @tab.resize(width, height)
  wait(200ms)
  pixels = @tab.bounding_boxes(css(".marker"))
    .map(box => vec2(F32(box.x + box.width / 2), F32(box.y + box.height / 2)))
  scale = (pixels[1] - pixels[0]).length() / (@origins[1] - @origins[0]).length()
  size = upright(field.size, height > width) * scale
  corner = pixels[0] - upright(@origins[0], height > width) * scale - size / 2
  BoundingBox { x: F64(corner.x), y: F64(corner.y), width: F64(size.x), height: F64(size.y) }
}

fn upright(v: Vec2, is_tall: Bool) -> Vec2 {
  if is_tall { vec2(v.y, v.x) } else { v }
}

pub fn is_within(box: BoundingBox, width: Int, height: Int) -> Bool {
  box.x >= 0
    and box.y >= 0
    and box.x + box.width <= F64(width)
    and box.y + box.height <= F64(height)
}

// These are on each side of every change in the layout.
pub fn window_sizes() -> List<(Int, Int)> {
  [320, 360, 389, 390, 567, 568, 700, 839, 840, 1099, 1100, 1920]
    .flat_map(width => [320, 499, 500, 568, 900].map(height => (width, height)))
    .filter(((width, height)) => max(width, height) >= 568)
}

// The basket, and what's planted, standing and eaten.
pub fn food(tab: BrowserTab) -> List<Text> { tab.texts(css(".food dd")) }

// The clock, the census and the food.
pub fn figures(tab: BrowserTab) -> List<Text> {
  tab.texts(css(".calendar p, .census dd, .food dd"))
}
