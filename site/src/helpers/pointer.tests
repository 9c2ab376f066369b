// Works the mouse and the fingers, at a pixel of the window or at a place in the field.
import shading { Vec2, vec2 }
import test_tabs { BrowserTab, css }
import ./tabs { Device }

// Grass takes in the first of these places, and not in the second.
pub const riverbed = vec2(0, 0)
pub const high_ground = vec2(20, -37)

// This holds in the window that `open_field` opens, until it's zoomed.
pub fn pixel_of(place: Vec2) -> (F64, F64) { (444 + F64(place.x) * 6, 358 + F64(place.y) * 6) }

pub fn middle_of(tab: BrowserTab, target: Str) -> (F64, F64) {
  box = tab.bounding_box(target)
  (box.x + box.width / 2, box.y + box.height / 2)
}

// Puts the mouse's button or a finger down on whatever is at a pixel of the window.
pub fn press_pixel(tab: BrowserTab, device: Device, pixel: (F64, F64)) {
  dialog = [css(".confirm[open]"), css("dialog[open]")].first_where(open => tab.count(open) == 1)
  front = dialog else css("html")
  box = tab.bounding_box(front)
  (x, y) = (pixel.0 - box.x, pixel.1 - box.y)
  if device == :touch_screen { return tab.finger_down(front, x, y) }
  tab.point_at(front, x, y)
  tab.pointer_down()
}

pub fn slide(tab: BrowserTab, device: Device, to: (F64, F64), finger: Int = 1) {
  match device {
    :mouse => tab.point_at(css("canvas"), to.0, to.1)
    :touch_screen => tab.finger_move(css("canvas"), to.0, to.1, finger: finger)
  }
}

pub fn release(tab: BrowserTab, device: Device) {
  if device == :touch_screen { tab.finger_up() } else { tab.pointer_up() }
}

pub fn click_pixel(tab: BrowserTab, device: Device, pixel: (F64, F64)) {
  press_pixel(tab, device, pixel)
  release(tab, device)
}

// Clicks the mouse without moving it.
pub fn click_here(tab: BrowserTab) {
  tab.pointer_down()
  tab.pointer_up()
}

// These two fail if a marker or a panel is in the way.
pub fn point_at(tab: BrowserTab, place: Vec2) { slide(tab, :mouse, pixel_of(place)) }

pub fn click_at(tab: BrowserTab, place: Vec2) {
  point_at(tab, place)
  click_here(tab)
}

// A marker would catch the pointer, so the keys take the aim the last of the way.
pub fn aim_under_marker(tab: BrowserTab, place: Vec2) {
  point_at(tab, place + vec2(0, 6))
  for _ in 0..3 { tab.press("up") }
}
