// Which part of the field the window shows.
import shading { Camera2d, Quad, Vec2, clamp, mix, vec2 }
import ./field

// This many pixels are left free on each side of the field.
const side_margin: F32 = 12

pub const closest_zoom: F32 = 6

// The strip of the window that's between the top and bottom bars.
pub data Clearing { top: F32, height: F32 }

// `window` and `clearing` are in CSS pixels, and `center` is the place in the field that's in the
// middle of the clearing. At a zoom of 1, all of the field just fits in there.
pub type Camera {
  pub readonly window: Vec2 = vec2(1440, 900),
  clearing: Clearing = Clearing { top: 85, height: 730 },
  center: Vec2 = Vec2.zero(),
  pub readonly zoom: F32 = 1,
}

pub fn Camera.new() -> Camera { Camera {} }

pub fn Camera.resize(edit self, window: Vec2, clearing: Clearing) {
  @window = window.max(vec2(1, 1))
  @clearing = clearing
}

// A tall window shows the field stood on end. Swapping x and y does that and is its own inverse,
// and it keeps the sun at the top left.
pub fn Camera.turn(self, v: Vec2) -> Vec2 {
  if @window.y > @window.x { vec2(v.y, v.x) } else { v }
}

pub fn Camera.turn_quad(self, quad: Quad) -> Quad {
  Quad { center: @turn(quad.center), across: @turn(quad.across), down: @turn(quad.down) }
}

pub fn Camera.pixels_per_pace(self) -> F32 {
  // In a window that's smaller than any phone's, the bars may leave no room at all.
  room = vec2(@window.x - side_margin * 2, @clearing.height).max(@window * 0.3)
  fit = room / @turn(field.size)
  min(fit.x, fit.y) * @zoom
}

pub fn Camera.frame(self) -> Camera2d {
  scale = @pixels_per_pace()
  Camera2d { top_left: @turn(@center) - @middle() / scale, size: @window / scale }
}

pub fn Camera.place_under(self, pixel: Vec2) -> Vec2 {
  @turn(@frame().top_left + pixel / @pixels_per_pace())
}

pub fn Camera.pixel_of(self, place: Vec2) -> Vec2 {
  (@turn(place) - @frame().top_left) * @pixels_per_pace()
}

pub fn Camera.middle(self) -> Vec2 { vec2(@window.x / 2, @clearing.top + @clearing.height / 2) }

// The place that's one cell from a pixel, in a direction on the screen. It stops at the field's
// edge.
pub fn Camera.place_beside(self, pixel: Vec2, direction: Vec2) -> Vec2 {
  place = @place_under(pixel) + @turn(direction) * field.cell_size
  place.max(field.size / -2).min(field.size / 2)
}

// Zooms by a factor, and carries what was under one pixel to another.
pub fn Camera.drag(edit self, from: Vec2, to: Vec2, factor: F32) {
  held = @place_under(from)
  @zoom = clamp(@zoom * factor, 1, closest_zoom)
  @look_at(@center + held - @place_under(to))
}

pub fn Camera.zoom_by(edit self, factor: F32) { @drag(@middle(), @middle(), factor) }

pub fn Camera.show_all(edit self) { (@zoom, @center) = (1, Vec2.zero()) }

// Pans until a place is well inside the window, or as near to that as the camera can go.
pub fn Camera.bring_into_view(edit self, place: Vec2) {
  pixel = @pixel_of(place)
  @drag(pixel, pixel.max(@window * 0.25).min(@window * 0.75), 1)
}

// Moves part of the way to a place and a zoom.
pub fn Camera.glide(edit self, place: Vec2, zoom: F32, share: F32) {
  @zoom = mix(@zoom, zoom, share)
  @look_at(@center.mix(place, share))
}

// The camera stops at the field's edges, so that the field can't be lost.
fn Camera.look_at(edit self, place: Vec2) {
  slack = field.size / 2 * (1 - 1 / (@zoom * @zoom))
  @center = place.max(slack * -1).min(slack)
}
