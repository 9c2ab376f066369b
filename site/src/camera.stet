// Which part of the field the window shows.
import shading { Camera2d, Quad, Vec2, vec2 }
import ./field

// This many pixels are left free for the bars above and below the field.
const margins = vec2(24, 170)

// `window` is in CSS pixels.
pub type Camera { window: Vec2 = vec2(1440, 900) }

pub fn Camera.new() -> Camera { Camera {} }

pub fn Camera.resize(edit self, window: Vec2) { @window = window.max(vec2(1, 1)) }

// A tall window shows the field stood on end. Swapping x and y does that and is its own inverse,
// and it keeps the sun at the top left.
pub fn Camera.turn(self, v: Vec2) -> Vec2 {
  if @window.y > @window.x { vec2(v.y, v.x) } else { v }
}

pub fn Camera.turn_quad(self, quad: Quad) -> Quad {
  Quad { center: @turn(quad.center), across: @turn(quad.across), down: @turn(quad.down) }
}

pub fn Camera.pixels_per_pace(self) -> F32 {
  fit = (@window - margins).max(@window * 0.7) / @turn(field.size)
  min(fit.x, fit.y)
}

pub fn Camera.frame(self) -> Camera2d {
  size = @window / @pixels_per_pace()
  Camera2d { top_left: size / -2, size }
}

pub fn Camera.place_under(self, pixel: Vec2) -> Vec2 {
  @turn(@frame().top_left + pixel / @pixels_per_pace())
}

pub fn Camera.pixel_of(self, place: Vec2) -> Vec2 {
  (@turn(place) - @frame().top_left) * @pixels_per_pace()
}
