// Helpers for cutting shapes out of quads. A shape is given by a point's distance from its edge,
// which is negative inside it.
import math { tau }
import shading { Rgb, Rgba, Vec2, direction, floor, mix, random, round, saturate, smoothstep, vec2 }

// Shadows fall this way, since the sun is at the top left.
pub const shadow_offset = vec2(0.6, 0.8)

pub fn disc(point: Vec2, center: Vec2, radius: F32) -> F32 { (point - center).length() - radius }

// A line with round ends, whose radius changes evenly along it.
pub fn limb(point: Vec2, from: Vec2, to: Vec2, from_radius: F32, to_radius: F32) -> F32 {
  along = saturate((point - from).dot(to - from) / (to - from).length_squared())
  disc(point, from.mix(to, along), mix(from_radius, to_radius, along))
}

// Turns a point into the first of `count` wedges, so that a shape that's drawn along the x axis
// repeats all the way around. It also returns which wedge the point was in.
pub fn fold(point: Vec2, count: F32, spin: F32) -> (Vec2, F32) {
  turns = (point.y.atan2(point.x + 0.00001) / tau + spin) * count
  wedge = round(turns)
  (direction((turns - wedge) / count * tau) * point.length(), wedge - floor(wedge / count) * count)
}

// How much of a pixel a shape covers, where `blur` is the pixel's width.
pub fn coverage(distance: F32, blur: F32) -> F32 { saturate(0.5 - distance / blur) }

// Lays paint over a premultiplied color.
pub fn paint(edit under: Rgba, color: Rgb, amount: F32) {
  under = under.mix(color.opaque(), amount)
}

// A random number from 0 to 1 for each square of the plane, and for each `salt`.
pub fn dice(square: Vec2, salt: F32) -> F32 {
  random(
    (floor(square.x) + floor(square.y) * 1021 + salt * 65_537).to_int_clamped(-9_000_000, 9_000_000)
  )
}

// Turns a slope into flat steps with soft edges, like the washes of a painted map.
pub fn terraced(height: F32, steps: F32) -> F32 {
  below = floor(height * steps)
  (below + smoothstep(0.88, 1, height * steps - below)) / steps
}
