// What all of the shaders need to know about the moment that they're drawing.
import graphics { Fragment }
import shading { Rgb, Rgba, Vec2, noise, rgb, smoothstep, vec2 }
import ../camera { Camera }

// `blur` is the width of one of the canvas's pixels, in paces.
pub data Stage { camera: Camera, blur: F32, seconds: F32, drought: F32, rain: F32 }

pub fn Stage.place_of(self, pixel: Fragment) -> Vec2 { @camera.turn(pixel.position_2d()) }

// The sun grows hotter as the ground dries, and the clouds' shadows thin out.
pub fn Stage.light_at(self, place: Vec2) -> Rgb {
  sun = rgb(1.08, 1.1, 1.1).mix(rgb(1.16, 1.02, 0.86), @drought)
  cloud = noise(place * 0.022 + vec2(-0.03, 0.012) * @seconds)
  shade = smoothstep(0.5, 0.85, cloud - @drought * 0.2) * 0.7
  sun.mix(rgb(0.62, 0.68, 0.84), shade).mix(rgb(0.72, 0.88, 1.2), @rain)
}

pub fn Stage.lit(self, color: Rgba, place: Vec2) -> Rgba { color * @light_at(place).opaque() }
