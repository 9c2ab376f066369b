// Where the ground is damp. The rains soak it all, and then it dries from the high ground down,
// until only an old riverbed and a few hollows are left.
import shading { Vec2, exp, noise, saturate, sin, smoothstep, vec2 }
import ./field

// The middle of the old riverbed.
pub fn river_y(x: F32) -> F32 { sin(x * 0.055 + 0.5) * 17 - x * 0.12 }

// How low the ground lies, from 0 to 1. The shaders draw the damp from this same formula.
pub fn lowness(place: Vec2) -> F32 {
  from_river = (place.y - river_y(place.x)) / 13
  hollows = noise(place * 0.05 + vec2(11, 5)) * 0.55 + noise(place * 0.16 + vec2(3, 40)) * 0.13
  inland = smoothstep(1.05, 0.75, field.rim_ratio(place))
  saturate(exp(-from_river * from_river) * 0.48 + hollows) * inland
}

// The ground is damp where this is above 0. `drought` runs from 0 to 1.
pub fn moisture(place: Vec2, drought: F32) -> F32 { lowness(place) - drought }
