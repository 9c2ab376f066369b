// The basin's floor, with its damp and its stubble, and the dunes around it.
import graphics { Grid, RenderPass }
import shading {
  Rgb, Vec2, abs, direction, fract, noise, rgb, saturate, sin, smoothstep, srgb, vec2, white,
}
import ../field
import ../soil
import ./scars { Scar, scar_at }
import ./shapes { coverage, dice, disc, fold, limb, shadow_offset, terraced }
import ./stage { Stage }

const dry_earth = srgb(0xab8860)
const dusty_earth = srgb(0x937050)
const damp_earth = srgb(0x6e4f38)
const wet_earth = srgb(0x322830)
const wet_stain = rgb(0.52, 0.35, 0.3)
const water = srgb(0x2f6c86)
const glint = srgb(0xa8dce0)
const straw = srgb(0xd2b880)
const moss = srgb(0x77704e)
const stone = srgb(0x9a8578)
const sunny_sand = srgb(0x8d5a44)
const shaded_sand = srgb(0x4c3138)

pub fn draw(edit pass: RenderPass, stage: Stage, stripped: Grid<Scar>) {
  pass.fill(pixel => {
    place = stage.place_of(pixel)
    rim = field.rim_ratio(place) + (noise(place * 0.25) - 0.5) * 0.03
    floor = basin_floor(place, scar_at(stripped, place), stage)
    land = floor.mix(dunes(place, rim), smoothstep(0.99, 1.03, rim))
    grain = 0.9 + noise(place * 5) * 0.12 + noise(place * 1.3) * 0.08
    with_stones(land, place, stage.blur) * grain * stage.light_at(place)
  })
}

fn basin_floor(place: Vec2, scar: Scar, stage: Stage) -> Rgb {
  moisture = soil.moisture(place, stage.drought) + (noise(place * 1.1) - 0.5) * 0.012
  tone = terraced(moisture, 10)
  dry = dry_earth.mix(dusty_earth, smoothstep(-0.5, -0.05, tone + noise(place * 0.3) * 0.06))
  damp = damp_earth.mix(wet_earth, saturate(tone * 1.7))
  dampness = smoothstep(-0.008, 0.008, moisture)
  tufts = stubble(place, stage.blur) * 0.55
  topsoil = dry.mix(damp, dampness).mix(straw.mix(moss, dampness), tufts)
  clay = scar.clay_at(place, stage.blur) * white.mix(wet_stain * (1 - tone * 0.7), dampness)
  crust = scar.crust_at(place, dampness, stage.blur)
  floor = topsoil.mix(clay, scar.clay_cover()).mix(crust, scar.crust_cover())

  // A line of salt marks the edge of the damp, which is as far as grass will take.
  salt = smoothstep(0.012, 0, abs(moisture + 0.014)) * 0.22
  with_stream(floor.mix(straw, salt), place, moisture, stage)
}

// Three shallow threads of water braid along the riverbed, and thin away as it dries.
fn with_stream(under: Rgb, place: Vec2, moisture: F32, stage: Stage) -> Rgb {
  across = place.y - soil.river_y(place.x)
  if abs(across) > 6 { return under }

  var shore: F32 = 9
  for thread in 0..3 {
    along = vec2(place.x * 0.11, F32(thread) * 7)
    width = smoothstep(0.1, 0.6, moisture) * (0.65 + noise(along * 3) * 0.9) - 0.5
    shore = min(shore, abs(across - (noise(along) - 0.5) * 8) - width)
  }

  ripples = noise(vec2(place.x * 0.6 - stage.seconds * 1.3, across * 2.6))
  surface =
    water.mix(glint, smoothstep(0.7, 0.95, ripples) * 0.4 + smoothstep(-0.15, 0, shore) * 0.12)
  bank = under * (1 - smoothstep(0.5, 0, shore) * 0.35)
  bank.mix(surface, coverage(shore, stage.blur) * 0.8)
}

// Last year's dead tufts, which aren't food.
fn stubble(place: Vec2, blur: F32) -> F32 {
  square = place.rotate(direction(0.5)) / 1.7 + noise(place * 0.2)
  size = dice(square, 1) * smoothstep(0.2, 0.7, noise(place * 0.13))
  offset = square.map(fract) - 0.35 - vec2(dice(square, 2), dice(square, 3)) * 0.3
  (point, wedge) = fold(offset * 1.7, 6, dice(square, 2))
  length = size * (0.45 + sin(wedge * 2.4) * 0.15) + 0.01
  coverage(limb(point, vec2(0, 0), vec2(length, 0.05), 0.05, 0.01), blur)
    * smoothstep(0.15, 0.4, size)
}

fn dunes(place: Vec2, rim: F32) -> Rgb {
  sweep = place.x * 0.05 + place.y * 0.085 + noise(place * 0.045) * 1.7 + noise(place * 0.14) * 0.2
  slope = smoothstep(0, 0.85, fract(sweep)) * smoothstep(1, 0.95, fract(sweep))
  ripples = sin(sweep * 60 + noise(place * 0.5) * 5) * 0.05
  shaded_sand.mix(sunny_sand, 0.15 + slope * 0.6 + ripples) * (1 - smoothstep(1, 1.35, rim) * 0.55)
}

// Pebbles lie here and there, and boulders ring the basin.
fn with_stones(under: Rgb, place: Vec2, blur: F32) -> Rgb {
  with_stone(with_stone(under, place, 2.3, blur), place, 4.1, blur)
}

fn with_stone(under: Rgb, place: Vec2, spacing: F32, blur: F32) -> Rgb {
  square = place / spacing
  offset = (square.map(fract) - 0.36 - vec2(dice(square, 4), dice(square, 5)) * 0.2) * spacing
  on_rim = smoothstep(0.07, 0.02, abs(field.rim_ratio(place - offset) - 1.035))
  if dice(square, 6) > 0.025 + on_rim * 0.8 { return under }

  lumps = 0.75 + noise(place * (3.5 / spacing)) * 0.35
  radius = spacing * (0.07 + on_rim * (0.08 + dice(square, 7) * 0.17)) * lumps
  shadow = coverage(disc(offset, shadow_offset * (radius * 0.35), radius), blur + radius * 0.3)
  sunward = smoothstep(0.5, -0.3, offset.dot(shadow_offset) / radius)
  rock =
    stone * rgb(0.32, 0.3, 0.38).mix(rgb(0.95, 0.9, 0.85), sunward) * (0.6 + dice(square, 5) * 0.4)
  (under * (1 - shadow * 0.55)).mix(rock, coverage(offset.length() - radius, blur))
}
