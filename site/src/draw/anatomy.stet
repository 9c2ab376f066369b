// What one locust looks like from above. In its own frame, x runs from its tail to its head.
import shading {
  Rgb, Rgba, Vec2, abs, black, direction, noise, sign, sin, smoothstep, srgb, transparent, vec2,
}
import ./shapes { coverage, disc, limb, paint }
import ./stage { Stage }

const leaf_green = srgb(0x7fe04a)
const mint_green = srgb(0xa2f07a)
const swarm_yellow = srgb(0xffd21c)
const warning_orange = srgb(0xff8a2a)
const husk_gray = srgb(0xd9d2c4)
const wing_gauze = srgb(0xffe9a0)
const ink = srgb(0x17130f)

pub type Coat = green | yellow | husk

// `height` is 1 at the top of a hop, and `unrest` is how near a solitary insect is to joining.
// `quirk` is a random number from 0 to 1, which makes each look a little different.
pub data Locust {
  at: Vec2,
  facing: Vec2,
  coat: Coat,
  quirk: F32 = 0,
  size: F32 = 1,
  height: F32 = 0,
  stride: F32 = 0,
  unrest: F32 = 0,
  opacity: F32 = 1,
}

pub fn shadow(point: Vec2) -> Rgba {
  black.with_alpha(coverage(limb(point, vec2(-0.7, 0), vec2(0.5, 0), 0.3, 0.26), 0.4) * 0.5)
}

pub fn Locust.color_at(self, point: Vec2, stage: Stage) -> Rgba {
  mirrored = vec2(point.x, abs(point.y))
  swing = sin(@stride) * sign(point.y)
  twitch = if @coat == :husk { 2 } else { sin(stage.seconds * 3 + @quirk * 40 + sign(point.y)) }
  knee = vec2(-0.7 + swing * 0.08, 0.58)
  thighs = limb(mirrored, vec2(-0.05, 0.24), knee, 0.13, 0.05)
  twigs = thin_parts(mirrored, knee, swing, twitch)
  (trunk, blur, skin) = (trunk_shape(mirrored), stage.blur, @skin())

  // It's being touched on the hind legs that changes a real locust, so they flush first.
  flush = if @coat == :yellow { 0.4 } else { smoothstep(0.15, 0.6, @unrest) }
  var color = transparent
  paint(edit color, wing_gauze, @open_wings(mirrored, stage) * 0.35)
  paint(edit color, ink, coverage(min(trunk, thighs) - 0.07, blur) * 0.85)
  paint(edit color, if @coat == :yellow { ink } else { skin * 0.7 }, coverage(twigs, blur) * 0.9)
  paint(edit color, skin.mix(warning_orange, flush) * 0.85, coverage(thighs, blur))
  paint(edit color, @back(mirrored, blur), coverage(trunk, blur))
  paint(edit color, ink, coverage(disc(mirrored, vec2(0.7, 0.15), 0.07), blur))
  color
}

// The wings open and beat only in the air.
fn Locust.open_wings(self, point: Vec2, stage: Stage) -> F32 {
  beat = sin(stage.seconds * 38 + @quirk * 20) * 0.3
  fore = limb(point, vec2(0.2, 0), direction(1.5 + beat) * 1.35, 0.06, 0.16)
  hind = limb(point, vec2(0, 0), direction(2.1 + beat) * 1.05, 0.1, 0.32)
  coverage(min(fore, hind), stage.blur) * smoothstep(0.2, 1.3, @height)
}

fn trunk_shape(point: Vec2) -> F32 {
  wings = limb(point, vec2(-1.05, 0), vec2(0.1, 0), 0.1, 0.26)
  min(wings, limb(point, vec2(0.2, 0), vec2(0.66, 0), 0.25, 0.18))
}

// The antennae, the four small legs and the hind shins.
fn thin_parts(point: Vec2, knee: Vec2, swing: F32, twitch: F32) -> F32 {
  antenna = limb(point, vec2(0.8, 0.06), vec2(1.35, 0.36 + twitch * 0.1), 0.025, 0.012)
  front = limb(point, vec2(0.42, 0.2), vec2(0.7 + swing * 0.16, 0.52), 0.04, 0.02)
  middle = limb(point, vec2(0.2, 0.2), vec2(0.1 - swing * 0.2, 0.64), 0.04, 0.02)
  shin = limb(point, knee, vec2(-1.15 + swing * 0.2, 0.48), 0.035, 0.02)
  min(min(antenna, front), min(middle, shin))
}

fn Locust.skin(self) -> Rgb {
  match @coat {
    :green => leaf_green.mix(mint_green, @quirk)
    :yellow => swarm_yellow
    :husk => husk_gray
  }
}

// A solitary back has faint seams, and a gregarious one is boldly marked in black.
fn Locust.back(self, point: Vec2, blur: F32) -> Rgb {
  collar = min(abs(point.x - 0.48), abs(point.x - 0.02 - point.y * 0.5)) - 0.015
  seams = min(collar, max(point.y - 0.012, point.x))
  rounded = @skin().mix(ink, coverage(seams, blur) * 0.4) * (1.08 - point.y * 1.1)
  if @coat != :yellow { return rounded }

  saddle = limb(point, vec2(0.18, 0.16), vec2(0.38, 0.13), 0.07, 0.06)
  spots = smoothstep(0.6, 0.72, noise(point * 11 + @quirk * 30)) * smoothstep(-0.2, -0.5, point.x)
  rounded.mix(ink, max(coverage(saddle, blur), spots * 0.85))
}
