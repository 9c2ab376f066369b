// The insects, seen from above. In an insect's own frame, x runs from its tail to its head.
import gpu
import graphics { RenderPass }
import math { pi }
import shading {
  Quad, Rgb, Rgba, Vec2, abs, black, noise, random, saturate, sign, sin, smoothstep, srgb,
  transparent, vec2,
}
import ../body { ticks_in_hop }
import ../insect { Insect }
import ./shapes { coverage, disc, limb, paint, shadow_offset }
import ./stage { Stage }

const leaf_green = srgb(0x7fe04a)
const mint_green = srgb(0xa2f07a)
const swarm_yellow = srgb(0xffd21c)
const warning_orange = srgb(0xff8a2a)
const ink = srgb(0x17130f)

// An insect reaches no farther than this from its middle.
const extent: F32 = 1.6

// `height` is 1 at the top of a hop. `unrest` is how near a solitary insect is to joining.
data Locust {
  at: Vec2,
  facing: Vec2,
  size: F32,
  height: F32,
  stride: F32,
  unrest: F32,
  quirk: F32,
  is_gregarious: Bool,
}

// `between` is how far the picture is from the last tick to the next, from 0 to 1.
pub fn draw(edit pass: RenderPass, stage: Stage, insects: [Insect], between: F32) {
  locusts = gpu.Buffer.of(insects.map(insect => Locust.of_insect(insect, between)))
  pass.draw_quads(
    locusts,
    :alpha,
    locust => stage.camera.turn_quad(locust.quad(shadow_offset * (0.25 + locust.height))),
    (pixel, _) => shadow(own_point(pixel.uv)),
  )
  pass.draw_quads(
    locusts,
    :premultiplied,
    locust => stage.camera.turn_quad(locust.quad(shadow_offset * (-0.6 * locust.height))),
    (pixel, locust) => stage.lit(locust.color_at(own_point(pixel.uv), stage), locust.at),
  )
}

fn Locust.of_insect(insect: Insect, between: F32) -> Locust {
  (body, temper) = (insect.body, insect.temper)
  height = sin(saturate((F32(body.hop_ticks) - between) / F32(ticks_in_hop)) * pi)
  Locust {
    at: body.was_at.mix(body.at, between),
    facing: body.facing,
    size: (0.4 + smoothstep(0, 1, insect.seconds_old) * 0.6) * (1 + height * 0.3),
    height,
    stride: body.paces * 5,
    unrest: F32(temper.level) / F32(temper.joins_at),
    quirk: random(insect.id),
    is_gregarious: temper.is_gregarious(),
  }
}

fn Locust.quad(self, offset: Vec2) -> Quad {
  across = @facing * (extent * @size)
  Quad { center: @at + offset, across, down: across.perpendicular() }
}

fn own_point(uv: Vec2) -> Vec2 { (uv - 0.5) * (2 * extent) }

fn shadow(point: Vec2) -> Rgba {
  black.with_alpha(coverage(limb(point, vec2(-0.7, 0), vec2(0.5, 0), 0.3, 0.26), 0.4) * 0.5)
}

fn Locust.color_at(self, point: Vec2, stage: Stage) -> Rgba {
  mirrored = vec2(point.x, abs(point.y))
  swing = sin(@stride) * sign(point.y)
  twitch = sin(stage.seconds * 3 + @quirk * 40 + sign(point.y))
  knee = vec2(-0.7 + swing * 0.08, 0.58)
  thighs = limb(mirrored, vec2(-0.05, 0.24), knee, 0.13, 0.05)
  twigs = thin_parts(mirrored, knee, swing, twitch)
  (trunk, blur, skin) = (trunk_shape(mirrored), stage.blur, @skin())

  // It's being touched on the hind legs that changes a real locust, so they flush first.
  flush = if @is_gregarious { 0.4 } else { smoothstep(0.15, 0.6, @unrest) }
  var color = transparent
  paint(edit color, ink, coverage(min(trunk, thighs) - 0.07, blur) * 0.85)
  paint(edit color, if @is_gregarious { ink } else { skin * 0.7 }, coverage(twigs, blur) * 0.9)
  paint(edit color, skin.mix(warning_orange, flush) * 0.85, coverage(thighs, blur))
  paint(edit color, @back(mirrored, blur), coverage(trunk, blur))
  paint(edit color, ink, coverage(disc(mirrored, vec2(0.7, 0.15), 0.07), blur))
  color
}

fn trunk_shape(point: Vec2) -> F32 {
  wings = limb(point, vec2(-1.05, 0), vec2(0.1, 0), 0.1, 0.26)
  min(wings, limb(point, vec2(0.2, 0), vec2(0.66, 0), 0.25, 0.18))
}

// The antennae, the four small legs and the hind shins.
fn thin_parts(point: Vec2, knee: Vec2, swing: F32, twitch: F32) -> F32 {
  antenna = limb(point, vec2(0.8, 0.06), vec2(1.35, 0.36 + twitch * 0.1), 0.025, 0.012)
  front = limb(point, vec2(0.42, 0.2), vec2(0.7 + swing * 0.16, 0.52), 0.04, 0.02)
  middle = limb(point, vec2(0.2, 0.2), vec2(0.1 - swing * 0.2, 0.64), 0.04, 0.02)
  shin = limb(point, knee, vec2(-1.15 + swing * 0.2, 0.48), 0.035, 0.02)
  min(min(antenna, front), min(middle, shin))
}

fn Locust.skin(self) -> Rgb {
  if @is_gregarious { swarm_yellow } else { leaf_green.mix(mint_green, @quirk) }
}

// A solitary back has faint seams, and a gregarious one is boldly marked in black.
fn Locust.back(self, point: Vec2, blur: F32) -> Rgb {
  collar = min(abs(point.x - 0.48), abs(point.x - 0.02 - point.y * 0.5)) - 0.015
  seams = min(collar, max(point.y - 0.012, point.x))
  rounded = @skin().mix(ink, coverage(seams, blur) * 0.4) * (1.08 - point.y * 1.1)
  if not @is_gregarious { return rounded }

  saddle = limb(point, vec2(0.18, 0.16), vec2(0.38, 0.13), 0.07, 0.06)
  spots = smoothstep(0.6, 0.72, noise(point * 11 + @quirk * 30)) * smoothstep(-0.2, -0.5, point.x)
  rounded.mix(ink, max(coverage(saddle, blur), spots * 0.85))
}
