// Poses and draws the insects: the husks of the starved, the living, and a swarm that's flying off.
import gpu
import graphics { RenderPass }
import math { pi }
import shading { Quad, Vec2, direction, fract, random, saturate, sin, smoothstep }
import ../body { ticks_in_hop }
import ../insect { Insect }
import ../ticks
import ../traces { Trace }
import ./anatomy { Locust }
import ./shapes { shadow_offset }
import ./stage { Stage }

// An insect reaches no farther than this from its middle.
const extent: F32 = 1.6

// `between` is how far the picture is from the last tick to the next, from 0 to 1.
pub fn draw(edit pass: RenderPass, stage: Stage, insects: [Insect], traces: [Trace], between: F32) {
  husks = traces.filter(trace => trace.happening == :death).map(husk)
  living = insects.map(insect => walker(insect, between))
  swarm = traces.filter(trace => trace.happening == :flight).map(trace => flier(trace, between))
  locusts = gpu.Buffer.of(husks + living + swarm)
  pass.draw_quads(
    locusts,
    :alpha,
    locust => stage.camera.turn_quad(quad(locust, 0.25 + locust.height)),
    (pixel, locust) => anatomy.shadow(own_point(pixel.uv)) * locust.opacity,
  )
  pass.draw_quads(
    locusts,
    :premultiplied,
    locust => stage.camera.turn_quad(quad(locust, -0.6 * locust.height)),
    (pixel, locust) => {
      color = locust.color_at(own_point(pixel.uv), stage)
      stage.lit(color, locust.at) * locust.opacity
    },
  )
}

fn walker(insect: Insect, between: F32) -> Locust {
  (body, temper) = (insect.body, insect.temper)
  height = sin(saturate((F32(body.hop_ticks) - between) / F32(ticks_in_hop)) * pi)
  growth = 0.4 + smoothstep(0, 1, insect.seconds_old) * 0.6
  Locust {
    at: body.place(between),
    facing: body.facing,
    coat: if temper.is_gregarious() { :yellow } else { :green },
    quirk: random(insect.id),
    size: growth * (1 + height * 0.3),
    height,
    stride: body.paces * 5,
    unrest: F32(temper.level) / F32(temper.joins_at),
  }
}

fn husk(trace: Trace) -> Locust {
  opacity = smoothstep(1, 0.4, trace.age) * 0.8
  Locust { at: trace.figure.at, facing: trace.figure.facing, coat: :husk, size: 0.85, opacity }
}

// The swarm takes off a few at a time, and each flier turns downwind as it climbs.
fn flier(trace: Trace, between: F32) -> Locust {
  quirk = fract(trace.figure.at.x * 7.3)
  aloft = max(trace.age * trace.happening.seconds + between * ticks.seconds - quirk * 1.5, 0)
  downwind = direction(fract(quirk * 9) * 0.5 - 0.7)
  Locust {
    at: trace.figure.at + trace.figure.facing * (aloft * 5) + downwind * (aloft * aloft * 6),
    facing: (trace.figure.facing * 5 + downwind * (aloft * 12)).normalize_or_zero(),
    coat: :yellow,
    quirk,
    size: 1 + aloft * 0.5,
    height: aloft * 3,
    opacity: smoothstep(1, 0.85, trace.age),
  }
}

// `shift` moves the quad away from the sun.
fn quad(locust: Locust, shift: F32) -> Quad {
  across = locust.facing * (extent * locust.size)
  Quad { center: locust.at + shadow_offset * shift, across, down: across.perpendicular() }
}

fn own_point(uv: Vec2) -> Vec2 { (uv - 0.5) * (2 * extent) }
