// A spark for each bump, and a spreading ring for each change of temperament.
import gpu
import graphics { RenderPass }
import shading { Quad, Rgba, Vec2, abs, sqrt, srgb, transparent, vec2 }
import ../traces { Trace }
import ./shapes { coverage, fold, limb }
import ./stage { Stage }

const spark = srgb(0xfffaf0)
const alarm = srgb(0xffd21c)
const relief = srgb(0x9ffff0)
const widest_ring: F32 = 4

pub fn draw(edit pass: RenderPass, stage: Stage, traces: [Trace]) {
  pass.draw_quads(
    gpu.Buffer.of(traces.filter(trace => trace.happening is :bump | :joining | :calming)),
    :alpha,
    trace => stage.camera.turn_quad(Quad.square(trace.figure.at, widest_ring + 0.3)),
    (pixel, trace) => color_at(trace, stage.place_of(pixel) - trace.figure.at, stage.blur),
  )
}

fn color_at(trace: Trace, point: Vec2, blur: F32) -> Rgba {
  (spread, strength) = (sqrt(trace.age), 1 - trace.age)
  if trace.happening == :bump {
    (along, _) = fold(point, 7, trace.figure.at.x)
    ray = limb(along, vec2(0.3 + spread * 1.3, 0), vec2(0.9 + spread, 0), 0.1, 0.03)
    return spark.with_alpha(coverage(ray, blur) * strength)
  }

  ring = abs(point.length() - spread * widest_ring) - 0.2 * strength
  color = if trace.happening == :joining { alarm } else { relief }
  color.with_alpha(coverage(ring, blur) * strength)
}
