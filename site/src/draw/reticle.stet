// Marks that show where the chosen crop would take, where the lens would pick, and who is under it.
import gpu
import graphics { RenderPass }
import shading { Quad, Rgb, Rgba, Vec2, abs, fract, srgb, transparent }
import ../barrens { Barrens }
import ../crops { Crop }
import ../field
import ./shapes { coverage, fold, paint }
import ./stage { Stage }

const welcome = srgb(0xe6ffe0)
const refused = srgb(0xff5a48)

pub data Aim { at: Vec2, crop: Crop, has_leaves: Bool }

pub type Sights = ring(Aim) | cross(Vec2)

pub fn draw(edit pass: RenderPass, stage: Stage, sights: Sights, barrens: Barrens) {
  match sights {
    :ring(aim) => draw_ring(edit pass, stage, aim, barrens)
    :cross(place) => draw_cross(edit pass, stage, place)
  }
}

fn draw_ring(edit pass: RenderPass, stage: Stage, aim: Aim, barrens: Barrens) {
  barren_cells = gpu.Buffer.of(barrens.cells)
  pass.draw_quads(
    gpu.Buffer.of([aim]),
    :premultiplied,
    ring => stage.camera.turn_quad(Quad.square(ring.at, ring.crop.radius + 1)),
    (pixel, ring) => {
      place = stage.place_of(pixel)
      ring.color_at(place, barren_cells.items()[field.cell_at(place)], stage)
    },
  )
}

fn Aim.color_at(self, place: Vec2, is_barren: Bool, stage: Stage) -> Rgba {
  takes = @has_leaves and @crop.grows_at(place, stage.drought, is_barren)

  // A refusal is washed thickly to show over gray ground, and striped so that it can't pass for a
  // scar.
  stripe = coverage(abs(fract((place.x + place.y) / 1.6) - 0.5) - 0.15, stage.blur)
  (tint, wash): (Rgb, F32) = if takes { (welcome, 0.07) } else { (refused, 0.2 + stripe * 0.4) }
  (along, _) = fold(place - @at, 24, stage.seconds * 0.01)
  outside = along.x - @crop.radius
  dash = max(abs(outside) - stage.blur, abs(along.y) - @crop.radius * 0.085)

  var color = transparent
  paint(edit color, tint, coverage(outside, stage.blur) * wash)
  paint(edit color, tint, coverage(dash, stage.blur) * 0.8)
  color
}

fn draw_cross(edit pass: RenderPass, stage: Stage, place: Vec2) {
  pass.draw_quads(
    gpu.Buffer.of([place]),
    :alpha,
    center => stage.camera.turn_quad(Quad.square(center, 1.2)),
    (pixel, center) => {
      offset = stage.place_of(pixel) - center
      welcome.with_alpha(coverage(min(abs(offset.x), abs(offset.y)) - stage.blur, stage.blur))
    },
  )
}

pub fn draw_halo(edit pass: RenderPass, stage: Stage, place: Vec2) {
  pass.draw_quads(
    gpu.Buffer.of([place]),
    :alpha,
    center => stage.camera.turn_quad(Quad.square(center, 3)),
    (pixel, center) => {
      ring = abs((stage.place_of(pixel) - center).length() - 2.2) - stage.blur * 1.2
      welcome.with_alpha(coverage(ring, stage.blur) * 0.85)
    },
  )
}
