// The standing food. Each cell that has any shows one plant, which shrinks as it's eaten.
import gpu
import graphics { RenderPass }
import shading {
  Quad, Rgba, Vec2, abs, black, direction, fract, random, sin, smoothstep, srgb, transparent, vec2,
}
import ../crops { Crop }
import ../field
import ../greenery { Greenery }
import ../rules/grid { cell_count }
import ./shapes { coverage, disc, fold, limb, paint, shadow_offset }
import ./stage { Stage }

// The plants are bluer and darker than the insects, so that a green insect shows against them.
const grass_root = srgb(0x1c5436)
const grass_tip = srgb(0x55a56a)
const clover_leaf = srgb(0x1f7d5c)
const clover_mark = srgb(0x74bfa0)
const clover_flower = srgb(0xf29ac2)
const aloe_heart = srgb(0x17565e)
const aloe_leaf = srgb(0x5cc2b8)
const aloe_tip = srgb(0xf0707a)

data Rosette { at: Vec2, radius: F32, quirk: F32, crop: Crop }

pub fn draw(edit pass: RenderPass, stage: Stage, greenery: Greenery) {
  pass.draw_quads(
    gpu.Buffer.of(rosettes(greenery)),
    :premultiplied,
    rosette => stage.camera.turn_quad(Quad.square(rosette.at, rosette.radius * 1.25)),
    (pixel, rosette) => stage.lit(rosette.color_at(stage.place_of(pixel), stage), rosette.at),
  )
}

fn rosettes(greenery: Greenery) -> List<Rosette> {
  var found = List<Rosette>()
  for cell in 0..cell_count {
    plant = greenery.plants[cell]
    if not plant.is_visible() { continue }
    at = field.center_of(cell) + (vec2(random(cell * 3), random(cell * 3 + 1)) - 0.5) * 1.5
    radius = plant.size * full_radius(plant.crop)
    found.push(Rosette { at, radius, quirk: random(cell * 3 + 2), crop: plant.crop })
  }

  found
}

table full_radius(crop: Crop) -> F32 {
  :grass  => 2
  :clover => 1.7
  :aloe   => 2.4
}

// Gusts run across the field, and bend each leaf more toward its tip.
fn Rosette.color_at(self, place: Vec2, stage: Stage) -> Rgba {
  upright = (place - @at) / @radius
  gust = sin(stage.seconds * 1.7 - @at.x * 0.16 + @at.y * 0.07 + @quirk)
  sway = vec2(0.15, -0.05) * (gust * upright.length_squared())
  blur = stage.blur / @radius

  var color = transparent
  paint(edit color, black, smoothstep(0.95, 0.1, (upright - shadow_offset * 0.22).length()) * 0.35)
  match @crop {
    :grass => paint_grass(edit color, upright - sway, @quirk, blur)
    :clover => paint_clover(edit color, upright - sway * 0.4, @quirk, blur)
    :aloe => paint_aloe(edit color, upright, @quirk, blur)
  }

  color
}

fn paint_grass(edit color: Rgba, point: Vec2, quirk: F32, blur: F32) {
  for layer in 0..2 {
    curl = point.length() * (F32(layer) - 0.5) * 0.12
    (along, blade) = fold(point, 8, quirk + F32(layer) * 0.3 + curl)
    length = 0.55 + fract(blade * 0.618 + quirk * 7) * 0.45
    shape = limb(along, vec2(0.15, 0), vec2(length, 0), 0.075, 0.01)
    green = grass_root.mix(grass_tip, along.x * (0.5 + F32(layer) * 0.4 + quirk * 0.4))
    paint(edit color, green, coverage(shape, blur))
  }
}

fn paint_clover(edit color: Rgba, point: Vec2, quirk: F32, blur: F32) {
  for sprig in 0..3 {
    stem = direction(F32(sprig) * 2.1 + quirk * 9) * 0.45
    (along, _) = fold(point - stem, 3, quirk * F32(sprig + 3))
    leaflet = disc(along, vec2(0.29, 0), 0.235)
    chevron = smoothstep(0.06, 0.01, abs(along.x + abs(along.y) * 0.6 - 0.32))
    green = clover_leaf.mix(clover_mark, chevron * 0.5) * (0.65 + F32(sprig) * 0.25)
    paint(edit color, black, coverage(leaflet - 0.04, blur + 0.05) * 0.45)
    paint(edit color, green, coverage(leaflet, blur))
  }

  if quirk > 0.6 {
    (petal, _) = fold(point, 9, quirk)
    paint(
      edit color,
      clover_flower * (0.55 + petal.x * 2),
      coverage(disc(petal, vec2(0.12, 0), 0.13), blur),
    )
  }
}

fn paint_aloe(edit color: Rgba, point: Vec2, quirk: F32, blur: F32) {
  for layer in 0..3 {
    length = 1 - F32(layer) * 0.27
    (along, _) = fold(point, 7 - F32(layer), quirk + F32(layer) * 0.38)
    leaf = limb(along, vec2(0.15 * length, 0), vec2(length, 0), 0.22 * length, 0.01)
    green = aloe_heart.mix(aloe_leaf, along.x / length * (0.7 + F32(layer) * 0.3))
    creased = green.mix(aloe_tip, smoothstep(0.65, 1, along.x / length))
      * (0.7 + coverage(along.y, blur) * 0.4)
    paint(edit color, black, coverage(leaf - 0.03, blur + 0.06) * 0.5)
    paint(edit color, creased, coverage(leaf, blur))
  }
}
