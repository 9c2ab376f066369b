// Stripped ground. It's red clay until the rain, and a cracked gray crust ever after. Each time its
// wear triples, another layer shows.
import gpu
import graphics { Grid, RenderPass }
import shading {
  Rgb, Vec2, abs, black, direction, exp, fract, ln, noise, saturate, smoothstep, srgb, vec2,
}
import ../barrens { Barrens }
import ../field
import ../history { Track }
import ../rules/grid { cell_count, columns, rows }
import ../rules/wear { Wear, footfalls_to_strip }
import ./shapes { coverage, dice, limb, terraced }
import ./stage { Stage }

const raw_clay = srgb(0xc4643c)
const deep_raw_clay = srgb(0x9c3a34)
const old_clay = srgb(0xb85a48)
const deep_old_clay = srgb(0x8c3c3c)
const dry_crust = srgb(0x989898)
const damp_crust = srgb(0x56575a)
const dry_crack = srgb(0x504e4e)
const damp_crack = srgb(0x929294)
const gold = srgb(0xffd21c)

// `depth` is in layers, and `rawness` runs from 1 for fresh tracks down to 0. A stripped cell has
// 1 for either `recent` or `barren`, and any other has 0 for both.
pub data Scar {
  depth: F32 = 0,
  rawness: F32 = 0,
  heading_x: F32 = 0,
  heading_y: F32 = 0,
  recent: F32 = 0,
  barren: F32 = 0,
}

pub Scar is vector

// The logarithms are left to the GPU, since on the CPU they took a fifth of each frame's work.
pub fn survey(wear: Wear, tracks: [Track], barrens: Barrens, seconds: F32) -> Grid<Scar> {
  footfalls = gpu.Buffer.of(wear.footfalls.map(count => F32(count)))
  latest_tracks = gpu.Buffer.of(tracks)
  barren_cells = gpu.Buffer.of(barrens.cells)
  var scars = Grid.filled(columns, rows, Scar {})
  scars.cells.each((cell, edit scar) => {
    track = latest_tracks.items()[cell]
    is_stripped = footfalls.items()[cell] >= F32(footfalls_to_strip)
    is_barren = barren_cells.items()[cell]
    scar = Scar {
      depth: ln(1 + 2 * footfalls.items()[cell] / F32(footfalls_to_strip)) / ln(3),
      rawness: exp((track.seconds - seconds) / 14),
      heading_x: track.heading.x,
      heading_y: track.heading.y,
      recent: if is_stripped and not is_barren { 1 } else { 0 },
      barren: if is_barren { 1 } else { 0 },
    }
  })

  scars
}

// Noise roughens the outline, which would otherwise show the grid.
pub fn scar_at(scars: Grid<Scar>, place: Vec2) -> Scar {
  wobble = (vec2(noise(place * 0.7), noise(place * 0.7 + 31)) - 0.5) * 1.3
  scar = scars.sample((place + wobble) / field.size + 0.5, (a, b, t) => a + (b - a) * t)

  // The grid's outermost cells would otherwise stretch across the dunes.
  scar * smoothstep(1.01, 0.97, field.rim_ratio(place))
}

// This is 1 where the topsoil and its stubble are gone.
pub fn Scar.bareness(self) -> F32 { smoothstep(0.88, 1, @depth) }

// Clay shows only by a cell that's been stripped since the rain, so the crust has no red fringe.
pub fn Scar.clay_cover(self) -> F32 { @bareness() * smoothstep(0.02, 0.1, @recent) }

// The crust ends halfway to the next cell, as barren ground does.
pub fn Scar.crust_cover(self) -> F32 { smoothstep(0.42, 0.5, @barren) }

pub fn Scar.clay_at(self, place: Vec2, blur: F32) -> Rgb {
  layer = @layer()
  clay = old_clay.mix(deep_old_clay, layer).mix(raw_clay.mix(deep_raw_clay, layer), @rawness)
  ledge = smoothstep(0.82, 0.94, fract(@depth)) * smoothstep(1, 0.94, fract(@depth))
  clay * (1 - ledge * 0.3 - @scratches(place, blur) * 0.3)
}

// The cracks tell barren ground apart without the help of its color. Fresh tracks scuff it pale,
// cracks and all, so that it's still gray, and still darker where it's damp.
pub fn Scar.crust_at(self, place: Vec2, dampness: F32, blur: F32) -> Rgb {
  warp = vec2(noise(place * 0.45 + 7), noise(place * 0.45 + 53)) * 1.1
  plate = (place.rotate(direction(0.6)) / 2.6 + warp).map(fract) - 0.5
  from_crack = (0.5 - max(abs(plate.x), abs(plate.y))) * 2.6
  crust = dry_crust.mix(damp_crust, dampness) * (1 - @layer() * 0.3)
  cracked = crust.mix(dry_crack.mix(damp_crack, dampness), coverage(from_crack - 0.05, blur) * 0.6)
  scuffed = cracked * (2.4 + dampness * 0.6 - @scratches(place, blur) * 2.2)
  cracked.mix(scuffed, @rawness)
}

// This runs from 0 for the top layer to 1 for the fifth.
fn Scar.layer(self) -> F32 { saturate((terraced(@depth, 1) - 1) / 4) }

// Claw marks, which lie the way that the band went.
fn Scar.scratches(self, place: Vec2, blur: F32) -> F32 {
  slant = direction(0.9)
  square = place.rotate(slant) / 1.2
  point = square.map(fract) - 0.35 - vec2(dice(square, 8), dice(square, 9)) * 0.3
  half = vec2(@heading_x, @heading_y).rotate(slant).normalize_or_zero() * 0.3 + 0.001
  coverage(limb(point, half * -1, half, 0.02, 0.06), blur)
}

// Outlines one outbreak's footprint in gold, and dims the rest of the ground.
pub fn draw_footprint(edit pass: RenderPass, stage: Stage, footprint: Grid<Scar>) {
  pass.fill_with_alpha(:premultiplied, pixel => {
    scar = scar_at(footprint, stage.place_of(pixel))
    inside = gold.opaque() * (0.05 + smoothstep(1.2, 1.05, scar.depth) * 0.75)
    black.with_alpha(0.7).mix(inside, scar.bareness())
  })
}
