// Stripped ground. It's red while it's raw and bleaches with age, and each time its wear triples,
// another layer of the clay shows.
import gpu
import graphics { Grid, RenderPass }
import shading {
  Rgb, Vec2, black, direction, exp, fract, ln, noise, saturate, smoothstep, srgb, vec2,
}
import ../field
import ../history { Track }
import ../rules/grid { cell_count, columns, rows }
import ../rules/wear { Wear, footfalls_to_strip }
import ./shapes { coverage, dice, limb, terraced }
import ./stage { Stage }

const raw_clay = srgb(0xc4643c)
const deep_raw_clay = srgb(0x9c3a34)
const old_clay = srgb(0xd8b088)
const deep_old_clay = srgb(0x8a5048)
const gold = srgb(0xffd21c)

// `depth` is in layers, and `rawness` runs from 1 for fresh tracks down to 0.
pub data Scar { depth: F32, rawness: F32, heading_x: F32, heading_y: F32 }
pub Scar is vector

// The logarithms are left to the GPU, since on the CPU they took a fifth of each frame's work.
pub fn survey(wear: Wear, tracks: [Track], seconds: F32) -> Grid<Scar> {
  footfalls = gpu.Buffer.of(wear.footfalls.map(count => F32(count)))
  latest_tracks = gpu.Buffer.of(tracks)
  var scars = Grid.filled(columns, rows, Scar { depth: 0, rawness: 0, heading_x: 0, heading_y: 0 })
  scars.cells.each((cell, edit scar) => {
    track = latest_tracks.items()[cell]
    scar = Scar {
      depth: ln(1 + 2 * footfalls.items()[cell] / F32(footfalls_to_strip)) / ln(3),
      rawness: exp((track.seconds - seconds) / 14),
      heading_x: track.heading.x,
      heading_y: track.heading.y,
    }
  })

  scars
}

// Noise roughens the outline, which would otherwise show the grid.
pub fn scar_at(scars: Grid<Scar>, place: Vec2) -> Scar {
  wobble = (vec2(noise(place * 0.7), noise(place * 0.7 + 31)) - 0.5) * 1.3
  scar = scars.sample((place + wobble) / field.size + 0.5, (a, b, t) => a + (b - a) * t)

  // The grid's outermost cells would otherwise stretch across the dunes.
  scar * smoothstep(1.01, 0.97, field.rim_ratio(place))
}

// This is 1 where the topsoil and its stubble are gone.
pub fn Scar.bareness(self) -> F32 { smoothstep(0.88, 1, @depth) }

pub fn Scar.color_at(self, place: Vec2, blur: F32) -> Rgb {
  layer = saturate((terraced(@depth, 1) - 1) / 4)
  clay = old_clay.mix(deep_old_clay, layer).mix(raw_clay.mix(deep_raw_clay, layer), @rawness)
  ledge = smoothstep(0.82, 0.94, fract(@depth)) * smoothstep(1, 0.94, fract(@depth))
  clay * (1 - ledge * 0.3 - @scratches(place, blur) * 0.3)
}

// Claw marks, which lie the way that the band went.
fn Scar.scratches(self, place: Vec2, blur: F32) -> F32 {
  slant = direction(0.9)
  square = place.rotate(slant) / 1.2
  point = square.map(fract) - 0.35 - vec2(dice(square, 8), dice(square, 9)) * 0.3
  half = vec2(@heading_x, @heading_y).rotate(slant).normalize_or_zero() * 0.3 + 0.001
  coverage(limb(point, half * -1, half, 0.02, 0.06), blur)
}

// Outlines one outbreak's footprint in gold, and dims the rest of the ground.
pub fn draw_footprint(edit pass: RenderPass, stage: Stage, footprint: Grid<Scar>) {
  pass.fill_with_alpha(:premultiplied, pixel => {
    scar = scar_at(footprint, stage.place_of(pixel))
    inside = gold.opaque() * (0.05 + smoothstep(1.2, 1.05, scar.depth) * 0.75)
    black.with_alpha(0.7).mix(inside, scar.bareness())
  })
}
