// The shape of the field: a rounded basin, measured in paces from its middle, with y running down.
// An insect is about two paces long.
import random { Rng }
import shading { Vec2, sqrt, vec2 }
import ./rules/grid { Cell, cell_count, columns, rows }

pub const cell_size: F32 = 2
pub const size: Vec2 = vec2(F32(columns) * cell_size, F32(rows) * cell_size)

// A place outside the grid gets the nearest cell.
pub fn cell_at(place: Vec2) -> Cell { row_at(place.y) * columns + column_at(place.x) }

pub fn column_at(x: F32) -> Int {
  ((x + size.x / 2) / cell_size).to_int_clamped(0, columns - 1)
}

pub fn row_at(y: F32) -> Int { ((y + size.y / 2) / cell_size).to_int_clamped(0, rows - 1) }

pub fn center_of(cell: Cell) -> Vec2 {
  (vec2(F32(cell % columns), F32(cell / columns)) + 0.5) * cell_size - size / 2
}

// This is 0 in the middle of the basin and 1 on its rim.
pub fn rim_ratio(place: Vec2) -> F32 {
  (x, y) = (place.x * 2 / size.x, place.y * 2 / size.y)
  sqrt(sqrt(x * x * x * x + y * y * y * y))
}

pub fn is_inside(place: Vec2) -> Bool { rim_ratio(place) < 1 }

// Insects turn back before the rim, so nothing is put where they wouldn't go.
pub fn is_well_inside(place: Vec2) -> Bool { rim_ratio(place) < 0.95 }

pub fn cells_within(center: Vec2, radius: F32) -> List<Cell> {
  claim every cell: Cell {
    result.has(cell) == ((center_of(cell) - center).length() < radius)
  }

  var cells = List<Cell>()
  for cell in 0..cell_count {
    if (center_of(cell) - center).length() < radius { cells.push(cell) }
  }

  cells
}

pub fn random_place(edit rng: Rng) -> Vec2 {
  loop {
    (x, y) = rng.float32_pair()
    place = (vec2(x, y) - 0.5) * size
    if is_well_inside(place) { return place }
  }
}
