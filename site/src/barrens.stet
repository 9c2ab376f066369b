// The ground that was already stripped when a rain fell on it.
import ./field
import ./rules/grid { Cell, cell_count }
import ./rules/wear { Wear, footfalls_to_strip }

// Nothing takes near the rim, so the barren share leaves those cells out.
const plantable_cells: List<Cell> = List
  .filled_by(cell_count, cell => Cell(cell))
  .filter(cell => field.is_well_inside(field.center_of(cell)))

pub type Barrens { pub readonly cells: List<Bool> } where cells.size == cell_count

pub fn Barrens.new() -> Barrens { Barrens { cells: List.filled(cell_count, false) } }

// What a rain leaves of ground that's been worn like this.
pub fn Barrens.of(wear: Wear) -> Barrens {
  claim every cell: Cell { result.has(cell) == wear.is_stripped(cell) }

  Barrens { cells: wear.footfalls.map(count => count >= footfalls_to_strip) }
}

pub fn Barrens.has(self, cell: Cell) -> Bool { @cells[cell] }

// The barren share, rounded up.
pub fn Barrens.percent(self) -> Int {
  (plantable_cells.count(cell => @has(cell)) * 100).ceil_div(plantable_cells.size)
}
