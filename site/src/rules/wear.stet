// How hard marchers have worn each cell of the ground. Nothing heals it.
import ./grid { Cell, cell_count }

// This much wear takes off a cell's topsoil.
pub const footfalls_to_strip = 44

// A footfall is one marcher in the cell for one tick.
pub type Wear { pub readonly footfalls: List<Int> } where footfalls.size == cell_count
  claim every count in @footfalls { count >= 0 }

pub fn Wear.new() -> Wear { Wear { footfalls: List.filled(cell_count, 0) } }

pub spec fn Wear.is_stripped(self, cell: Cell) -> Bool { @footfalls[cell] >= footfalls_to_strip }

pub spec fn Wear.is_as_deep_as(self, earlier: Wear) -> Bool {
  every cell: Cell { @footfalls[cell] >= earlier.footfalls[cell] }
}

pub fn Wear.tread(edit self, cell: Cell, times: Size = 1) {
  claim @footfalls[cell] == old @footfalls[cell] + times
  claim every other: Cell { other == cell or @footfalls[other] == old @footfalls[other] }

  @footfalls[cell] += times
}
