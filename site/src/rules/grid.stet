// The ground is kept as a grid of cells, which are numbered in rows from the top left.
pub const columns = 72
pub const rows = 40
pub const cell_count = columns * rows

pub type Cell = Int where 0 <= it < cell_count
