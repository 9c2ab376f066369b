test "the center of a cell is in that cell" (cell: Cell) { expect cell_at(center_of(cell)) == cell }

expect center_of(0) == vec2(-71, -39)
expect cell_at(vec2(500, 500)) == cell_count - 1
expect cells_within(vec2(1, 1), 2.1).size == 5
expect is_inside(vec2(71, 0)) and not is_inside(vec2(71, 39))
