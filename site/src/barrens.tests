test "a cell turns barren at 44 footfalls, and not at 43" {
  var wear = Wear()
  wear.tread(1000, times: 43)
  wear.tread(1001, times: 44)
  barrens = Barrens.of(wear)
  expect barrens.has(1001) and barrens.cells.count(is_barren => is_barren) == 1
}

test "the barren share is rounded up, and leaves out the rim" {
  expect plantable_cells.size == 2412
  (stripped, percent) = each((0, 0), (1, 1), (603, 25), (604, 26), (2387, 99), (2412, 100))
  var wear = Wear()
  for cell in 0..cell_count {
    if not plantable_cells[stripped..].has(cell) { wear.tread(cell, times: 44) }
  }

  expect Barrens.of(wear).percent() == percent
}
