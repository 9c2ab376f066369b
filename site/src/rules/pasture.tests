test "leaves go from the basket to a cell, and are eaten one at a time" {
  var pasture = Pasture()
  pasture.plant(7, 2)
  expect not pasture.bite(8)
  expect pasture.bite(7)
  expect (pasture.planted, pasture.standing(), pasture.eaten) == (2, 1, 1)
  expect pasture.in_basket == supply - 2
  expect pasture.bite(7)
  expect not pasture.bite(7)
}

test "what doesn't fit in a cell stays in the basket" {
  var pasture = Pasture()
  pasture.plant(0, 1000)
  expect (pasture.leaves[0], pasture.in_basket) == (cell_capacity, supply - cell_capacity)
}

test "an empty basket plants nothing until it's refilled" {
  var pasture = Pasture()
  for cell in 0..cell_count { pasture.plant(cell, 33) }
  expect (pasture.in_basket, pasture.standing()) == (0, supply)

  pasture.refill_basket()
  pasture.plant(cell_count - 1, 5)
  expect pasture.standing() == supply + 5
}
