test "leaves go from the basket to a cell, and are eaten one at a time" {
  var pasture = Pasture()
  pasture.plant(7, 2)
  expect not pasture.bite(8)
  expect pasture.bite(7)
  expect (pasture.planted, pasture.standing(), pasture.eaten) == (2, 1, 1)
  expect pasture.in_basket == supply - 2
  expect pasture.bite(7)
  expect not pasture.bite(7)
}

test "what doesn't fit in a cell stays in the basket" {
  var pasture = Pasture()
  pasture.plant(0, 1000)
  expect (pasture.leaves[0], pasture.in_basket) == (cell_capacity, supply - cell_capacity)
}

test "an empty basket plants nothing until it's refilled" {
  var pasture = Pasture()
  for cell in 0..cell_count { pasture.plant(cell, 33) }
  expect (pasture.in_basket, pasture.standing()) == (0, supply)

  pasture.refill_basket()
  pasture.plant(cell_count - 1, 5)
  expect pasture.standing() == supply + 5
}

test "an undo hands back the last planting, less every bite from its cells" {
  (bites, left, returned) = each((0, 3, 10), (4, 3, 6), (10, 3, 0), (12, 1, 0))
  var pasture = Pasture()
  pasture.plant(7, 3)
  before = copy pasture
  pasture.plant(7, 10)
  pasture.add_to_planting(before)
  for _ in 0..bites { _ = pasture.bite(7) }
  expect pasture.can_undo() == (returned > 0)

  pasture.undo()
  expect (pasture.leaves[7], pasture.in_basket) == (left, supply - 13 + returned)
  expect (pasture.planted, pasture.eaten) == (13 - returned, bites)
}
