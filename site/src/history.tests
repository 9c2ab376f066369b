fn crowd(count: Size, at: Vec2, is_gregarious: Bool = true) -> List<Figure> {
  List.filled(count, Figure { at, facing: vec2(0, 1), is_gregarious, is_airborne: false })
}

test "only marchers wear the ground" {
  var history = History()
  history.record(crowd(2, vec2(5, 5)) + crowd(30, vec2(-9, 0), is_gregarious: false), 1)
  expect history.wear.footfalls[field.cell_at(vec2(5, 5))] == 2
  expect history.wear.footfalls.sum() == 2
  expect history.outbreaks.is_empty()
}

test "each outbreak is entered once, with where it began and how large it grew" {
  var history = History()
  (west, east) = (vec2(-30, 4), vec2(50, -8))
  history.record(crowd(9, west), 1)
  history.record(crowd(3, east) + crowd(7, west), 2)
  history.record(crowd(40, east), 3)
  history.record(crowd(4, east), 4)
  history.record(crowd(3, east), 5)
  history.record([], 6)
  history.record(crowd(12, east), 7)
  expect history.outbreaks == [
    Outbreak { number: 1, origin: west, began: 2, ended: 5, peak: 40 },
    Outbreak { number: 2, origin: east, began: 7, peak: 12 },
  ]
  expect history.footprints.map(wear => wear.footfalls.sum()) == [10 * 181 + 40 + 4, 12 * 181]
}
