import shading { vec2 }

test "patches follow any hand, with no gap and no heap" (crop: Crop, path: List<(i8, i8)>) {
  var stroke = Stroke(), patches = List<Vec2>()
  for (x, y) in path {
    hand = vec2(F32(x), F32(y))
    added = stroke.extend(hand, crop)
    if patches.is_empty() { expect added == [hand] }
    patches.extend(added)
    expect (hand - patches[patches.size - 1]).length() < crop.radius * 1.71
  }

  for k in 1..patches.size {
    expect 1.69 < (patches[k] - patches[k - 1]).length() / crop.radius < 1.71
  }
}

test "a gap leaves the planting as it is, and a new planting leaves no gap" {
  var stroke = Stroke()
  expect stroke.extend(vec2(0, 0), :aloe).size == 1 and stroke.planting == :new_planting
  stroke.take_root()
  stroke.leave_gap()
  expect stroke.extend(vec2(20, 0), :aloe) == [vec2(20, 0)] and stroke.planting == :last_planting
  stroke.end_planting()
  expect stroke.extend(vec2(40, 0), :aloe).size == 3 and stroke.planting == :new_planting
}
