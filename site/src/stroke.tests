import shading { vec2 }

test "patches follow any hand, with no gap and no heap" (crop: Crop, path: List<(i8, i8)>) {
  var stroke = Stroke(), patches = List<Vec2>()
  for (x, y) in path {
    hand = vec2(F32(x), F32(y))
    added = stroke.extend(hand, crop)
    if patches.is_empty() { expect added == [hand] }
    patches.extend(added)
    expect (hand - patches[patches.size - 1]).length() < crop.radius * 1.71
  }

  for k in 1..patches.size {
    expect 1.69 < (patches[k] - patches[k - 1]).length() / crop.radius < 1.71
  }
}
