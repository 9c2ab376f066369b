test "the field fits a wide window, and stands on end in a tall one" {
  var camera = Camera()
  camera.resize(vec2(1464, 1000))
  expect camera.pixel_of(vec2(72, -10)) == vec2(1452, 400)
  expect camera.place_under(vec2(732, 600)) == vec2(0, 10)

  camera.resize(vec2(424, 1000))
  expect (camera.pixel_of(vec2(72, -10)) - vec2(162, 860)).length() < 0.01
  expect (camera.place_under(vec2(162, 860)) - vec2(72, -10)).length() < 0.01
}
