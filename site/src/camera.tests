test "the field fits a wide window, and stands on end in a tall one" {
  var camera = Camera()
  camera.resize(vec2(1464, 1000), Clearing { top: 85, height: 830 })
  expect camera.pixel_of(vec2(72, -10)) == vec2(1452, 400)
  expect camera.place_under(vec2(732, 600)) == vec2(0, 10)

  camera.resize(vec2(424, 1000), Clearing { top: 85, height: 830 })
  expect (camera.pixel_of(vec2(72, -10)) - vec2(162, 860)).length() < 0.01
  expect (camera.place_under(vec2(162, 860)) - vec2(72, -10)).length() < 0.01
}

test "the field fills the clearing, wherever that is, and isn't lost when there's none" {
  var camera = Camera()
  camera.resize(vec2(568, 320), Clearing { top: 100, height: 160 })
  expect camera.pixel_of(vec2(-72, -40)) == vec2(140, 100)
  expect camera.pixel_of(vec2(72, 40)) == vec2(428, 260)

  camera.resize(vec2(200, 150), Clearing { top: 120, height: 0 })
  expect camera.pixels_per_pace() > 0.5
}

test "a zoom keeps the same place under the pointer, and zooming out shows the whole field again" {
  var camera = Camera()
  pointer = vec2(400, 300)
  place = camera.place_under(pointer)
  camera.drag(pointer, pointer, 3)
  expect camera.zoom == 3 and (camera.place_under(pointer) - place).length() < 0.01

  camera.drag(pointer, vec2(90_000, 0), 100)
  expect camera.zoom == closest_zoom and field.is_inside(camera.center)
  if each(false, true) { camera.show_all() } else { camera.zoom_by(0.1) }
  expect camera.place_under(pointer) == place
}

test "the keys take the aim to each edge, and keep it in view" {
  var camera = Camera()
  window = each(vec2(1440, 900), vec2(390, 800), vec2(740, 360))
  camera.resize(window, Clearing { top: 70, height: window.y - 120 })
  camera.zoom_by(F32(each(1..=6)))
  direction = each(vec2(1, 0), vec2(-1, 0), vec2(0, 1), vec2(0, -1))

  var aim = camera.middle()
  for _ in 0..50 {
    place = camera.place_beside(aim, direction)
    camera.bring_into_view(place)
    aim = camera.pixel_of(place)
    expect 0 < aim.x < camera.window.x and 0 < aim.y < camera.window.y
  }

  expect (aim - camera.middle()).normalize_or_zero().dot(direction) > 0.999
  expect (field.rim_ratio(camera.place_under(aim)) - 1).abs() < 0.001
}
