import shading { vec2 }

test "a body turns, and then walks at the speed that it wants" {
  var body = Body(vec2(0, 0), vec2(1, 0))
  for _ in 0..60 { body.move(vec2(0, 3)) }
  expect body.facing.y > 0.99 and 5 < body.at.y < 6 and body.at.x < 0.5
}

test "a hop goes straight for about five paces" {
  var body = Body(vec2(0, 0), vec2(1, 0))
  body.hop(vec2(-9, 0))
  while body.is_hopping() { body.move(vec2(0, 3)) }
  expect -5 < body.at.x < -4.5 and body.at.y == 0
}

test "nothing walks or hops out of the field" (bearing: u8) {
  outward = direction(F32(bearing))
  var body = Body(vec2(0, 0), outward)
  for tick in 0..600 {
    if tick % 20 == 0 { body.hop(outward) }
    body.move(outward * 9)
    expect field.is_inside(body.at)
  }
}
