import shading

test "an entry gives an outbreak's season, size and length" {
  outbreak = Outbreak { number: 1, origin: shading.Vec2.zero(), began: 150, peak: 80 }
  expect entry(outbreak) == "In season 2, 80 marched at its height. It's still going."
  expect entry(Outbreak { ..outbreak, ended: 195 }).ends_with("It lasted 45 seconds.")

  // One can begin in the tick that the rain ends it.
  expect entry(Outbreak { ..outbreak, began: 240, ended: 240 })
    == "In season 2, 80 marched at its height. It lasted 1 second."
}
