const riverbed = Vec2 { x: 0, y: 8 }
const high_ground = Vec2 { x: 10, y: -30 }

fn patch(crop: Crop, center: Vec2, drought: F32) -> Pasture {
  var pasture = Pasture()
  crop.plant(edit pasture, center, drought)
  pasture
}

fn planted_cells(pasture: Pasture) -> Int { pasture.leaves.count(count => count > 0) }

test "grass is wide and thin, and aloe is small and rich" {
  (grass, aloe) = (patch(:grass, riverbed, 0), patch(:aloe, riverbed, 0))
  expect (planted_cells(grass), grass.leaves[field.cell_at(riverbed)]) == (80, 3)
  expect (planted_cells(aloe), aloe.leaves[field.cell_at(riverbed)]) == (12, 62)
}

test "in a drought grass takes only in the riverbed, but aloe takes anywhere" {
  expect patch(:grass, high_ground, 0.1).planted > 0
  expect patch(:grass, high_ground, 0.7).planted == 0
  expect patch(:grass, riverbed, 0.7).planted > 0
  expect patch(:aloe, high_ground, 1).planted == patch(:aloe, riverbed, 0).planted
}

test "nothing grows beyond the rim" (crop: Crop) {
  expect patch(crop, Vec2 { x: 75, y: 43 }, 0).planted == 0
}
