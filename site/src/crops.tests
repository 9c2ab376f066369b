import ./rules/grid { cell_count }
import ./rules/wear { Wear }
import ./season

const riverbed = Vec2 { x: 0, y: 8 }
const high_ground = Vec2 { x: 10, y: -30 }

fn patch(crop: Crop, center: Vec2, drought: F32) -> Pasture {
  var pasture = Pasture()
  crop.plant(edit pasture, center, drought, Barrens())
  pasture
}

fn planted_cells(pasture: Pasture) -> Int { pasture.leaves.count(count => count > 0) }

test "grass is wide and thin, and aloe is small and rich" {
  (grass, aloe) = (patch(:grass, riverbed, 0), patch(:aloe, riverbed, 0))
  expect (planted_cells(grass), grass.leaves[field.cell_at(riverbed)]) == (80, 3)
  expect (planted_cells(aloe), aloe.leaves[field.cell_at(riverbed)]) == (12, 62)
}

test "in a drought grass takes only in the riverbed, but aloe takes anywhere" {
  expect patch(:grass, high_ground, 0.1).planted > 0
  expect patch(:grass, high_ground, 0.7).planted == 0
  expect patch(:grass, riverbed, 0.7).planted > 0
  expect patch(:aloe, high_ground, 1).planted == patch(:aloe, riverbed, 0).planted
}

test "nothing grows beyond the rim" (crop: Crop) {
  expect patch(crop, Vec2 { x: 75, y: 43 }, 0).planted == 0
}

test "on barren ground grass never takes, clover only where grass did, and aloe as before" {
  var wear = Wear()
  for cell in 0..cell_count { wear.tread(cell, times: 44) }
  (center, drought) =
    (each(riverbed, high_ground, Vec2 { x: 0, y: -8 }), F32(each(0, 3, 5, 7)) / 10)
  damp = patch(:grass, center, drought).leaves
  for crop in Crop.all {
    var pasture = Pasture()
    crop.plant(edit pasture, center, drought, Barrens.of(wear))
    for cell, leaves in patch(crop, center, drought).leaves {
      takes = crop == :aloe or (crop == :clover and damp[cell] > 0)
      expect pasture.leaves[cell] == if takes { leaves } else { 0 }
    }

    expect pasture.in_basket == 11_000 - pasture.standing()
  }
}

test "at the end of the long drought, clover still takes in the riverbed, however barren" {
  expect Crop.clover.grows_at(riverbed, season.Climate.parched.last_drought, true)
}
