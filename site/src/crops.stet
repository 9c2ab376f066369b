// The three things that a player can plant. The thinner a crop is, the less it crowds the insects,
// and the damper the ground that it needs.
import shading { Vec2 }
import ./field
import ./rules/pasture { Pasture }
import ./soil
import ./rules/grid { Cell }

// `richness` is how many leaves a cell gets in the middle of a patch.
pub table Crop | label: Str | radius: F32 | richness: F32 | least_moisture: F32 {
  grass        | "Grass"    | 10          | 3             | 0
  clover       | "Clover"   | 5.5         | 14            | -0.25
  aloe         | "Aloe"     | 3.2         | 70            | -2
}

pub fn Crop.grows_at(self, place: Vec2, drought: F32) -> Bool {
  field.is_well_inside(place) and soil.moisture(place, drought) > @least_moisture
}

// Plants a round patch, which thins toward its edge. Ground that's too dry costs nothing.
// Returns the cells that gained leaves.
pub fn Crop.plant(self, edit pasture: Pasture, center: Vec2, drought: F32) -> ignorable List<Cell> {
  var planted = List<Cell>()
  for cell in field.cells_within(center, @radius) {
    (place, before) = (field.center_of(cell), pasture.leaves[cell])
    if @grows_at(place, drought) { pasture.plant(cell, @leaves_at((place - center).length())) }
    if pasture.leaves[cell] > before { planted.push(cell) }
  }

  planted
}

fn Crop.leaves_at(self, distance: F32) -> Size {
  fullness = 1 - 0.6 * (distance / @radius).powi(2)
  (@richness * fullness).round().to_int_clamped(1, 100)
}
