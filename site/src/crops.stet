// The three things that a player can plant. The thinner a crop is, the less it crowds the insects,
// and the damper the ground that it needs.
import shading { Vec2 }
import ./barrens { Barrens }
import ./field
import ./rules/pasture { Pasture }
import ./soil
import ./rules/grid { Cell }

// `richness` is how many leaves a cell gets in the middle of a patch.
pub table Crop | label: Str | radius: F32 | richness: F32 | least_moisture: F32 {
  grass        | "Grass"    | 10          | 3             | 0
  clover       | "Clover"   | 5.5         | 14            | -0.25
  aloe         | "Aloe"     | 3.2         | 70            | -2
}

pub fn Crop.grows_at(self, place: Vec2, drought: F32, is_barren: Bool) -> Bool {
  moisture = soil.moisture(place, drought)
  field.is_well_inside(place)
    and moisture > @least_moisture
    and (not is_barren or bears_barren_ground(self, moisture > 0))
}

table bears_barren_ground(crop: Crop, is_damp: Bool) -> Bool {
  :grass  | _     => false
  :clover | false => false
  _       | _     => true
}

// Every cell of the patch where the crop grows has gained leaves, unless it's full or the basket
// ran out, and no other has changed.
pub spec fn Crop.is_sown(
  self,
  before: Pasture,
  after: Pasture,
  center: Vec2,
  drought: F32,
  barrens: Barrens,
) -> Bool {
  every cell: Cell {
    place = field.center_of(cell)
    if (place - center).length() < @radius and @grows_at(place, drought, barrens.has(cell)) {
      has_gained_if_it_could(cell, before, after)
    } else {
      after.leaves[cell] == before.leaves[cell]
    }
  }
}

// A cell is full at 80 leaves. That's spelled out so that a change to `cell_capacity` breaks a
// proof.
spec fn has_gained_if_it_could(cell: Cell, before: Pasture, after: Pasture) -> Bool {
  gain = after.leaves[cell] - before.leaves[cell]
  gain > 0 or (gain == 0 and (after.leaves[cell] == 80 or after.in_basket == 0))
}

// Plants a round patch, which thins toward its edge. Ground that refuses it costs nothing.
// Returns the cells that gained leaves.
pub fn Crop.plant(
  self,
  edit pasture: Pasture,
  center: Vec2,
  drought: F32,
  barrens: Barrens,
) -> ignorable List<Cell> {
  claim @is_sown(old pasture, pasture, center, drought, barrens)

  var planted = List<Cell>()
  cells = field.cells_within(center, @radius)
  for done, cell in cells {
    invariant every other: Cell {
      if cells[..done].has(other)
          and @grows_at(field.center_of(other), drought, barrens.has(other)) {
        has_gained_if_it_could(other, old pasture, pasture)
      } else {
        pasture.leaves[other] == old pasture.leaves[other]
      }
    }

    (place, before) = (field.center_of(cell), pasture.leaves[cell])
    if @grows_at(place, drought, barrens.has(cell)) {
      pasture.plant(cell, @leaves_at((place - center).length()))
    }

    if pasture.leaves[cell] > before { planted.push(cell) }
  }

  planted
}

fn Crop.leaves_at(self, distance: F32) -> Size {
  claim result >= 1

  fullness = 1 - 0.6 * (distance / @radius).powi(2)
  (@richness * fullness).round().to_int_clamped(1, 100)
}
