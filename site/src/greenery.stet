// How the food looks: which crop stands in each cell, and how far it has unfolded. The Pasture
// alone says how much there is to eat.
import shading { mix, sqrt }
import ./crops { Crop }
import ./rules/grid { Cell, cell_count }
import ./rules/pasture { Pasture }

// `size` is 1 for a plant in the middle of a fresh patch.
pub data Plant { crop: Crop = :grass, size: F32 = 0 }

pub type Greenery { pub readonly plants: List<Plant> }

pub fn Greenery.new() -> Greenery { Greenery { plants: List.filled(cell_count, Plant {}) } }

// Where two crops share a cell, the richer one shows. A seedling is large enough to see at once,
// since it may be planted while the world is paused.
pub fn Greenery.sprout(edit self, cell: Cell, crop: Crop, was_bare: Bool) {
  edit plant = @plants[cell]
  if was_bare or crop.richness > plant.crop.richness { plant = Plant { crop, size: 0.35 } }
}

pub fn Greenery.step(edit self, pasture: Pasture) {
  for cell, leaves in pasture.leaves {
    edit plant = @plants[cell]
    if leaves > 0 or plant.is_visible() {
      plant.size = mix(plant.size, full_size(plant.crop, leaves), 0.14)
    }
  }
}

pub fn Plant.is_visible(self) -> Bool { @size > 0.05 }

// Even a plant's last leaf is large enough to see.
fn full_size(crop: Crop, leaves: Int) -> F32 {
  if leaves == 0 { 0 } else { min(0.25 + 0.75 * sqrt(F32(leaves) / crop.richness), 1.5) }
}
