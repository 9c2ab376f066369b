// How the food looks: which crop stands in each cell, and how far it has unfolded. The Pasture
// alone says how much there is to eat.
import shading { mix, sqrt }
import ./crops { Crop }
import ./rules/grid { Cell, cell_count }
import ./rules/pasture { Pasture }

// `size` is 1 for a plant in the middle of a fresh patch.
pub data Plant { crop: Crop = :grass, size: F32 = 0 }

// `beneath` has the cells of the player's last planting, as they would look without it.
pub type Greenery { pub readonly plants: List<Plant>, beneath: Map<Cell, Plant> = Map() }

pub fn Greenery.new() -> Greenery { Greenery { plants: List.filled(cell_count, Plant {}) } }

// Shows a crop that the player has planted. `before` is the pasture without it.
pub fn Greenery.sprout_undoable(edit self, cell: Cell, crop: Crop, before: Pasture) {
  if not @beneath.has(cell) { @beneath[cell] = @plants[cell] }
  @plants[cell].sprout(crop, before.leaves[cell])
}

// Shows a crop that the wind has sown, which an undo will leave there.
pub fn Greenery.sprout_for_good(edit self, cell: Cell, crop: Crop, before: Pasture) {
  if edit @beneath.get(cell) is some(plant) { plant.sprout(crop, before.settled(cell)) }
  @plants[cell].sprout(crop, before.leaves[cell])
}

pub fn Greenery.settle(edit self) { @beneath.clear() }

pub fn Greenery.undo(edit self) {
  for cell, plant in @beneath { @plants[cell] = plant }
  @settle()
}

pub fn Greenery.step(edit self, pasture: Pasture) {
  for cell, leaves in pasture.leaves { @plants[cell].grow(leaves) }
  for cell, edit plant in @beneath { plant.grow(pasture.settled(cell)) }
}

// Where two crops share a cell, the richer one shows. A seedling is large enough to see at once,
// since it may be planted while the world is paused.
fn Plant.sprout(edit self, crop: Crop, leaves_before: Int) {
  if leaves_before == 0 or crop.richness > @crop.richness { self = Plant { crop, size: 0.35 } }
}

fn Plant.grow(edit self, leaves: Int) {
  if leaves > 0 or @is_visible() { @size = mix(@size, full_size(@crop, leaves), 0.14) }
}

pub fn Plant.is_visible(self) -> Bool { @size > 0.05 }

// Even a plant's last leaf is large enough to see.
fn full_size(crop: Crop, leaves: Int) -> F32 {
  if leaves == 0 { 0 } else { min(0.25 + 0.75 * sqrt(F32(leaves) / crop.richness), 1.5) }
}
