// The player's last planting, and taking it back. The Pasture counts that planting's leaves, and
// the Greenery remembers what they hide, so the two have to let go of it together.
part of world

// What a patch is part of. The later patches of a drag join the last planting.
pub type Planting = new_planting | last_planting

// Makes the last planting final.
fn World.settle_planting(edit self) {
  @pasture.settle()
  @greenery.settle()
}

// Takes back what's still standing of the player's last planting.
pub fn World.undo(edit self) {
  claim @is_undone_from(old self)
  claim if not (old @pasture).can_undo() { identical(self, old self) }

  if not @pasture.can_undo() { return }
  @pasture.undo()
  @greenery.undo()
}

// The last planting is back in the basket, and nothing but the food has changed.
pub spec fn World.is_undone_from(self, earlier: World) -> Bool {
  @pasture.is_undone_from(earlier.pasture)
    and identical(self, World { ..earlier, pasture: @pasture, greenery: @greenery })
}
