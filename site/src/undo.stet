// The player's last planting, and taking it back.
part of world

// Takes back what's still standing of the player's last planting.
pub fn World.undo(edit self) {
  claim @is_undone_from(old self)
  claim if not (old @pasture).can_undo() { identical(self, old self) }

  if not @pasture.can_undo() { return }
  @pasture.undo()
  @greenery.undo()
}

// The last planting is back in the basket, and nothing but the food has changed.
pub spec fn World.is_undone_from(self, earlier: World) -> Bool {
  @pasture.is_undone_from(earlier.pasture)
    and identical(self, World { ..earlier, pasture: @pasture, greenery: @greenery })
}
