// The accounts of the food, in whole leaves. A leaf goes from the basket to a cell, and from there
// into an insect, or back to the basket if its planting is undone. There's no other way for one to
// come or go.
import ./grid { Cell, cell_count }

// The basket holds this many leaves at the start of each season.
pub const supply = 11_000
pub const cell_capacity = 80

// `undoable` is how many of each cell's leaves are from the player's last planting.
pub type Pasture {
  pub readonly leaves: List<Int>,
  pub readonly undoable: List<Int>,
  pub readonly in_basket: Int = supply,
  pub readonly planted: Int = 0,
  pub readonly eaten: Int = 0,
  planted_in_past_seasons: Int = 0,
} where leaves.size == cell_count and undoable.size == cell_count
  claim @planted == @leaves.sum() + @eaten
  claim @in_basket >= 0 and @in_basket + @planted - @planted_in_past_seasons == supply
  claim every count in @leaves { 0 <= count <= cell_capacity }

  // An undo can't take more than a cell has, or overfill the basket.
  claim every cell, count in @undoable { 0 <= count <= @leaves[cell] }
  claim @in_basket + @undoable.sum() <= supply

pub fn Pasture.new() -> Pasture {
  claim result.in_basket == supply and result.planted == 0 and result.eaten == 0
  claim not result.can_undo()

  Pasture { leaves: List.filled(cell_count, 0), undoable: List.filled(cell_count, 0) }
}

pub fn Pasture.standing(self) -> Int {
  claim @planted == result + @eaten

  @leaves.sum()
}

// The leaves that an undo would leave in a cell.
pub fn Pasture.settled(self, cell: Cell) -> Int { @leaves[cell] - @undoable[cell] }

pub fn Pasture.can_undo(self) -> Bool { @undoable.any(count => count > 0) }

// Plants as many of the wanted leaves as the basket has and the cell can hold.
pub fn Pasture.plant(edit self, cell: Cell, wanted: Size) {
  spec added = min(wanted, min(old @in_basket, cell_capacity - old @leaves[cell]))
  claim @leaves[cell] == old @leaves[cell] + added and @in_basket == old @in_basket - added
  claim every other: Cell { other == cell or @leaves[other] == old @leaves[other] }
  claim @eaten == old @eaten and @undoable == old @undoable

  count = min(min(wanted, @in_basket), cell_capacity - @leaves[cell])
  @in_basket -= count
  @leaves[cell] += count
  @planted += count
}

// Adds what has just been planted, since `earlier`, to the player's last planting.
pub fn Pasture.add_to_planting(edit self, earlier: Pasture) {
  proved require every cell: Cell { @undoable[cell] <= earlier.leaves[cell] <= @leaves[cell] }
  proved require @in_basket + @undoable.sum() + @leaves.sum() - earlier.leaves.sum() <= supply
  claim identical(self, Pasture { ..old self, undoable: @undoable })
  claim every cell: Cell {
    @undoable[cell] == old @undoable[cell] + @leaves[cell] - earlier.leaves[cell]
  }

  for cell in 0..cell_count { @undoable[cell] += @leaves[cell] - earlier.leaves[cell] }
}

// Makes the last planting final.
pub fn Pasture.settle(edit self) { @undoable.fill(0) }

// Puts what's left of the last planting back in the basket.
pub fn Pasture.undo(edit self) {
  claim @is_undone_from(old self)

  count = @undoable.sum()
  for cell in 0..cell_count { @leaves[cell] -= @undoable[cell] }
  @undoable.fill(0)
  @in_basket += count
  @planted -= count
}

pub spec fn Pasture.is_undone_from(self, earlier: Pasture) -> Bool {
  (every cell: Cell {
    @leaves[cell] == earlier.leaves[cell] - earlier.undoable[cell]
  })
    and @in_basket == earlier.in_basket + earlier.undoable.sum()
    and @planted == earlier.planted - earlier.undoable.sum()
    and @eaten == earlier.eaten
    and not @can_undo()
}

// Takes one leaf from the cell, and returns false if it has none. Nobody can tell whose leaf it
// was, so it counts against the last planting, and an undo never takes other food in its place.
pub fn Pasture.bite(edit self, cell: Cell) -> Bool {
  claim result == (old @leaves[cell] > 0)
  claim if result {
    @leaves[cell] == old @leaves[cell] - 1 and @eaten == old @eaten + 1
  } else {
    identical(self, old self)
  }

  claim every other: Cell { other == cell or @leaves[other] == old @leaves[other] }
  claim @in_basket == old @in_basket and @is_grazed_from(old self, 1)

  if @leaves[cell] == 0 { return false }
  @leaves[cell] -= 1
  if @undoable[cell] > 0 { @undoable[cell] -= 1 }
  @eaten += 1
  true
}

// Nothing has happened since `earlier`, but for up to so many bites, each of which came out of the
// last planting if its cell had any.
pub spec fn Pasture.is_grazed_from(self, earlier: Pasture, bites: Int) -> Bool {
  @planted == earlier.planted
    and @in_basket == earlier.in_basket
    and 0 <= @eaten - earlier.eaten <= bites
    and every cell: Cell {
      lost = earlier.leaves[cell] - @leaves[cell]
      lost >= 0 and @undoable[cell] == max(earlier.undoable[cell] - lost, 0)
    }
}

// Starts a season with a full basket. Whatever is standing stays, since the basket has no room for
// it, so the last planting has to be final.
pub fn Pasture.refill_basket(edit self) {
  proved require not @can_undo()
  claim @in_basket == supply and @leaves == old @leaves and @eaten == old @eaten
  claim not @can_undo()

  @in_basket = supply
  @planted_in_past_seasons = @planted
}
