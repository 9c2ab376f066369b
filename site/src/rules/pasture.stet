// The accounts of the food, in whole leaves. A leaf goes from the basket to a cell, and from there
// into an insect, and there's no other way for one to come or go.
import ./grid { Cell, cell_count }

// The basket holds this many leaves at the start of each season.
pub const supply = 11_000
pub const cell_capacity = 80

pub type Pasture {
  pub readonly leaves: List<Int>,
  pub readonly in_basket: Int = supply,
  pub readonly planted: Int = 0,
  pub readonly eaten: Int = 0,
  planted_in_past_seasons: Int = 0,
} where leaves.size == cell_count
  claim @planted == @leaves.sum() + @eaten
  claim @in_basket >= 0 and @in_basket + @planted - @planted_in_past_seasons == supply
  claim every count in @leaves { 0 <= count <= cell_capacity }

pub fn Pasture.new() -> Pasture {
  claim result.in_basket == supply and result.planted == 0 and result.eaten == 0

  Pasture { leaves: List.filled(cell_count, 0) }
}

pub fn Pasture.standing(self) -> Int {
  claim @planted == result + @eaten

  @leaves.sum()
}

// Plants as many of the wanted leaves as the basket has and the cell can hold.
pub fn Pasture.plant(edit self, cell: Cell, wanted: Size) {
  spec added = min(wanted, min(old @in_basket, cell_capacity - old @leaves[cell]))
  claim @leaves[cell] == old @leaves[cell] + added and @in_basket == old @in_basket - added
  claim every other: Cell { other == cell or @leaves[other] == old @leaves[other] }
  claim @eaten == old @eaten

  count = min(min(wanted, @in_basket), cell_capacity - @leaves[cell])
  @in_basket -= count
  @leaves[cell] += count
  @planted += count
}

// Takes one leaf from the cell, and returns false if it has none.
pub fn Pasture.bite(edit self, cell: Cell) -> Bool {
  claim result == (old @leaves[cell] > 0)
  claim if result {
    @leaves[cell] == old @leaves[cell] - 1 and @eaten == old @eaten + 1
  } else {
    identical(self, old self)
  }

  claim every other: Cell { other == cell or @leaves[other] == old @leaves[other] }
  claim @in_basket == old @in_basket

  if @leaves[cell] == 0 { return false }
  @leaves[cell] -= 1
  @eaten += 1
  true
}

// Nothing has happened since `earlier`, but for up to so many bites.
pub spec fn Pasture.is_grazed_from(self, earlier: Pasture, bites: Int) -> Bool {
  @planted == earlier.planted
    and @in_basket == earlier.in_basket
    and 0 <= @eaten - earlier.eaten <= bites
}

// Starts a season with a full basket. Whatever is standing stays.
pub fn Pasture.refill_basket(edit self) {
  claim @in_basket == supply and @leaves == old @leaves and @eaten == old @eaten

  @in_basket = supply
  @planted_in_past_seasons = @planted
}
