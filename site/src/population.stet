// All of the living insects.
import random { Rng }
import shading { Vec2 }
import ./bands { Marcher }
import ./field
import ./insect { Insect }
import ./neighbors { Figure, Senses }
import ./rules/grid { Cell }
import ./rules/pasture { Pasture }
import ./rules/temper { Temper }

pub type Population { pub readonly insects: List<Insect> = [], pub readonly hatched: Int = 0 }
  // No id is used twice, so an id picks out one insect for its whole life.
  claim every insect in @insects { insect.id <= @hatched }
  claim every later in 0..@insects.size {
    every earlier in 0..later { @insects[earlier].id < @insects[later].id }
  }

pub fn Population.new() -> Population { Population {} }

pub fn Population.marching(self) -> Int { @insects.count(insect => insect.is_gregarious()) }

pub fn Population.famished(self) -> Int { @insects.count(insect => insect.appetite.is_famished()) }

pub fn Population.figures(self) -> List<Figure> {
  claim result.count(figure => figure.is_gregarious) == @marching()

  @insects.map(insect => insect.figure())
}

pub fn Population.marchers(self) -> List<Marcher> {
  // The claims about outbreaks and wear are in terms of this list, so it has to be truthful.
  claim result.size == @marching() and bands.are_in_hatching_order(result)
  claim every marcher in result {
    any insect in @insects {
      insect.is_gregarious() and insect.id == marcher.id and identical(insect.body.at, marcher.at)
    }
  }

  @insects
    .filter(insect => insect.is_gregarious())
    .map(insect => Marcher { id: insect.id, at: insect.body.at, facing: insect.body.facing })
}

pub spec fn Population.has_id(self, id: Int) -> Bool {
  any insect in @insects { insect.id == id }
}

pub fn Population.hatch(edit self, at: Vec2, edit rng: Rng) {
  proved require field.is_inside(at)

  @hatched += 1
  @insects.push(Insect(@hatched, at, edit rng))
}

pub fn Population.hatch_until(edit self, count: Int, edit rng: Rng) {
  claim @insects.size == max(count, old @insects.size) and @adds_hatchlings_to(old self)

  while @insects.size < count { @hatch(field.random_place(edit rng), edit rng) }
}

spec fn Population.adds_hatchlings_to(self, earlier: Population) -> Bool {
  @hatched >= earlier.hatched
    and @insects.size >= earlier.insects.size
    and every k, insect in @insects {
      if k < earlier.insects.size {
        identical(insect, earlier.insects[k])
      } else {
        insect.id > earlier.hatched and insect.temper.is_clean()
      }
    }
}

pub spec fn Population.is_touched(self, index: Int) -> Bool {
  require 0 <= index < @insects.size

  neighbors.is_touched(index, @insects.map(insect => insect.figure()))
}

// The temper that an insect is owed in the next tick, by its own record and who is touching it now.
pub spec fn Population.next_temper(self, index: Int) -> Temper {
  require 0 <= index < @insects.size

  @insects[index].temper.after(@is_touched(index))
}

// Whether `later` is that same insect, with the temper that it's owed.
pub spec fn Population.becomes(self, index: Int, later: Insect) -> Bool {
  require 0 <= index < @insects.size

  later.id == @insects[index].id and later.temper == @next_temper(index)
}

// As these insects became the `later` ones, leaves went only from under them, and none grew fuller
// unless its own cell lost a leaf.
pub spec fn Population.has_grazed(
  self,
  later: Population,
  before: Pasture,
  after: Pasture,
) -> Bool {
  (every cell: Cell {
    after.leaves[cell] == before.leaves[cell] or any was in @insects { was.cell() == cell }
  })
    and every was in @insects {
      every insect in later.insects {
        if insect.id == was.id and insect.has_fed_since(was) {
          after.leaves[was.cell()] < before.leaves[was.cell()]
        }
      }
    }
}

// Everyone senses first and then moves, so both sides of a touch feel it.
pub fn Population.step(edit self, edit pasture: Pasture, edit rng: Rng) {
  claim @insects.size == old @insects.size
  claim every k, insect in @insects { (old self).becomes(k, insect) }
  claim every k, insect in @insects {
    if insect.appetite.is_starved() { (old @insects)[k].appetite.is_all_but_empty() }
  }

  claim @hatched == old @hatched and pasture.is_grazed_from(old pasture, @insects.size)
  claim (old self).has_grazed(self, old pasture, pasture)

  senses = neighbors.sense_all(@figures())
  step_each(edit @insects, senses, edit pasture, edit rng)
}

fn step_each(edit insects: [Insect], senses: [Senses], edit pasture: Pasture, edit rng: Rng) {
  require senses.size == insects.size
  claim every k in 0..insects.size {
    insects[k].temper == (old insects)[k].temper.after(senses[k].is_touched)
      and insects[k].id == (old insects)[k].id
      and if insects[k].appetite.is_starved() { (old insects)[k].appetite.is_all_but_empty() }
  }

  claim pasture.is_grazed_from(old pasture, insects.size)
  claim every cell: Cell {
    pasture.leaves[cell] == old pasture.leaves[cell]
      or any was in old insects { was.cell() == cell }
  }

  claim every k, was in old insects {
    if insects[k].has_fed_since(was) {
      pasture.leaves[was.cell()] < (old pasture).leaves[was.cell()]
    }
  }

  for index in 0..insects.size {
    invariant every cell: Cell { pasture.leaves[cell] <= old pasture.leaves[cell] }
    invariant every k in 0..index {
      was = (old insects)[k]
      if insects[k].has_fed_since(was) {
        pasture.leaves[was.cell()] < (old pasture).leaves[was.cell()]
      }
    }

    insects[index].step(senses[index], edit pasture, edit rng)
  }
}

// Takes out those who have starved, and returns them.
pub fn Population.remove_starved(edit self) -> List<Insect> {
  claim identical(@insects, (old @insects).filter(insect => not insect.appetite.is_starved()))
  claim @hatched == old @hatched

  @remove_where(insect => insect.appetite.is_starved())
}

pub fn Population.remove_marchers(edit self) -> List<Insect> {
  claim identical(@insects, (old @insects).filter(insect => not insect.is_gregarious()))
  claim @hatched == old @hatched

  @remove_where(insect => insect.is_gregarious())
}

fn Population.remove_where(edit self, leaves: fn(Insect) -> Bool) -> List<Insect> {
  gone = @insects.filter(leaves)
  @insects.retain(insect => not leaves(insect))
  gone
}
