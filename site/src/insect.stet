// One locust: a temper, an appetite and a body.
import math { tau }
import random { Rng }
import shading { Vec2, direction, mix, vec2 }
import ./appetite { Appetite }
import ./body { Body }
import ./field
import ./instincts
import ./neighbors { Figure, Senses }
import ./rules/grid { Cell }
import ./rules/pasture { Pasture }
import ./rules/temper { Temper }
import ./ticks

pub type Insect {
  pub readonly id: Int,
  pub readonly temper: Temper,
  pub readonly appetite: Appetite,
  pub readonly body: Body,
  pub readonly seconds_old: F32 = 0,
}
  claim -1 <= @appetite.fullness <= 1
  claim field.is_inside(@body.at)

pub fn Insect.new(id: Int, at: Vec2, edit rng: Rng) -> Insect {
  proved require field.is_inside(at)
  claim result.id == id and result.temper.level == 0 and not result.temper.is_gregarious()

  (turn, luck) = rng.float32_pair()
  Insect {
    id,
    temper: Temper(150 + rng.below(151), 900 + rng.below(401)),
    appetite: Appetite { fullness: mix(0.55, 0.95, luck) },
    body: Body(at, direction(turn * tau)),
  }
}

pub fn Insect.is_gregarious(self) -> Bool { @temper.is_gregarious() }

pub fn Insect.figure(self) -> Figure {
  // The claims about touch and wear are in terms of figures, so a figure has to be truthful.
  claim identical(result.at, @body.at) and result.is_airborne == (@body.hop_ticks > 0)
  claim result.is_gregarious == (@temper.temperament == :gregarious)

  Figure {
    at: @body.at,
    facing: @body.facing,
    is_gregarious: @is_gregarious(),
    is_airborne: @body.is_hopping(),
  }
}

pub spec fn Insect.cell(self) -> Cell { field.cell_at(@body.at) }

pub spec fn Insect.has_fed_since(self, earlier: Insect) -> Bool {
  0 < earlier.appetite.fullness < @appetite.fullness
}

// Lives for one tick. No other file has any other way to change an Insect.
pub fn Insect.step(edit self, senses: Senses, edit pasture: Pasture, edit rng: Rng) {
  // Neither hunger, food, luck nor the temperament of its neighbors has any say in its temper.
  claim @temper == (old @temper).after(senses.is_touched)
  claim @id == old @id
  claim if @appetite.is_starved() { (old @appetite).is_all_but_empty() }

  // It eats only from the cell that it stands in, and is fuller exactly when a leaf has gone.
  claim pasture.is_grazed_from(old pasture, 1)
  claim every cell: Cell {
    cell == field.cell_at(old @body.at) or pasture.leaves[cell] == old pasture.leaves[cell]
  }

  claim if @has_fed_since(old self) {
    pasture.leaves[(old self).cell()] < (old pasture).leaves[(old self).cell()]
  }

  claim if not (old @appetite).is_starved() {
    (@appetite.fullness > old @appetite.fullness) == (pasture.eaten > old pasture.eaten)
  }

  @temper = @temper.after(senses.is_touched)
  @seconds_old += ticks.seconds
  @feed(edit pasture, edit rng)
  @move(senses)
}

// Marching is hungry work, and a marcher bolts its food.
fn Insect.feed(edit self, edit pasture: Pasture, edit rng: Rng) {
  @appetite.digest(if @is_gregarious() { 1.4 } else { 1 })
  @appetite.look_for_food(pasture, @body.at, edit rng)
  if not @body.is_hopping() {
    @appetite.graze(edit pasture, @body.at, if @is_gregarious() { 12 } else { 30 })
  }
}

fn Insect.move(edit self, senses: Senses) {
  whim = vec2(F32(@id % 1000) * 3.7, @seconds_old * 0.3)
  if @is_gregarious() {
    @body.move(instincts.march(@body, @appetite, senses, whim))
    return
  }

  // A shy insect leaps away from a bump, unless it has its mouth full.
  if @temper.was_just_bumped() and not @appetite.is_chewing() { @body.hop(senses.crowding) }
  @body.move(instincts.keep_apart(@body, @appetite, senses, whim))
}
