// An insect's hunger, and the plant that it has its eye on.
import math { tau }
import random { Rng }
import shading { Vec2, direction }
import ./field
import ./rules/grid { Cell }
import ./rules/pasture { Pasture }
import ./ticks

const leaf_worth: F32 = 0.08
const hungry_below: F32 = 0.6
const full_above: F32 = 0.85
const farthest_glance: F32 = 34

// `fullness` runs from 0, where the insect starves, to about 1.
pub data Appetite { fullness: F32, is_hungry: Bool = false, goal: Cell? = none, chew_ticks: u8 = 0 }

pub fn Appetite.is_starved(self) -> Bool { @fullness <= 0 }

// This little wouldn't last any insect a sixth of a second.
pub spec fn Appetite.is_all_but_empty(self) -> Bool { @fullness < 0.001 }

pub fn Appetite.is_famished(self) -> Bool { @fullness < 0.25 }

pub fn Appetite.is_chewing(self) -> Bool { @chew_ticks > 0 }

// A full belly empties faster than a lean one, so a feast is used up sooner than a ration.
pub fn Appetite.digest(edit self, effort: F32) {
  proved require -1 <= @fullness <= 1 and 1 <= effort <= 2
  claim -1 <= @fullness <= 1 and if @is_hungry { @fullness <= full_above }
  claim if @is_starved() { (old self).is_all_but_empty() }
  claim if old @fullness > 0 { old @fullness - 0.01 <= @fullness < old @fullness }

  @fullness -= (0.007 + 0.02 * @fullness) * effort * ticks.seconds
  if @fullness < hungry_below { @is_hungry = true }
  if @fullness > full_above { (@is_hungry, @goal) = (false, none) }
  if @is_chewing() { @chew_ticks -= 1 }
}

pub fn Appetite.graze(edit self, edit pasture: Pasture, at: Vec2, ticks_to_chew: u8) {
  if @is_hungry and not @is_chewing() and pasture.bite(field.cell_at(at)) {
    @fullness += leaf_worth
    @chew_ticks = ticks_to_chew
  }
}

// A hungry insect glances at one spot in each tick, and makes for the best that it has seen. That's
// how a rich clump draws a crowd from far around.
pub fn Appetite.look_for_food(edit self, pasture: Pasture, at: Vec2, edit rng: Rng) {
  if not @is_hungry { return }
  if appeal(@goal, pasture, at) == 0 { @goal = none }

  (turn, range) = rng.float32_pair()
  seen = field.cell_at(at + direction(turn * tau) * (range * farthest_glance))
  if appeal(seen, pasture, at) > appeal(@goal, pasture, at) { @goal = seen }
}

fn appeal(goal: Cell?, pasture: Pasture, from: Vec2) -> F32 {
  cell = goal else return 0
  F32(pasture.leaves[cell]) / ((field.center_of(cell) - from).length() + 3)
}
