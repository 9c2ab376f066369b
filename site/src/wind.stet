// The wind sows when the player doesn't. It draws on the same basket, and has little judgment.
import random { Rng }
import shading { Vec2 }
import ./barrens { Barrens }
import ./crops { Crop }
import ./field
import ./rules/pasture { Pasture, supply }
import ./season { Season }

// This share of the basket is sown at once, and the rest is spread over the season.
const head_start: F32 = 0.2

// Returns none while the wind is ahead of its schedule.
pub fn next_seed(
  pasture: Pasture,
  season: Season,
  barrens: Barrens,
  edit rng: Rng,
) -> (Crop, Vec2)? {
  sown = 1 - F32(pasture.in_basket) / F32(supply)
  if sown >= head_start + season.progress() * (1 - head_start) { return none }

  place = field.random_place(edit rng)
  crop = carried(rng.below(20))

  // The opening is kept gentle, since a player may be about to take over.
  if crop == :aloe and season.progress() < 0.08 { return none }
  is_barren = barrens.has(field.cell_at(place))
  if crop.grows_at(place, season.drought(), is_barren) { (crop, place) } else { none }
}

table carried(roll: Int) -> Crop {
  0..=11  => :grass
  12..=17 => :clover
  else    => :aloe
}
