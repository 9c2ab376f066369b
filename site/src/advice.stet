// One line that tells the player what matters most just now.
import ./crops { Crop }
import ./field
import ./rules/grid { Cell, cell_count }
import ./rules/pasture { cell_capacity }
import ./world { World }

table Hint | needs_leaves: Bool | line: Str {
  silent   | false              | "The field is silent. The next rain will hatch more."
  empty    | false              | "The basket is empty until the rain."
  welcome  | true               | "Click or drag to plant. Keep them fed, and keep them apart."
  outbreak | true               | "A band is recruiting. Feed it on wide grass, and it will slowly calm."
  no_grass | true               | "A band is recruiting. Spread clover for it, and it will slowly calm."
  short    | true               | "Food is short, and they'll crowd onto what's left. Plant widely."
  jostled  | true               | "Orange legs mean too many bumps. Draw them apart with food nearby."
  strays   | false              | "Yellow is showing. Keep them apart, before a band forms."
  calm     | true               | "All is calm. Make the basket last until the rain."
}

pub fn for_world(world: World) -> Str { most_urgent(world).line }

fn most_urgent(world: World) -> Hint {
  // The advice never contradicts the figures beside it.
  claim if result.needs_leaves { world.pasture.in_basket > 0 }
  claim if result == :empty { world.pasture.in_basket == 0 }
  claim if result == :calm { world.population.marching() == 0 }
  claim if result is :outbreak | :no_grass { world.history.has_ongoing_outbreak() }
  claim (result == :silent) == world.population.insects.is_empty()

  // An outbreak is reported whoever is sowing, and grass is recommended just if it can take.
  claim if world.history.has_ongoing_outbreak() and world.pasture.in_basket > 0 {
    result is :outbreak | :no_grass | :silent
  }

  // The 80 is a full cell, spelled out so that a change to `cell_capacity` breaks this proof.
  claim if result is :outbreak | :no_grass {
    (result == :outbreak) == any cell: Cell {
      Crop.grass.grows_at(field.center_of(cell), world.season.drought(), world.barrens.has(cell))
        and world.pasture.leaves[cell] < 80
    }
  }

  (insects, pasture) = (world.population.insects, world.pasture)
  if insects.is_empty() { return :silent }
  if pasture.in_basket == 0 { return :empty }
  if world.history.has_ongoing_outbreak() {
    return if can_take_grass(world) { :outbreak } else { :no_grass }
  }

  if world.is_wind_sowing { return :welcome }
  if pasture.standing() < insects.size * 4 { return :short }
  if insects.count(insect => insect.temper.level * 2 > insect.temper.joins_at) >= 8 {
    return :jostled
  }

  if world.population.marching() > 0 { :strays } else { :calm }
}

fn can_take_grass(world: World) -> Bool {
  drought = world.season.drought()
  for cell in 0..cell_count {
    if world.barrens.has(cell) or world.pasture.leaves[cell] == cell_capacity { continue }
    if Crop.grass.grows_at(field.center_of(cell), drought, false) { return true }
  }

  false
}
