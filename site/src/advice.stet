// One line that tells the player what matters most just now.
import ./world { World }

pub fn for_world(world: World) -> Str {
  (insects, pasture) = (world.population.insects, world.pasture)
  if insects.is_empty() { return "The field is silent. The next rain will hatch more." }
  if world.is_wind_sowing {
    return "Click or drag to plant. Keep them fed, and keep them apart."
  }

  if pasture.in_basket == 0 { return "The basket is empty until the rain." }
  if world.history.has_outbreak() {
    return "A band is recruiting. Feed it on wide grass, and it will slowly calm."
  }

  if pasture.standing() < insects.size * 4 {
    return "Food is short, and they'll crowd onto what's left. Plant widely."
  }

  if insects.count(insect => insect.temper.level * 2 > insect.temper.joins_at) >= 8 {
    return "Orange legs mean too many bumps. Draw them apart with food nearby."
  }

  "All is calm. Make the basket last until the rain."
}
