// What a tick owes the world, in the terms that its claims use. `earlier` is the world a tick ago.
part of world

// The rain comes in the last tick of a season's 120 seconds, at 30 ticks each. These are spelled
// out so that a change to season.stet's or ticks.stet's constant breaks a proof.
spec fn World.is_rain_due(self) -> Bool { @season.tick + 1 >= 120 * 30 }

spec fn World.has_the_insects_due_after(self, earlier: World) -> Bool {
  (before, does_rain) = (earlier.population, earlier.is_rain_due())

  // Each insect has the temper that it was owed, or else has just hatched with a clean record.
  has_owed_tempers = every insect in @population.insects {
    if insect.id <= before.hatched {
      any k in 0..before.insects.size { before.becomes(k, insect) }
    } else {
      does_rain and insect.temper.is_clean()
    }
  }

  // A player who keeps a green insect apart never sees it turn, or grow touchier.
  spares_the_untouched = every k, was in before.insects {
    every insect in @population.insects {
      if insect.id == was.id {
        insect.temper.joins_at == was.temper.joins_at
          and insect.temper.calms_at == was.temper.calms_at
          and if insect.is_gregarious() { was.is_gregarious() or before.is_touched(k) }
      }
    }
  }

  // Nobody is lost, except by starving or by flying off with the swarm.
  loses_nobody = every k, was in before.insects {
    @population.has_id(was.id)
      or was.appetite.is_all_but_empty()
      or (does_rain and before.next_temper(k).is_gregarious())
  }

  starts_afresh = if does_rain {
    @population.insects.size >= @season.climate().insects
      and every insect in @population.insects { not insect.is_gregarious() }
  }

  @population.hatched >= before.hatched
    and has_owed_tempers
    and spares_the_untouched
    and loses_nobody
    and starts_afresh
}

// The history has the same marchers as the census. At the rain, those have since flown off.
spec fn World.has_the_history_due_after(self, earlier: World) -> Bool {
  bands.are_the_same(@history.marchers, @population.marchers())
    and (if @history.has_ongoing_outbreak() { @population.marching() > 3 })
    and if not earlier.is_rain_due() { @history.follows(earlier.history, @population.marchers()) }
}

// A season's row counts those who are still here, and the ground as the rain has left it.
spec fn World.has_the_season_due_after(self, earlier: World) -> Bool {
  if not earlier.is_rain_due() {
    return @season.number == earlier.season.number and @season.tick == earlier.season.tick + 1
  }

  row = @reports.get(earlier.reports.size) else return false
  @season.number == earlier.season.number + 1
    and @season.tick == 0
    and row.green == @population.insects.count(insect => insect.id <= earlier.population.hatched)
    and row.barren_percent == @barrens.percent()
}

// Ground turns barren only at a rain, exactly where it's stripped by the end of that tick.
spec fn World.has_the_ground_due_after(self, earlier: World) -> Bool {
  every cell: Cell {
    @barrens.has(cell)
      == if earlier.is_rain_due() {
        @history.wear.is_stripped(cell)
      } else {
        earlier.barrens.has(cell)
      }
  }
}

spec fn World.has_the_food_due_after(self, earlier: World) -> Bool {
  (before, mouths) = (earlier.pasture, earlier.population.insects.size)
  does_rain = earlier.is_rain_due()

  // Food can't be written off as eaten: that takes a mouth for each leaf.
  is_eaten_by_mouths = @pasture.eaten - before.eaten <= mouths

  is_only_grazed_without_wind = if not earlier.is_wind_sowing {
    @pasture.planted == before.planted
      and earlier.population.has_grazed(@population, before, @pasture)
      and if not does_rain { @pasture.is_grazed_from(before, mouths) }
  }

  // While a cell has any of the last planting, its other food stays whole, so an undo leaves all
  // that was there before.
  spares_other_food = every cell: Cell {
    @pasture.undoable[cell] == 0 or @pasture.settled(cell) >= before.settled(cell)
  }

  // The rain fills the basket, and makes a planting final.
  starts_afresh = if does_rain {
    @pasture.in_basket == 11_000 and every cell: Cell { @pasture.undoable[cell] == 0 }
  }

  is_eaten_by_mouths and is_only_grazed_without_wind and spares_other_food and starts_afresh
}
