// What a tick owes the history, in the terms that its claims use.
part of history

pub spec fn History.follows(self, earlier: History, seen: [Marcher]) -> Bool {
  @keeps_bands_of(earlier, seen)
    and @misses_no_band_since(earlier)
    and @is_counted_since(earlier, seen)
    and @is_worn_since(earlier)
}

spec fn is_going(number: Int, outbreaks: [Outbreak]) -> Bool {
  1 <= number <= outbreaks.size and outbreaks[number - 1].ended is none
}

spec fn are_all_going(marchers: [Marcher], outbreaks: [Outbreak]) -> Bool {
  every marcher in marchers {
    if marcher.outbreak is some(number) { is_going(number, outbreaks) }
  }
}

spec fn count_in(cell: Cell, marchers: [Marcher]) -> Int {
  marchers.count(marcher => field.cell_at(marcher.at) == cell)
}

// Since `earlier`, each cell has had one tick's wear from each marcher in it, and the onset's from
// each founder. Each footprint has had that of its own members, and no other. The onset's 180 is
// spelled out so that a change to `onset_footfalls` breaks a proof. A new outbreak's members are
// all founders, so each has done 181: the onset's 180, and 1 for the tick itself.
spec fn History.is_worn_since(self, earlier: History) -> Bool {
  known = earlier.outbreaks.size
  founders = bands.members_after(known, @marchers)
  every cell: Cell {
    @wear.footfalls[cell]
      == earlier.wear.footfalls[cell] + count_in(cell, @marchers) + count_in(cell, founders) * 180
  }
    and every k, footprint in @footprints {
      every cell: Cell {
        members = count_in(cell, members_of(k + 1, @marchers))
        footprint.footfalls[cell]
          == if k < known { earlier.footprints[k].footfalls[cell] + members } else { members * 181 }
      }
    }
}

// An outbreak goes on while it has more than three members, and its height is the most that it has
// had. It begins with ten or more.
spec fn History.is_counted_since(self, earlier: History, seen: [Marcher]) -> Bool {
  every k, outbreak in @outbreaks {
    members = members_of(k + 1, @marchers).size
    if k >= earlier.outbreaks.size {
      outbreak.ended is none and outbreak.peak == members >= 10
    } else if outbreak.ended is none {
      members > 3 and outbreak.peak == max(earlier.outbreaks[k].peak, members)
    } else {
      outbreak.peak == earlier.outbreaks[k].peak
        and bands.count_left(k + 1, seen, earlier.marchers) <= 3
    }
  }
}

// Whoever belongs to an outbreak did so already, or is near one who did, or was near its origin as
// it began. And none leaves an outbreak that's still going.
spec fn History.keeps_bands_of(self, earlier: History, seen: [Marcher]) -> Bool {
  @marchers.size == seen.size and every k, marcher in seen {
    (if @marchers[k].outbreak is some(number) {
      marcher.is_drawn_to(number, seen, earlier.marchers)
        or (number > earlier.outbreaks.size and marcher.is_near(@outbreaks[number - 1].origin))
    })
      and every number: Int {
        if marcher.was_in(number, earlier.marchers) and is_going(number, @outbreaks) {
          @marchers[k].outbreak == number
        }
      }
  }
}

// No ten strays are left together, unless an outbreak has only just let some of them go.
spec fn History.misses_no_band_since(self, earlier: History) -> Bool {
  not bands.has_crowd_of_strays(@marchers)
    or any k, was in earlier.outbreaks { was.ended is none and not is_going(k + 1, @outbreaks) }
}

// One outbreak has either counted its members and had their wear, or else is over.
spec fn History.has_followed(
  self,
  k: Int,
  earlier: History,
  marchers: [Marcher],
  seconds: F32,
) -> Bool {
  require 0 <= k < @outbreaks.size == earlier.outbreaks.size

  (was, members) = (earlier.outbreaks[k], members_of(k + 1, marchers))
  if was.ended is none and members.size > 3 {
    identical(@outbreaks[k], Outbreak { ..was, peak: max(was.peak, members.size) })
      and every cell: Cell {
        @footprints[k].footfalls[cell]
          == earlier.footprints[k].footfalls[cell] + count_in(cell, members)
      }
  } else {
    identical(@outbreaks[k], Outbreak { ..was, ended: was.ended else seconds })
      and identical(@footprints[k], earlier.footprints[k])
  }
}
