// What the outbreaks leave behind: stripped ground, and an entry for each of them.
import shading { Vec2, vec2 }
import ./bands { Marcher, members_of }
import ./field
import ./rules/grid { Cell, cell_count }
import ./rules/wear { Wear }

part proofs/history

// An outbreak lasts until it has only this many members.
const stragglers = 3

// Those who begin an outbreak strip the ground under them at once, by this many footfalls each,
// since the rain may come before they've had time to wear it through.
const onset_footfalls = 180

// Outbreaks are numbered from 1, and times are in seconds since the world began.
pub data Outbreak { key number: Int, origin: Vec2, began: F32, ended: F32? = none, peak: Int = 0 }

// Which way the latest marchers crossed a cell, and when.
pub data Track { heading: Vec2 = vec2(1, 0), seconds: F32 = 0 }

// `wear` is from all marchers ever, and `footprints` has each outbreak's own share of it.
// `marchers` are as they were in the latest tick, each with its outbreak.
pub type History {
  pub readonly wear: Wear = Wear(),
  pub readonly tracks: List<Track>,
  pub readonly outbreaks: List<Outbreak> = [],
  pub readonly footprints: List<Wear> = [],
  pub readonly marchers: List<Marcher> = [],
}
  claim @footprints.size == @outbreaks.size
  claim every k, outbreak in @outbreaks { outbreak.number == k + 1 }

  // No marcher is listed twice, or belongs to an outbreak that's over.
  claim bands.are_in_hatching_order(@marchers) and are_all_going(@marchers, @outbreaks)

  // However brief an outbreak was, there's stripped ground at its marker, and that's its own.
  claim every k, outbreak in @outbreaks {
    cell = field.cell_at(outbreak.origin)
    @wear.is_stripped(cell) and @footprints[k].is_stripped(cell)
  }

pub fn History.new() -> History { History { tracks: List.filled(cell_count, Track {}) } }

pub fn History.has_ongoing_outbreak(self) -> Bool {
  @outbreaks.any(outbreak => outbreak.ended is none)
}

// No ground has healed, every outbreak still has its place and its footprint, and those that were
// over are just as they were.
pub spec fn History.keeps_all_of(self, earlier: History) -> Bool {
  @wear.is_as_deep_as(earlier.wear)
    and @outbreaks.size >= earlier.outbreaks.size
    and every k, was in earlier.outbreaks {
      if was.ended is none {
        identical(@outbreaks[k], Outbreak {
          ..was,
          peak: @outbreaks[k].peak,
          ended: @outbreaks[k].ended,
        }) and @footprints[k].is_as_deep_as(earlier.footprints[k])
      } else {
        identical(@outbreaks[k], was) and @footprints[k] == earlier.footprints[k]
      }
    }
}

// Records one tick, in which these marchers were seen.
pub fn History.record(edit self, seen: [Marcher], seconds: F32) {
  proved require bands.are_in_hatching_order(seen)
  claim @keeps_all_of(old self) and bands.are_the_same(@marchers, seen)
  claim @follows(old self, seen)

  var marchers = bands.regroup(seen, replace(edit @marchers, []))
  spec known = @outbreaks.size
  origins = bands.gather(edit marchers, @outbreaks.size)
  prove every k, marcher in seen {
    if marchers[k].outbreak is some(number) {
      marcher.is_drawn_to(number, seen, old @marchers)
        or (known < number <= known + origins.size and marcher.is_near(origins[number - known - 1]))
    }
  }

  @begin_outbreaks(origins, marchers, seconds)
  @follow_outbreaks(marchers, seconds)
  prove every k in known..@outbreaks.size {
    @outbreaks[k].ended is none and identical(@outbreaks[k].origin, origins[k - known])
  }

  @marchers = let_go_of_ended(marchers, @outbreaks)
  prove identical(bands.members_after(known, @marchers), bands.members_after(known, marchers))
  tread_under(@marchers, 1, edit @wear)
  leave_tracks(@marchers, seconds, edit @tracks)
}

// Records that every marcher has flown off.
pub fn History.record_flight(edit self, seconds: F32) {
  claim @keeps_all_of(old self) and not @has_ongoing_outbreak() and @marchers.is_empty()
  claim identical(@wear, old @wear) and @outbreaks.size == old @outbreaks.size

  @marchers = []
  @follow_outbreaks([], seconds)
}

fn History.begin_outbreaks(edit self, origins: [Vec2], marchers: [Marcher], seconds: F32) {
  spec known = old @outbreaks.size
  proved require every k, origin in origins {
    bands.is_founded(@outbreaks.size + k + 1, origin, marchers)
  }

  claim identical(@marchers, old @marchers) and @outbreaks.size == known + origins.size

  // The 180 is spelled out so that a change to `onset_footfalls` breaks this proof.
  claim every cell: Cell {
    @wear.footfalls[cell]
      == old @wear.footfalls[cell] + count_in(cell, bands.members_after(known, marchers)) * 180
  }

  claim every k, outbreak in @outbreaks {
    if k < known {
      identical(outbreak, old @outbreaks[k]) and identical(@footprints[k], old @footprints[k])
    } else {
      identical(outbreak, Outbreak { number: k + 1, origin: origins[k - known], began: seconds })
        and every cell: Cell {
          @footprints[k].footfalls[cell] == count_in(cell, members_of(k + 1, marchers)) * 180
        }
    }
  }

  tread_under(bands.members_after(@outbreaks.size, marchers), onset_footfalls, edit @wear)
  for origin in origins {
    number = @outbreaks.size + 1
    var footprint = Wear()
    tread_under(members_of(number, marchers), onset_footfalls, edit footprint)
    @footprints.push(footprint)
    @outbreaks.push(Outbreak { number, origin, began: seconds })
  }
}

fn History.follow_outbreaks(edit self, marchers: [Marcher], seconds: F32) {
  proved require @marchers.is_empty()
  claim @marchers.is_empty()
    and identical(@wear, old @wear)
    and @outbreaks.size == old @outbreaks.size
  claim every k in 0..@outbreaks.size { @has_followed(k, old self, marchers, seconds) }

  for k in 0..@outbreaks.size {
    if @outbreaks[k].ended is not none { continue }
    members = members_of(k + 1, marchers)
    if members.size <= stragglers {
      @outbreaks[k].ended = seconds
    } else {
      @outbreaks[k].peak = max(@outbreaks[k].peak, members.size)
      tread_under(members, 1, edit @footprints[k])
    }
  }
}

// The last members of an outbreak that has ended are strays again.
fn let_go_of_ended(marchers: [Marcher], outbreaks: [Outbreak]) -> List<Marcher> {
  claim bands.are_the_same(result, marchers)
  claim every k, was in marchers {
    stays = was.outbreak is some(number) and is_going(number, outbreaks)
    result[k].outbreak == if stays { was.outbreak } else { none }
  }

  claim if are_all_going(marchers, outbreaks) { identical(result, marchers) }
  claim every cell: Cell { count_in(cell, result) == count_in(cell, marchers) }
  claim every k, outbreak in outbreaks {
    identical(
      members_of(k + 1, result),
      if outbreak.ended is none { members_of(k + 1, marchers) } else { List<Marcher>() },
    )
  }

  claim every known in 0..=outbreaks.size {
    if every k in known..outbreaks.size { outbreaks[k].ended is none } {
      identical(bands.members_after(known, result), bands.members_after(known, marchers))
    }
  }

  marchers.map(marcher => {
    is_over = marcher.outbreak is some(number) and outbreaks[number - 1].ended is not none
    if is_over { Marcher { ..marcher, outbreak: none } } else { marcher }
  })
}

fn tread_under(marchers: [Marcher], times: Size, edit ground: Wear) {
  claim every cell: Cell {
    ground.footfalls[cell] == old ground.footfalls[cell] + count_in(cell, marchers) * times
  }

  for marcher in marchers { ground.tread(field.cell_at(marcher.at), times: times) }
}

fn leave_tracks(marchers: [Marcher], seconds: F32, edit tracks: [Track]) {
  for marcher in marchers {
    edit track = tracks[field.cell_at(marcher.at)]
    track = Track { heading: track.heading.mix(marcher.facing, 0.1), seconds }
  }
}
