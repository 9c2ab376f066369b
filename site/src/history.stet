// What the outbreaks leave behind: stripped ground, and an entry for each of them.
import shading { Vec2, vec2 }
import ./field
import ./neighbors { Figure }
import ./rules/grid { Cell, cell_count }
import ./rules/wear { Wear }

// An outbreak begins when this many are marching, and lasts until only a few are left.
const outbreak_size = 10
const stragglers = 3

// Those who begin an outbreak strip the ground under them at once, by this many footfalls each,
// since the rain may come before they've had time to wear it through.
const onset_footfalls = 180

// Outbreaks are numbered from 1, and times are in seconds since the world began.
pub data Outbreak { key number: Int, origin: Vec2, began: F32, ended: F32? = none, peak: Int = 0 }

// Which way the latest marchers crossed a cell, and when.
pub data Track { heading: Vec2 = vec2(1, 0), seconds: F32 = 0 }

// `wear` is from all marchers ever, and `footprints` has each outbreak's own share of it.
pub type History {
  pub readonly wear: Wear = Wear(),
  pub readonly tracks: List<Track>,
  pub readonly outbreaks: List<Outbreak> = [],
  pub readonly footprints: List<Wear> = [],
}
  claim @footprints.size == @outbreaks.size

  // However brief an outbreak was, there's stripped ground at its marker, and that's its own.
  claim every k, outbreak in @outbreaks {
    cell = field.cell_at(outbreak.origin)
    @wear.is_stripped(cell) and @footprints[k].is_stripped(cell)
  }

pub fn History.new() -> History { History { tracks: List.filled(cell_count, Track {}) } }

pub fn History.has_outbreak(self) -> Bool {
  @outbreaks.last() is some(latest) and latest.ended is none
}

// No ground has healed, every outbreak still has its place and its footprint, and those that were
// over are just as they were.
pub spec fn History.keeps_all_of(self, earlier: History) -> Bool {
  @wear.is_as_deep_as(earlier.wear)
    and @outbreaks.size >= earlier.outbreaks.size
    and every k, was in earlier.outbreaks {
      if was.ended is none {
        identical(@outbreaks[k], Outbreak {
          ..was,
          peak: @outbreaks[k].peak,
          ended: @outbreaks[k].ended,
        }) and @footprints[k].is_as_deep_as(earlier.footprints[k])
      } else {
        identical(@outbreaks[k], was) and @footprints[k] == earlier.footprints[k]
      }
    }
}

spec fn marchers_in(cell: Cell, figures: [Figure]) -> Int {
  count_in(cell, figures.filter(figure => figure.is_gregarious))
}

spec fn count_in(cell: Cell, figures: [Figure]) -> Int {
  figures.count(figure => field.cell_at(figure.at) == cell)
}

// Since `earlier`, each cell has had one tick's wear from each marcher in it, and no other.
pub spec fn History.is_worn_by(self, figures: [Figure], earlier: History) -> Bool {
  every cell: Cell {
    marchers = marchers_in(cell, figures)
    onset = if @outbreaks.size > earlier.outbreaks.size { marchers * onset_footfalls } else { 0 }
    @wear.footfalls[cell] == earlier.wear.footfalls[cell] + marchers + onset
  }
}

// Records one tick.
pub fn History.record(edit self, figures: [Figure], seconds: F32) {
  claim @keeps_all_of(old self)
  claim @is_worn_by(figures, old self)

  spec marching = figures.count(figure => figure.is_gregarious)
  spec has_begun = marching >= 10 and not (old self).has_outbreak()
  claim @has_outbreak() == if (old self).has_outbreak() { marching > 3 } else { marching >= 10 }
  claim @outbreaks.size == old @outbreaks.size + if has_begun { 1 } else { 0 }

  marchers = figures.filter(figure => figure.is_gregarious)
  if marchers.size >= outbreak_size and not @has_outbreak() { @begin_outbreak(marchers, seconds) }
  @follow_outbreak(marchers.size, seconds)

  spec untrodden = @wear
  for done, marcher in marchers {
    invariant every cell: Cell {
      @wear.footfalls[cell] == untrodden.footfalls[cell] + count_in(cell, marchers[..done])
    }

    @tread(marcher, seconds)
  }
}

// Records that every marcher has flown off.
pub fn History.record_flight(edit self, seconds: F32) {
  claim @keeps_all_of(old self) and not @has_outbreak()
  claim identical(@wear, old @wear) and @outbreaks.size == old @outbreaks.size

  @follow_outbreak(0, seconds)
}

fn History.tread(edit self, marcher: Figure, seconds: F32) {
  cell = field.cell_at(marcher.at)
  @wear.tread(cell)
  if @has_outbreak() { @footprints[@footprints.size - 1].tread(cell) }
  @tracks[cell] = Track { heading: @tracks[cell].heading.mix(marcher.facing, 0.1), seconds }
}

fn History.begin_outbreak(edit self, marchers: [Figure], seconds: F32) {
  claim @keeps_all_of(old self) and @has_outbreak() and @outbreaks.size == old @outbreaks.size + 1
  claim every cell: Cell {
    @wear.footfalls[cell] == old @wear.footfalls[cell] + count_in(cell, marchers) * onset_footfalls
  }

  var footprint = Wear()
  strip_under(marchers, edit footprint)
  strip_under(marchers, edit @wear)
  @footprints.push(footprint)
  @outbreaks.push(Outbreak {
    number: @outbreaks.size + 1,
    origin: thickest(marchers),
    began: seconds,
  })
}

fn strip_under(marchers: [Figure], edit ground: Wear) {
  for done, marcher in marchers {
    invariant every cell: Cell {
      ground.footfalls[cell]
        == old ground.footfalls[cell] + count_in(cell, marchers[..done]) * onset_footfalls
    }

    ground.tread(field.cell_at(marcher.at), times: onset_footfalls)
  }
}

fn History.follow_outbreak(edit self, marching: Int, seconds: F32) {
  if not @has_outbreak() { return }

  edit outbreak = @outbreaks[@outbreaks.size - 1]
  outbreak.peak = max(outbreak.peak, marching)
  if marching <= stragglers { outbreak.ended = seconds }
}

// The place of the marcher with the most company. An average could fall between two bands.
fn thickest(marchers: [Figure]) -> Vec2 {
  claim count_in(field.cell_at(result), marchers) > 0

  found = marchers.max_by(one => marchers.count(other => (other.at - one.at).length() < 8))
  found?.at else panic("an outbreak has marchers")
}
