// What the outbreaks leave behind: stripped ground, and an entry for each of them.
import shading { Vec2, vec2 }
import ./field
import ./neighbors { Figure }
import ./rules/grid { cell_count }
import ./rules/wear { Wear }

// An outbreak begins when this many are marching, and lasts until only a few are left.
const outbreak_size = 10
const stragglers = 3

// Outbreaks are numbered from 1, and times are in seconds since the world began.
pub data Outbreak { key number: Int, origin: Vec2, began: F32, ended: F32? = none, peak: Int = 0 }

// Which way the latest marchers crossed a cell, and when.
pub data Track { heading: Vec2 = vec2(1, 0), seconds: F32 = 0 }

// `wear` is from all marchers ever, and `footprints` has each outbreak's own share of it.
pub type History {
  pub readonly wear: Wear = Wear(),
  pub readonly tracks: List<Track>,
  pub readonly outbreaks: List<Outbreak> = [],
  pub readonly footprints: List<Wear> = [],
}
  claim @footprints.size == @outbreaks.size

pub fn History.new() -> History { History { tracks: List.filled(cell_count, Track {}) } }

pub fn History.has_outbreak(self) -> Bool {
  @outbreaks.last() is some(latest) and latest.ended is none
}

// Records one tick.
pub fn History.record(edit self, figures: [Figure], seconds: F32) {
  claim every cell in 0..cell_count { @wear.footfalls[cell] >= old @wear.footfalls[cell] }
  claim @outbreaks.size >= old @outbreaks.size

  marchers = figures.filter(figure => figure.is_gregarious)
  @follow_outbreak(marchers, seconds)
  for marcher in marchers { @tread(marcher, seconds) }
}

fn History.tread(edit self, marcher: Figure, seconds: F32) {
  cell = field.cell_at(marcher.at)
  @wear.tread(cell)
  if @has_outbreak() { @footprints[@footprints.size - 1].tread(cell) }
  @tracks[cell] = Track { heading: @tracks[cell].heading.mix(marcher.facing, 0.1), seconds }
}

fn History.follow_outbreak(edit self, marchers: [Figure], seconds: F32) {
  if not @has_outbreak() {
    if marchers.size < outbreak_size { return }
    @footprints.push(Wear())
    @outbreaks.push(Outbreak {
      number: @outbreaks.size + 1,
      origin: thickest(marchers),
      began: seconds,
    })
  }

  edit outbreak = @outbreaks[@outbreaks.size - 1]
  outbreak.peak = max(outbreak.peak, marchers.size)
  if marchers.size <= stragglers { outbreak.ended = seconds }
}

// The place of the marcher with the most company. An average could fall between two bands.
fn thickest(marchers: [Figure]) -> Vec2 {
  found = marchers.max_by(one => marchers.count(other => (other.at - one.at).length() < 8))
  found?.at else panic("an outbreak has marchers")
}
