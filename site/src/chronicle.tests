// A slow, plain model of the rules for outbreaks, for tests to compare a History with.
import shading { Vec2 }
import ./field
import ./history { History, Outbreak }
import ./rules/grid { cell_count }

// A lower id hatched earlier.
pub data Sighting { id: Int, at: Vec2 }

data Entry { outbreak: Outbreak, members: List<Int>, footfalls: List<Int> }

pub type Chronicle { entries: List<Entry> = [], footfalls: List<Int> }

pub fn Chronicle.new() -> Chronicle { Chronicle { footfalls: List.filled(cell_count, 0) } }

fn gap(one: Sighting, other: Sighting) -> F32 { (one.at - other.at).length() }

fn Chronicle.strays(self, marchers: [Sighting]) -> List<Sighting> {
  marchers.filter(marcher => not @entries.any(entry => entry.members.has(marcher.id)))
}

pub fn Chronicle.tick(edit self, marchers: [Sighting], seconds: F32) {
  for edit entry in @entries {
    entry.members.retain(id => marchers.any(one => one.id == id))
  }

  @join(marchers)
  while @begin_one(@strays(marchers), seconds) {}

  for edit entry in @entries {
    entry.outbreak.peak = max(entry.outbreak.peak, entry.members.size)
    if entry.members.size <= 3 { entry.end(seconds) }
  }

  for marcher in marchers {
    @footfalls[field.cell_at(marcher.at)] += 1
    for edit entry in @entries {
      if entry.members.has(marcher.id) { entry.footfalls[field.cell_at(marcher.at)] += 1 }
    }
  }
}

pub fn Chronicle.rain(edit self, seconds: F32) {
  for edit entry in @entries { entry.end(seconds) }
}

fn Entry.end(edit self, seconds: F32) {
  @members = []
  if @outbreak.ended is none { @outbreak.ended = seconds }
}

fn Chronicle.join(edit self, marchers: [Sighting]) {
  bands = @entries.map(entry => marchers.filter(marcher => entry.members.has(marcher.id)))
  for stray in @strays(marchers) {
    var least: F32 = 12
    var chosen: Int? = none
    for k, band in bands {
      for member in band {
        if gap(stray, member) < least { (least, chosen) = (gap(stray, member), k) }
      }
    }

    if chosen is some(k) { @entries[k].members.push(stray.id) }
  }
}

// Returns false if no stray has enough company.
fn Chronicle.begin_one(edit self, strays: [Sighting], seconds: F32) -> Bool {
  ranked = strays.sorted_by(one => (-strays.count(other => gap(one, other) < 12), one.id))
  first = ranked.first() else return false
  founders = strays.filter(other => gap(first, other) < 12)
  if founders.size < 10 { return false }

  var footfalls = List.filled(cell_count, 0)
  for founder in founders {
    footfalls[field.cell_at(founder.at)] += 6 * 30
    @footfalls[field.cell_at(founder.at)] += 6 * 30
  }

  outbreak = Outbreak { number: @entries.size + 1, origin: first.at, began: seconds }
  @entries.push(Entry { outbreak, members: founders.map(founder => founder.id), footfalls })
  true
}

pub fn Chronicle.outbreaks(self) -> List<Outbreak> { @entries.map(entry => entry.outbreak) }

pub fn Chronicle.has_the_ground_of(self, history: History) -> Bool {
  history.wear.footfalls == @footfalls
    and history.footprints.map(wear => wear.footfalls) == @entries.map(entry => entry.footfalls)
}
