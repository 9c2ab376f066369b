import random
import ./chronicle { Chronicle, Sighting }

const west = vec2(-30, 0)
const middle = vec2(0, 0)
const east = vec2(30, 0)

// The marchers whose ids run from `first` to `last`, all in one place.
fn crowd(first: Int, last: Int, at: Vec2) -> List<Marcher> {
  List.filled_by(last - first + 1, k => Marcher { id: first + k, at, facing: vec2(0, 1) })
}

fn History.heights(self) -> List<Int> { @outbreaks.map(outbreak => outbreak.peak) }

test "each outbreak is entered once, with where it began and how large it grew" {
  var history = History()
  history.record(crowd(1, 9, west), 1)
  history.record(crowd(1, 10, west), 2)
  history.record(crowd(1, 40, east), 3)
  history.record(crowd(1, 4, east), 4)
  history.record(crowd(1, 3, east), 5)
  history.record([], 6)
  history.record(crowd(1, 12, east), 7)
  expect history.outbreaks == [
    Outbreak { number: 1, origin: west, began: 2, ended: 5, peak: 40 },
    Outbreak { number: 2, origin: east, began: 7, peak: 12 },
  ]
  expect history.footprints.map(wear => wear.footfalls.sum()) == [10 * 181 + 40 + 4, 12 * 181]
}

test "strays wear the ground, and only ten in one place begin an outbreak" {
  var history = History()
  (in_west, in_east) = (field.cell_at(west), field.cell_at(east))
  history.record(crowd(1, 9, west) + crowd(10, 18, east), 1)
  expect history.outbreaks.is_empty()
  expect (history.wear.footfalls[in_west], history.wear.footfalls[in_east]) == (9, 9)

  history.record(crowd(1, 9, west) + crowd(10, 19, east), 2)
  expect history.outbreaks == [Outbreak { number: 1, origin: east, began: 2, peak: 10 }]
  expect (history.wear.footfalls[in_west], history.footprints[0].footfalls[in_west]) == (18, 0)
}

test "bands that meet keep their own outbreaks, and the last of one join the other" {
  var history = History()
  history.record(crowd(1, 10, west) + crowd(11, 20, east), 1)
  expect history.outbreaks == [
    Outbreak { number: 1, origin: west, began: 1, peak: 10 },
    Outbreak { number: 2, origin: east, began: 1, peak: 10 },
  ]

  history.record(crowd(1, 20, middle), 2)
  expect history.heights() == [10, 10]
  history.record(crowd(8, 20, middle), 3)
  expect history.outbreaks.map(outbreak => outbreak.ended) == [3, none]
  expect history.heights() == [10, 10]
  history.record(crowd(8, 20, middle), 4)
  expect history.heights() == [10, 13]
}

test "a stray joins the nearest member's outbreak, and a tie goes to the lower number" {
  (x, heights) = each((-1, [12, 10]), (0, [12, 10]), (1, [11, 11]), (-20, [11, 10]))
  var history = History()

  // The western band is the larger, and so it's outbreak 1, though it hatched later.
  members = crowd(1, 10, vec2(8, 0)) + crowd(11, 21, vec2(-8, 0))
  history.record(members, 1)
  history.record(members + crowd(22, 22, vec2(F32(x), 0)), 2)
  expect history.heights() == heights
}

test "one that has just joined recruits nobody until the next tick" {
  var history = History()
  history.record(crowd(1, 10, middle), 1)
  chain = crowd(1, 10, middle) + crowd(11, 11, vec2(11, 0)) + crowd(12, 12, vec2(22, 0))
  history.record(chain, 2)
  expect history.heights() == [11]
  history.record(chain, 3)
  expect history.heights() == [12]
}

// They stand on points that are four paces apart, so ties and gaps of just twelve are common.
test "however marchers come, move and go, the history is as a plain model has it" (seed: u32) {
  var history = History(), model = Chronicle(), rng = random.new(Int(seed))
  var places = List.filled<Vec2?>(20 + rng.below(50), none)
  for tick in 1..=20 {
    (restlessness, calming) = (1 + rng.below(10), rng.below(10))
    var marchers = List<Marcher>()
    for id in 0..places.size {
      if rng.below(10) < restlessness {
        place = vec2(F32(rng.below(16) - 8), F32(rng.below(3))) * 4
        places[id] = if rng.below(10) < calming { none } else { place }
      }

      if places[id] is some(at) { marchers += crowd(id, id, at) }
    }

    history.record(marchers, F32(tick))
    model.tick(marchers.map(one => Sighting { id: one.id, at: one.at }), F32(tick))
    if rng.below(10) == 0 {
      history.record_flight(F32(tick))
      model.rain(F32(tick))
    }

    expect history.outbreaks == model.outbreaks()
  }

  expect model.has_the_ground_of(history)

  // No footfall is put down to two outbreaks.
  for cell, footfalls in history.wear.footfalls {
    expect history.footprints.sum(footprint => footprint.footfalls[cell]) <= footfalls
  }
}
