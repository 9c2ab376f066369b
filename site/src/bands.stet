// Which outbreak each marcher belongs to. This is only for the history, and no insect acts on it.
import shading { Vec2 }

const nearness: F32 = 12

// It takes this many strays in one place to begin an outbreak.
const outbreak_size = 10

// A marcher has room for the number of just one outbreak. With none, it's a stray.
pub data Marcher { id: Int, at: Vec2, facing: Vec2, outbreak: Int? = none }

fn Marcher.distance_to(self, place: Vec2) -> F32 { (@at - place).length() }

pub fn Marcher.is_near(self, place: Vec2) -> Bool {
  claim result == ((@at - place).length() < 12)

  @distance_to(place) < nearness
}

pub fn members_of(number: Int, marchers: [Marcher]) -> List<Marcher> {
  marchers.filter(marcher => marcher.outbreak == number)
}

// The members of every outbreak that began after the one with this number.
pub fn members_after(latest: Int, marchers: [Marcher]) -> List<Marcher> {
  marchers.filter(marcher => marcher.outbreak is some(number) and number > latest)
}

fn strays_of(marchers: [Marcher]) -> List<Marcher> {
  marchers.filter(marcher => marcher.outbreak is none)
}

fn count_near(place: Vec2, marchers: [Marcher]) -> Int {
  marchers.count(marcher => marcher.is_near(place))
}

pub spec fn are_in_hatching_order(marchers: [Marcher]) -> Bool {
  every later in 0..marchers.size {
    every earlier in 0..later { marchers[earlier].id < marchers[later].id }
  }
}

// They're the same insects in the same places, whatever they belong to.
pub spec fn are_the_same(these: [Marcher], those: [Marcher]) -> Bool {
  these.size == those.size and every k in 0..these.size {
    these[k].id == those[k].id and identical(these[k].at, those[k].at)
  }
}

pub spec fn has_crowd_of_strays(marchers: [Marcher]) -> Bool {
  strays = strays_of(marchers)
  any stray in strays { count_near(stray.at, strays) >= 10 }
}

pub spec fn Marcher.was_in(self, number: Int, earlier: [Marcher]) -> Bool {
  any was in earlier { was.id == @id and was.outbreak == number }
}

// It was in this outbreak a tick ago, or it's near one who was.
pub spec fn Marcher.is_drawn_to(self, number: Int, seen: [Marcher], earlier: [Marcher]) -> Bool {
  @was_in(number, earlier)
    or any other in seen { @is_near(other.at) and other.was_in(number, earlier) }
}

// How many of an outbreak's members are still marching.
pub spec fn count_left(number: Int, seen: [Marcher], earlier: [Marcher]) -> Int {
  seen.count(marcher => marcher.was_in(number, earlier))
}

// Those who were marching a tick ago still belong where they did, and recruit the strays near them.
pub fn regroup(seen: [Marcher], earlier: [Marcher]) -> List<Marcher> {
  proved require are_in_hatching_order(earlier)
  claim are_the_same(result, seen)
  claim every k, marcher in seen {
    if result[k].outbreak is some(number) { marcher.is_drawn_to(number, seen, earlier) }
  }

  claim every k, marcher in seen {
    every number: Int {
      if marcher.was_in(number, earlier) { result[k].outbreak == number }
    }
  }

  claim every number: Int {
    members_of(number, result).size >= count_left(number, seen, earlier)
  }

  by_id = Map.of(earlier, was => (was.id, was.outbreak))
  kept = seen.map(marcher => Marcher { ..marcher, outbreak: by_id.get(marcher.id) else none })
  prove every number: Int {
    members_of(number, kept).size == count_left(number, seen, earlier)
  } by {
    prove every k, marcher in seen {
      marcher.was_in(number, earlier) == (kept[k].outbreak == number)
    }
  }

  recruit(kept)
}

// Each stray joins the outbreak of the nearest member that's near it. One that has just joined
// recruits nobody until the next tick.
fn recruit(marchers: [Marcher]) -> List<Marcher> {
  claim are_the_same(result, marchers)
  claim every k, was in marchers {
    result[k].outbreak == was.outbreak
      or (was.outbreak is none and any member in marchers {
        member.outbreak == result[k].outbreak and was.is_near(member.at)
      })
  }

  claim every number: Int {
    members_of(number, result).size >= members_of(number, marchers).size
  }

  members = marchers.filter_map(marcher => marcher.outbreak.map(number => (marcher.at, number)))
  marchers.map(marcher => {
    if marcher.outbreak is not none { return marcher }
    Marcher { ..marcher, outbreak: outbreak_near(marcher, members) }
  })
}

// `members` has each one's place and outbreak.
fn outbreak_near(stray: Marcher, members: [(Vec2, Int)]) -> Int? {
  claim if result is some(number) {
    any member in members { member.1 == number and stray.is_near(member.0) }
  }

  (place, number) = try members.min_by(((at, its_number)) => (stray.distance_to(at), its_number))
  if stray.is_near(place) { number } else { none }
}

// Ten or more belong to this outbreak, and one of them stands at its origin.
pub spec fn is_founded(number: Int, origin: Vec2, marchers: [Marcher]) -> Bool {
  members_of(number, marchers).size >= 10
    and any founder in marchers { founder.outbreak == number and identical(founder.at, origin) }
}

// Makes an outbreak of each crowd of strays, numbered on from `latest`. Returns where each began.
pub fn gather(edit marchers: List<Marcher>, latest: Size) -> List<Vec2> {
  claim are_the_same(marchers, old marchers) and not has_crowd_of_strays(marchers)
  claim every number: Int {
    members_of(number, marchers).size >= members_of(number, old marchers).size
  }

  claim every k, origin in result { is_founded(latest + k + 1, origin, marchers) }
  claim every k, was in old marchers {
    marchers[k].outbreak == was.outbreak
      or (was.outbreak is none
        and marchers[k].outbreak is some(number)
        and latest < number <= latest + result.size
        and was.is_near(result[number - latest - 1]))
  }

  var origins = List<Vec2>()
  while thickest_crowd(marchers) is some(origin) {
    origins.push(origin)
    marchers = enlist(marchers, origin, latest + origins.size)
  }

  origins
}

fn enlist(marchers: [Marcher], origin: Vec2, number: Int) -> List<Marcher> {
  claim are_the_same(result, marchers)
  claim every k, was in marchers {
    result[k].outbreak
      == if was.outbreak is none and was.is_near(origin) { some(number) } else { was.outbreak }
  }

  claim members_of(number, result).size >= count_near(origin, strays_of(marchers))
  claim every other: Int {
    members_of(other, result).size >= members_of(other, marchers).size
  }

  marchers.map(marcher => {
    is_founder = marcher.outbreak is none and marcher.is_near(origin)
    if is_founder { Marcher { ..marcher, outbreak: number } } else { marcher }
  })
}

// The place of the stray with the most company, if that's enough. A lower id hatched earlier.
fn thickest_crowd(marchers: [Marcher]) -> Vec2? {
  claim (result is not none) == has_crowd_of_strays(marchers)
  claim if result is some(origin) {
    count_near(origin, strays_of(marchers)) >= 10 and any stray in marchers {
      stray.outbreak is none and identical(stray.at, origin) and stray.is_near(origin)
    }
  }

  strays = strays_of(marchers)
  found = try strays.min_by(stray => (-count_near(stray.at, strays), stray.id))
  if count_near(found.at, strays) >= outbreak_size { found.at } else { none }
}
