// Things that have just happened, which are kept for as long as they show in the picture.
import ./insect { Insect }
import ./neighbors { Figure }
import ./ticks

pub table Happening | seconds: F32 {
  bump              | 0.45
  joining           | 1.1
  calming           | 1.8
  death             | 25
  flight            | 6
}

// `age` runs from 0 to 1.
pub data Trace { happening: Happening, figure: Figure, age: F32 = 0 }

pub type Traces { pub readonly all: List<Trace> = [] }

pub fn Traces.new() -> Traces { Traces {} }

pub fn Traces.add(edit self, happening: Happening, insect: Insect) {
  @all.push(Trace { happening, figure: insect.figure() })
}

// `before` has the same insects as they were a tick ago. Marchers bump all the time, so only the
// bumps of solitary insects are shown.
pub fn Traces.add_changes(edit self, before: [Figure], insects: [Insect]) {
  for index, insect in insects {
    match (before[index].is_gregarious, insect.is_gregarious()) {
      (false, true) => @add(:joining, insect)
      (true, false) => @add(:calming, insect)
      (false, false) if insect.temper.was_just_bumped() => @add(:bump, insect)
      else => {}
    }
  }
}

pub fn Traces.step(edit self) {
  for edit trace in @all { trace.age += ticks.seconds / trace.happening.seconds }
  @all.retain(trace => trace.age < 1)
}
