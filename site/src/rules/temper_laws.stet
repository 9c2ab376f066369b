// What a Temper does over many ticks. Each law is proved by induction on the list of touches.
import ./temper { Temper, bump_weight }

// The temper after a run of ticks, in each of which the insect was touched or wasn't.
spec fn after_all(start: Temper, touches: [Bool]) -> Temper {
  first = touches.first() else return start
  after_all(start.after(first), touches[1..])
}

// From a clean record, it takes at least six touches to join.
pub proof fn joining_takes_repeated_bumps(start: Temper, touches: [Bool]) {
  require start.level == 0 and touches.count(is_touched => is_touched) < 6
  claim not after_all(start, touches).is_gregarious()

  stays_solitary(start, touches)
}

// Any insect that's jostled for four seconds on end is gregarious.
pub proof fn provoking_is_quick(start: Temper, touches: [Bool]) {
  require touches.size >= 120 and touches.all(is_touched => is_touched)
  claim after_all(start, touches).is_gregarious()

  jostling_fills_the_record(start, touches)
}

// An insect that has just joined stays gregarious for twenty seconds, whatever happens to it.
pub proof fn calming_is_slow(start: Temper, touches: [Bool]) {
  require start.level >= start.joins_at and touches.size < 600
  claim after_all(start, touches).is_gregarious()

  stays_gregarious(start, touches)
}

// Any insect that's left alone for 45 seconds is solitary.
pub proof fn solitude_always_calms(start: Temper, touches: [Bool]) {
  require touches.size >= 1350 and touches.all(is_touched => not is_touched)
  claim not after_all(start, touches).is_gregarious()

  solitude_empties_the_record(start, touches)
}

proof fn stays_solitary(start: Temper, touches: [Bool]) {
  require not start.is_gregarious()
  require start.level + touches.count(is_touched => is_touched) * bump_weight < start.joins_at
  claim not after_all(start, touches).is_gregarious()

  if touches.size > 0 { stays_solitary(start.after(touches[0]), touches[1..]) }
}

proof fn stays_gregarious(start: Temper, touches: [Bool]) {
  require start.is_gregarious() and start.level - touches.size > start.calms_at
  claim after_all(start, touches).is_gregarious()

  if touches.size > 0 { stays_gregarious(start.after(touches[0]), touches[1..]) }
}

// Each round of ten ticks has one bump and nine ticks of fading, so it gains over 14 a tick.
proof fn jostling_fills_the_record(start: Temper, touches: [Bool]) {
  require touches.all(is_touched => is_touched)
  require start.level - start.numb_ticks + 14 * max(touches.size - start.numb_ticks, 0) >= 1300
  claim after_all(start, touches).level >= 1300

  if touches.size > 0 {
    jostling_fills_the_record(start.after(touches[0]), touches[1..])
  }
}

proof fn solitude_empties_the_record(start: Temper, touches: [Bool]) {
  require touches.all(is_touched => not is_touched)
  claim after_all(start, touches).level == max(start.level - touches.size, 0)

  if touches.size > 0 {
    solitude_empties_the_record(start.after(touches[0]), touches[1..])
  }
}
