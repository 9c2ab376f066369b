// The player's best score, which is all that's saved. It's also kept here, so that it lasts for the
// visit if the browser won't save it.
import ./score { Score }

pub const key = "grasshoppers.best"

pub type Best { pub readonly score: Score? }
  // The best never goes down, whatever becomes of what's saved.
  claim every method {
    if old @score is some(was) { @score is some(now) and now >= was }
  }

pub fn Best.new() -> Best { Best { score: load() } }

pub fn is_new_best(points: Score, earlier: Score?) -> Bool {
  best = earlier else return true
  points > best
}

// Counts a score, and returns the best before it, from this tab or any other.
pub fn Best.enter(edit self, points: Score) -> ignorable Score? {
  claim if result is some(earlier) { @score == max(earlier, points) } else { @score == points }
  claim if old @score is some(was) { result is some(earlier) and earlier >= was }

  // What's saved is read afresh, since a tab that was asleep may have missed another's save.
  claim before save(highest) { last load returned saved and (saved else -1) < highest }

  saved = load()
  earlier = if saved is some(theirs) { higher(theirs, @score) } else { @score }
  highest = higher(points, earlier)
  @score = highest
  if highest != saved { save(highest) }
  earlier
}

// Takes up another tab's save. A lower one can only have crossed with ours, which is then put back.
pub fn Best.catch_up(edit self) {
  if load() is some(theirs) { @enter(theirs) }
}

fn higher(points: Score, other: Score?) -> Score { max(points, other else points) }

fn load() -> Score? {
  text = try Storage.get(:local, key)
  Score.of(try text.to_int())
}

fn save(points: Score) { _ = Storage.set(:local, key, "{points}") }
