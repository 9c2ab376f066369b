// Runs until the temperament changes, and returns how many ticks that took.
fn ticks_to_change(edit temper: Temper, is_touched: Bool) -> Int {
  before = temper.temperament
  var ticks = 0
  while temper.temperament == before {
    temper = temper.after(is_touched)
    ticks += 1
  }

  ticks
}

test "eight bumps provoke an ordinary insect, and it takes over ten times as long to calm" {
  var temper = Temper(200, 1100)
  expect ticks_to_change(edit temper, true) == 71
  expect temper.level == 8 * 150 - 7 * 9
  expect ticks_to_change(edit temper, false) == 937
  expect temper.level == 200
}

test "a bump every six seconds is forgotten before the next" {
  var temper = Temper(300, 900)
  for tick in 0..9000 {
    temper = temper.after(tick % 180 == 0)
    expect temper.was_just_bumped() == (tick % 180 == 0)
    expect temper.level <= bump_weight
  }
}
