test "each of the four years has more mouths and less damp than the one before" {
  for number in 1..4 {
    (year, next) = (climate_of(number), climate_of(number + 1))
    expect next.insects > year.insects
    expect next.first_drought > year.first_drought and next.last_drought > year.last_drought
  }
}

test "once the rain has soaked in, the ground dries all season" {
  number = each(1..=5)
  for tick in 4 * 30..120 * 30 {
    expect Season { number, tick: tick + 1 }.drought() > Season { number, tick }.drought()
  }
}

fn verdict_of(green: Int) -> Text {
  report = Report {
    number: 1,
    title: "",
    green,
    swarmed: 100 - green,
    starved: 0,
    barren_percent: 0,
  }

  report.headline().cut(':').0
}

test verdict_of {
  100 => "A perfect peace"
  95  => "A perfect peace"
  94  => "A good season"
  75  => "A good season"
  74  => "A troubled season"
  40  => "A troubled season"
  39  => "A disaster"
}
