import ./season { Climate }

expect highest == Climate.all.sum(climate => climate.insects)

test "the score adds up those that stayed green, in the first four seasons alone" {
  reports = [317, 348, 392, 337, 300].map(green => Report {
    number: 1,
    title: "",
    green,
    swarmed: 5,
    starved: 7,
    barren_percent: 9,
  })

  expect List.filled_by(6, done => so_far(reports[..done])) == [0, 317, 665, 1057, 1394, 1394]
}

fn verdict_of(score: Score) -> Text { Outcome { score, barren_percent: 0 }.verdict() }

test verdict_of {
  1520 => "A perfect peace"
  1444 => "A perfect peace"
  1443 => "Four good years"
  1140 => "Four good years"
  1139 => "Four troubled years"
  608  => "Four troubled years"
  607  => "A disaster"
  0    => "A disaster"
}
