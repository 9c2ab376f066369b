test "each of the four years has more mouths and less damp than the one before" {
  for number in 1..4 {
    (year, next) = (climate_of(number), climate_of(number + 1))
    expect next.insects > year.insects
    expect next.first_drought > year.first_drought and next.last_drought > year.last_drought
  }
}

test "once the rain has soaked in, the ground dries all season" {
  number = each(1..=5)
  for tick in 4 * 30..120 * 30 {
    expect Season { number, tick: tick + 1 }.drought() > Season { number, tick }.drought()
  }
}
