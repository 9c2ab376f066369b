// What's said of a season, or of a field's four, by the share of the insects that stayed green.
pub table Verdict | on_a_season: Str    | on_four_years: Str {
  perfect         | "A perfect peace"   | "A perfect peace"
  good            | "A good season"     | "Four good years"
  troubled        | "A troubled season" | "Four troubled years"
  disaster        | "A disaster"        | "A disaster"
}

pub table for_percent(percent_green: Int) -> Verdict {
  95..=100 => :perfect
  75..=94  => :good
  40..=74  => :troubled
  else     => :disaster
}
