// What a field's first four seasons come to.
import ./season { Report }
import ./verdict

pub const seasons = 4

// That's every insect of the four years.
pub const highest = 1520

pub type Score = Int where 0 <= it <= highest

// A field's result, with the barren share just after its fourth rain.
pub data Outcome { score: Score, barren_percent: Int }

pub fn so_far(reports: [Report]) -> Int {
  claim result
    == green_in(0, reports) + green_in(1, reports) + green_in(2, reports) + green_in(3, reports)

  reports[..min(reports.size, seasons)].sum(report => report.green)
}

spec fn green_in(index: Size, reports: [Report]) -> Int {
  if index < reports.size { reports[index].green } else { 0 }
}

pub fn describe(score: Int) -> Text { "{score.with_commas()} of {highest.with_commas()}" }

pub fn Outcome.verdict(self) -> Str { verdict.for_percent(@score * 100 / highest).on_four_years }
