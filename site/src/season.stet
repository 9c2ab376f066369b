// A season runs from one rain to the next. Each of the first few has more mouths and less damp
// ground than the one before, and the same supply of food.
import fields { Fields }
import shading { mix, smoothstep }
import ./ticks
import ./verdict

pub const length_in_seconds = 120
const length_in_ticks = length_in_seconds * ticks.per_second

pub table Climate | title: Str         | insects: Int | first_drought: F32 | last_drought: F32 {
  kind            | "The kind year"    | 330          | 0.12               | 0.42
  lean            | "The lean year"    | 360          | 0.28               | 0.55
  crowded         | "The crowded year" | 410          | 0.3                | 0.58
  parched         | "The long drought" | 420          | 0.45               | 0.72
}

// Seasons are numbered from 1.
pub type Season { pub readonly number: Int = 1, pub readonly tick: Int = 0 }

pub fn Season.new() -> Season { Season {} }

pub fn Season.next(self) -> Season { Season { number: @number + 1 } }

pub fn Season.step(edit self) { @tick += 1 }

pub fn Season.is_over(self) -> Bool { @tick >= length_in_ticks }

// This runs from 0 to 1.
pub fn Season.progress(self) -> F32 { F32(@tick) / F32(length_in_ticks) }

pub fn Season.seconds_left(self) -> Int { (length_in_ticks - @tick).ceil_div(ticks.per_second) }

pub fn Season.climate(self) -> Climate { climate_of(@number) }

// After the worst year, the kind one comes around again.
fn climate_of(number: Int) -> Climate { Climate.all[(number - 1) % Climate.all.size] }

// How hard it's raining, from 0 to 1. The first season begins just after its rain.
pub fn Season.rain(self) -> F32 {
  if @number == 1 { return 0 }
  smoothstep(0, 0.8, @seconds()) * smoothstep(7, 4, @seconds())
}

// The rain takes a few seconds to undo the last season's drought.
pub fn Season.drought(self) -> F32 {
  drying = mix(@climate().first_drought, @climate().last_drought, @progress())
  if @number == 1 { return drying }
  mix(climate_of(@number - 1).last_drought, drying, smoothstep(0, 4, @seconds()))
}

fn Season.seconds(self) -> F32 { F32(@tick) * ticks.seconds }

// What became of a season's insects, and the barren share just after its rain.
pub data Report {
  number: Int,
  title: Text,
  green: Int,
  swarmed: Int,
  starved: Int,
  barren_percent: Int,
}

// The journal's table reads the fields by name.
pub Report is Fields

pub fn Report.percent_green(self) -> Int { @green * 100 / (@green + @swarmed + @starved) }

pub fn Report.headline(self) -> Text {
  words = verdict.for_percent(@percent_green()).on_a_season
  "{words}: {@green} stayed green, {@swarmed} flew off and {@starved} starved."
}
