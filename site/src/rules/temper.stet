// An insect's record of its recent contacts, and the temperament that follows from it.
// Nothing outside this file can write a Temper, and all that it's ever told is whether its own
// insect is being touched. Time is counted in ticks, of which there are 30 in a second.

// A bump adds this much to the record, which then fades by one in each tick.
pub const bump_weight = 150
pub const max_level = 1500

// A touch that goes on counts as another bump after this many ticks.
pub const ticks_between_bumps = 10

pub type Level = Int where 0 <= it <= max_level
pub type CalmingLevel = Int where 150 <= it <= 300
pub type JoiningLevel = Int where 900 <= it <= 1300
type Numbness = Int where 0 <= it < ticks_between_bumps

pub type Temperament = solitary | gregarious

// Some insects are touchier than others, so each has its own two levels.
pub type Temper {
  pub readonly calms_at: CalmingLevel,
  pub readonly joins_at: JoiningLevel,
  pub readonly level: Level = 0,
  pub readonly temperament: Temperament = :solitary,
  pub readonly numb_ticks: Numbness = 0,
}
  claim @calms_at < @joins_at
  claim if @temperament == :solitary { @level < @joins_at } else { @level > @calms_at }

pub fn Temper.new(calms_at: CalmingLevel, joins_at: JoiningLevel) -> Temper {
  claim result.level == 0 and not result.is_gregarious()

  Temper { calms_at, joins_at }
}

pub fn Temper.is_gregarious(self) -> Bool { @temperament == :gregarious }

pub spec fn Temper.is_clean(self) -> Bool { @level == 0 and @temperament == :solitary }

// Whether the latest tick added a bump to the record.
pub fn Temper.was_just_bumped(self) -> Bool { @numb_ticks == ticks_between_bumps - 1 }

// The temper one tick later.
pub fn Temper.after(self, is_touched: Bool) -> Temper {
  claim result.calms_at == @calms_at and result.joins_at == @joins_at
  claim if is_touched and @numb_ticks == 0 {
    result.level == min(@level + bump_weight, max_level)
  } else {
    result.level == max(@level - 1, 0)
  }

  claim result.was_just_bumped() == (is_touched and @numb_ticks == 0)
  claim if @is_gregarious() {
    result.is_gregarious() == (result.level > @calms_at)
  } else {
    result.is_gregarious() == (result.level >= @joins_at)
  }

  // An insect that nobody touches never joins the swarm, and a bump never calms one.
  claim if not is_touched and not @is_gregarious() { not result.is_gregarious() }
  claim if result.was_just_bumped() and @is_gregarious() { result.is_gregarious() }

  is_bumped = is_touched and @numb_ticks == 0
  level = if is_bumped { min(@level + bump_weight, max_level) } else { max(@level - 1, 0) }
  numb_ticks = if is_bumped { ticks_between_bumps - 1 } else { max(@numb_ticks - 1, 0) }
  Temper { ..self, level, numb_ticks, temperament: @temperament_at(level) }
}

// Between its two levels, an insect stays as it was.
fn Temper.temperament_at(self, level: Level) -> Temperament {
  if level >= @joins_at { return :gregarious }
  if level <= @calms_at { return :solitary }
  @temperament
}
