// The settings that can be adjusted on the car.
import json { Json }

pub type Name = Text where not it.is_blank() and it.char_count() <= 80, "needs 1 to 80 characters"

pub type Thousandths = Decimal(3)

// A setting's value, in whatever unit the team uses for it, such as clicks, degrees or bar.
pub type Value = Thousandths where -1_000_000 <= it <= 1_000_000
pub type StepSize = Thousandths where 0 < it <= 1_000_000
pub type Minutes = Int where 0 <= it <= 1_440

pub type Direction = up | down

pub fn Direction.opposite(self) -> Direction {
  if self is :up { :down } else { :up }
}

// `value` is where the setting starts the day. Each trial moves it by one `step`.
pub data Setting is Json {
  name: Name,
  value: Value,
  min: Value,
  max: Value,
  step: StepSize,
  change_minutes: Minutes,
  try_first: Direction = :up,
} where min <= value <= max, "needs a value from its min to its max"

// Returns the value that's one step away, or none if that's outside the setting's range.
pub fn Setting.stepped(self, from: Value, direction: Direction) -> Value? {
  to: Thousandths = if direction is :up { from + @step } else { from - @step }
  if @min <= to <= @max { to } else { none }
}

pub type Settings = List<Setting>
  where 1 <= it.size <= 100 and has_distinct_names(it),
    "needs 1 to 100 settings with distinct names"

fn has_distinct_names(settings: [Setting]) -> Bool {
  settings.all(setting => settings.count(other => other.name == setting.name) == 1)
}

// A value for each setting, in the order of the engineer's list.
pub type Setup = List<Value>

// A move of one setting, which is given by its position in that list.
pub data Adjustment { setting: Size, from: Value, to: Value }

pub fn Adjustment.direction(self) -> Direction {
  if @to > @from { :up } else { :down }
}

pub fn Adjustment.undone(self) -> Adjustment { Adjustment { ..self, from: @to, to: @from } }

// Whether it really moves a setting, and to the value that `setup` has.
pub fn Adjustment.ends_at(self, setup: Setup) -> Bool {
  @from != @to and setup.get(@setting) == @to
}

// Whether two setups differ by this adjustment, and in nothing else.
pub spec fn Adjustment.is_all_between(self, from: Setup, to: Setup) -> Bool {
  from.size == to.size
    and from.get(@setting) == @from
    and to.get(@setting) == @to
    and every i, value in from { (value != to[i]) == (i == @setting) }
}

pub fn adjusted(setup: Setup, adjustment: Adjustment) -> Setup {
  require adjustment.setting < setup.size
  claim result.size == setup.size
  claim every i, value in result {
    value == if i == adjustment.setting { adjustment.to } else { setup[i] }
  }

  var changed = copy setup
  changed[adjustment.setting] = adjustment.to
  changed
}

// What the mechanics have to do to get from one setup to another.
pub fn adjustments(from: Setup, to: Setup) -> List<Adjustment> {
  require from.size == to.size
  claim every it in result { it.ends_at(to) and from[it.setting] == it.from }
  claim every i, value in from {
    value == to[i] or any it in result { it.setting == i }
  }

  var needed = List<Adjustment>()
  for setting, value in from {
    if value != to[setting] {
      needed.push(Adjustment { setting, from: value, to: to[setting] })
    }
  }

  needed
}
