// What the engineer says about a test day. The closing time and the load can be changed later.
import json { Json }
import ./runs { shortest_run }
import ./setup { Minutes, Name, Settings, Setup }
import ./supplies { FuelPerLap, Milliliters, Supplies }

pub type LapMs = Int where 1_000 <= it <= 3_600_000
pub type TimedLaps = Int where 3 <= it <= 30
pub type MinGainMs = Int where 1 <= it <= 60_000

// The car is filled or drained to the load `to_ml` before every run, which takes `minutes`.
pub data Refuel is Json { to_ml: Milliliters, minutes: Minutes }

pub fn Refuel.covers_shortest_run(self, fuel_per_lap_ml: FuelPerLap) -> Bool {
  @to_ml >= shortest_run * fuel_per_lap_ml
}

pub data Brief {
  name: Name,
  closes_at: Moment,  // when the track closes
  lap_ms: LapMs,      // a typical lap, which is only used to fit runs into the time left
  fuel_per_lap_ml: FuelPerLap,
  timed_laps: TimedLaps = 5,    // in each run, if there's room for that many
  min_gain_ms: MinGainMs = 50,  // the smallest gain per lap that's worth keeping
  settings: Settings,
  refuel: Refuel? = none,
}
  where if refuel is some(load) { load.covers_shortest_run(fuel_per_lap_ml) } else { true },
    "needs a refuel whose to_ml covers five laps"

pub Brief is Json { null_is_none = false }

pub fn Brief.starting_setup(self) -> Setup {
  claim @allows(result) and every i, setting in @settings { result[i] == setting.value }

  @settings.map(setting => setting.value)
}

// Whether it has a value for each setting, in the range that the engineer gave.
pub fn Brief.allows(self, values: Setup) -> Bool {
  values.size == @settings.size
    and every i, value in values { @settings[i].min <= value <= @settings[i].max }
}

pub fn Brief.change_minutes(self, from: Setup, to: Setup) -> Int {
  claim result == range_list(0, from.size)
    .sum(i => if from.get(i) == to.get(i) { 0 } else { @settings.get(i)?.change_minutes else 0 })

  setup.adjustments(from, to).sum(adjustment => @settings[adjustment.setting].change_minutes)
}

// Whether the day refuels, and the car has more or less fuel than its load.
pub fn Brief.needs_refuel(self, supplies: Supplies) -> Bool {
  @refuel is some(load) and supplies.fuel_ml != load.to_ml
}

pub fn Brief.refuel_minutes(self) -> Minutes { @refuel?.minutes else 0 }

// All that it takes to judge runs. It leaves out what can be changed during the day, so a new load
// or closing time can't alter a finding.
pub data Criteria {
  min_gain_ms: MinGainMs,
  at_like_fuel: Bool,
  lap_ms: LapMs,
  change_minutes: List<Minutes>,  // of each setting
}

pub fn Brief.criteria(self) -> Criteria {
  claim result.min_gain_ms == @min_gain_ms and result.at_like_fuel == (@refuel is not none)
  claim result.lap_ms == @lap_ms
  claim result.change_minutes == @settings.map(setting => setting.change_minutes)

  Criteria {
    min_gain_ms: @min_gain_ms,
    at_like_fuel: @refuel is not none,
    lap_ms: @lap_ms,
    change_minutes: @settings.map(setting => setting.change_minutes),
  }
}
