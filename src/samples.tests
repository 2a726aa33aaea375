// Values that several modules' tests start from.
import ./brief { Brief, LapMs, Refuel }
import ./day { Day }
import ./findings { Findings }
import ./runs { Lap, Run, Trial }
import ./setup { Adjustment, Setting, Setup }
import ./supplies { Supplies }

pub fn wing() -> Setting {
  Setting { name: "wing", value: 5, min: 0, max: 9, step: 1, change_minutes: 4 }
}

pub fn camber() -> Setting {
  Setting { name: "camber", value: -3, min: -4, max: -2, step: 0.25, change_minutes: 15 }
}

pub fn bar() -> Setting {
  Setting { name: "bar", value: 2, min: 2, max: 3, step: 1, change_minutes: 10 }
}

// The track closes eight hours after the epoch.
pub fn sample_brief() -> Brief {
  Brief {
    name: "Spa",
    closes_at: Moment.epoch() + 8h,
    lap_ms: 90_000,
    fuel_per_lap_ml: 2_000,
    settings: [wing(), camber()],
  }
}

pub const usual_load = Refuel { to_ml: 20_000, minutes: 3 }

// The load lasts ten laps.
pub fn refuel_brief(minutes: setup.Minutes = 3) -> Brief {
  Brief { ..sample_brief(), refuel: Refuel { ..usual_load, minutes } }
}

pub fn full_supplies() -> Supplies { Supplies { fuel_ml: 100_000, tire_laps: 60 } }

pub const plenty = Supplies { fuel_ml: 200_000, tire_laps: 100 }

pub fn sample_day(brief: Brief = sample_brief()) -> Day {
  Day(brief, full_supplies(), Moment.epoch())
}

// The wing can go up one step, and there's nothing else to try.
pub fn wing_brief() -> Brief {
  Brief { ..sample_brief(), settings: [Setting { ..wing(), min: 5, max: 6 }] }
}

pub fn wing_day() -> Day { Day(wing_brief(), plenty, Moment.epoch()) }

// The wing and the bar can each go up one step.
pub fn wing_and_bar_day() -> Day {
  Day(Brief { ..wing_brief(), settings: wing_brief().settings + [bar()] }, plenty, Moment.epoch())
}

// The sample day's starting setup, and a step from it for each setting.
pub const start: Setup = [5, -3]
pub const more_wing = Adjustment { setting: 0, from: 5, to: 6 }
pub const less_camber = Adjustment { setting: 1, from: -3, to: -2.75 }

// Runs of five equal laps, for tests of what the service makes of them.
pub data RunLog { runs: List<Run> = [], stint: Size = 0 }

pub fn RunLog.baseline(edit self, take setup: Setup, time_ms: LapMs) { @add(setup, none, time_ms) }

pub fn RunLog.trial(edit self, baseline: Setup, adjustment: Adjustment, time_ms: LapMs) {
  trial = Trial { decision: :new_setting, adjustment }
  @add(setup.adjusted(baseline, adjustment), trial, time_ms)
}

// A trial between two baseline runs.
pub fn RunLog.compare(edit self, baseline: Setup, adjustment: Adjustment, gain_ms: Int) {
  @baseline(baseline, 90_000)
  @trial(baseline, adjustment, 90_000 - gain_ms)
  @baseline(baseline, 90_000)
}

pub fn RunLog.findings(self) -> Findings { findings.review(sample_brief(), @runs) }

// Marks every lap of a run as obstructed, as if it had been submitted that way.
pub fn RunLog.spoil(edit self, run: Size) {
  @runs[run].spoiling = :in_time
  for i in 0..@runs[run].laps.size { @runs[run].laps[i].obstructed = true }
}

fn RunLog.add(edit self, take setup: Setup, trial: Trial?, time_ms: LapMs) {
  laps = List.filled(5, Lap { time_ms })
  out_lap = 7 * @runs.size
  @runs.push(Run {
    setup,
    trial,
    stint: @stint,
    out_lap,
    laps,
    ended_at: Moment.epoch(),
    spoiling: :unspoiled,
  })
}
