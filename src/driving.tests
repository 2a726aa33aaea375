// Takes a Day through its steps as a crew would, for the tests of several modules.
import random
import ./brief { LapMs }
import ./day { Day }
import ./findings { Findings }
import ./runs { Lap, Laps }
import ./samples { full_supplies }
import ./supplies { Supplies }
import ./verdict { Verdict }

// Everything happens at this one moment, unless a test gives another.
pub const now = Moment.epoch()

// ## Time sheets

pub fn even_laps(time_ms: LapMs, count: Size = 5) -> Laps { List.filled(count, Lap { time_ms }) }

// The last of its five laps meets traffic, and isn't marked.
pub fn uneven_laps(time_ms: LapMs = 89_900, last_ms: LapMs = 91_900) -> Laps {
  even_laps(time_ms, 4) + [Lap { time_ms: last_ms }]
}

// Its first three laps are obstructed, as if by `spoil`. Taking back any of them makes it usable.
pub fn spoiled_laps(time_ms: LapMs) -> Laps {
  List.filled_by(5, i => Lap { time_ms, obstructed: i < 3 })
}

// A run has three to five laps, so one mark can spoil it. Some laps meet traffic, which isn't
// always marked at once.
pub fn random_laps(edit rng: random.Rng, is_trial: Bool) -> Laps {
  pace_ms = if is_trial { 89_500 + 100 * rng.below(7) } else { 90_000 }
  List.filled_by(rng.between(3, 5), _ => {
    traffic_ms = if rng.below(7) == 0 { 100 * rng.below(20) } else { 0 }
    Lap { time_ms: pace_ms + traffic_ms, obstructed: traffic_ms > 0 and rng.below(2) == 0 }
  })
}

// ## Steps

// Reports the current step as done. Only a run has the `laps`, and only a stop the `supplies`.
pub fn follow_step(
  edit day: Day,
  at: Moment = now,
  take laps: Laps = [],
  supplies: Supplies = full_supplies(),
) {
  match copy day.step {
    :change(_, _) => day.confirm_change(day.step_number, at)
    :refuel(_, _) => day.confirm_refuel(day.step_number, at)
    :run(_, _) => day.record_run(day.step_number, laps, at)
    :stop => day.record_stop(day.step_number, supplies, at)
    :finish(_) => {}
  }
}

// The time that the current step lists, if it's a change or a refuel.
pub fn listed_time(day: Day) -> Duration {
  match day.step {
    :change(wanted, _) => 1m * day.progress.brief.change_minutes(day.progress.car, wanted)
    :refuel(load, _) => 1m * load.minutes
    else => 0m
  }
}

// Confirms changes for as long as they're asked for.
pub fn make_changes(edit day: Day, at: Moment = now) {
  while day.step is :change(_, _) { follow_step(edit day, at) }
}

// Confirms any change and then any refuel, which is all that a run needs if its plan stands.
pub fn prepare(edit day: Day, at: Moment = now) {
  if day.step is :change(_, _) { follow_step(edit day, at) }
  if day.step is :refuel(_, _) { follow_step(edit day, at) }
}

// Prepares the car and does the proposed run. It fails if there isn't one by then.
pub fn drive(edit day: Day, take laps: Laps, at: Moment = now) {
  prepare(edit day, at)
  day.record_run(day.step_number, laps, at)
}

// Drives a run of five even laps at each of those times.
pub fn drive_evenly(edit day: Day, times_ms: [LapMs], at: Moment = now) {
  for time_ms in times_ms { drive(edit day, even_laps(time_ms), at) }
}

// ## Marks

pub fn spoil(edit day: Day, run: Int, at: Moment = now) {
  for lap in 1..=3 { day.mark_lap(run, lap, true, at) }
}

pub fn restore(edit day: Day, run: Int, at: Moment = now) {
  for lap in 1..=3 { day.mark_lap(run, lap, false, at) }
}

// ## What a day has found

pub fn findings_of(day: Day) -> Findings { day.progress.review() }

// Each line's setting, verdict and gain.
pub fn lines_of(day: Day) -> List<(Text, Verdict, Int)> {
  findings_of(day).lines.map(line => {
    name: Text = day.progress.brief.settings[line.adjustment.setting].name
    (name, line.worth.verdict, line.worth.gain_ms)
  })
}

// The numbers of the runs in each line's comparisons.
pub fn compared_runs(day: Day) -> List<List<(Int, Int, Int)>> {
  findings_of(day).lines.map(line => {
    line.comparisons.map(it => (it.before + 1, it.trial + 1, it.after + 1))
  })
}
