import ./driving { drive_evenly, even_laps, findings_of, follow_step, make_changes, now, spoil }
import ./runs { Lap }
import ./samples { full_supplies, sample_day, usual_load }

fn Day.baseline(self) -> Setup { findings_of(self).best.setup }

// ## Reporting steps

test "a faster setup becomes the baseline after its third run" {
  var day = sample_day()
  drive_evenly(edit day, [90_000, 89_700])
  expect day.progress.car == [6, -3] and day.baseline() == [5, -3]
  drive_evenly(edit day, [90_000])
  expect day.baseline() == [6, -3] and day.step is :change([6, -3], _)
  expect day.progress.runs.map(run => run.out_lap) == [0, 7, 14]
}

test "only the current step can be reported, and only as what it is" {
  var day = sample_day()
  expect day.confirm_change(1, now) fails e and e.code == "wrong_step"
  expect day.record_run(each(0, 2), even_laps(90_000), now) fails e2 and e2.code == "stale_step"
  drive_evenly(edit day, [90_000])
  expect day.record_run(2, even_laps(90_000), now) fails e3 and e3.code == "wrong_step"
}

test "the laps that were really driven come off the fuel and tires" {
  var day = sample_day()
  day.record_run(1, [Lap { time_ms: 99_000, obstructed: true }], now)
  expect day.progress.supplies == Supplies { fuel_ml: 94_000, tire_laps: 57 }
  day.record_run(2, even_laps(90_000, 50), now)
  expect day.progress.supplies == Supplies { fuel_ml: 0, tire_laps: 5 } and day.step == :stop
}

test "a low reading withdraws a run that no longer fits" {
  var day = sample_day()
  day.record_stop(1, Supplies { fuel_ml: 9_000, tire_laps: 60 }, now, withdraw_run: true)
  expect day.step == :stop
  day.record_stop(2, full_supplies(), now)
  expect day.step is :run(7, _)
}

test "withdraw_run has no effect on a step that isn't a run" {
  var day = sample_day()
  match each("change", "stop", "finish") {
    "change" => drive_evenly(edit day, [90_000])
    "stop" => day.record_run(1, even_laps(90_000, 50), now)
    else => drive_evenly(edit day, [90_000], now + 8h)
  }

  var other = copy day
  day.record_stop(2, full_supplies(), now)
  other.record_stop(2, full_supplies(), now, withdraw_run: true)
  expect day == other
}

// ## Which steps stand

test "a change that's under way outlasts a stop, but the comparison starts again" {
  var day = sample_day()
  drive_evenly(edit day, [90_000, 89_000])
  day.record_stop(4, full_supplies(), now)
  expect day.step_number == 5 and day.step is :change([5, -3], _)
  drive_evenly(edit day, [90_000])
  expect day.baseline() == [5, -3] and day.step.aim()?.purpose == :trial
}

test "a run that's under way outlasts a late mark" {
  var day = sample_day()
  drive_evenly(edit day, [90_000])
  day.confirm_change(2, now)
  for lap in 1..=5 { day.mark_lap(1, lap, true, now) }
  day.record_run(3, even_laps(89_000), now)
  expect day.step.aim()?.purpose == :opening_baseline
}

test "late marks take an acceptance back, and reopen a finished day" {
  one_step = setup.Setting { ..samples.wing(), max: 6 }
  var day = sample_day(Brief { ..samples.sample_brief(), settings: [one_step] })
  drive_evenly(edit day, [90_000, 89_000, 90_000])
  day.confirm_change(6, now)
  expect day.step == :finish(:all_tested) and day.baseline() == [6]

  for lap in 1..=2 { day.mark_lap(2, lap, true, now) }
  expect day.step == :finish(:all_tested) and day.step_number == 7
  day.mark_lap(2, 3, true, now)
  expect day.baseline() == [5] and day.step.aim()?.purpose == :trial

  day.mark_lap(2, 3, false, now)
  expect day.baseline() == [6]
}

// With run 3 spoiled, there are tires for another closing baseline run.
test "after a mark, new minutes or a new closing time don't turn a stop into a refuel" {
  var day = Day(samples.refuel_brief(), Supplies { fuel_ml: 20_000, tire_laps: 30 }, now)
  drive_evenly(edit day, [90_000, 90_100, 90_000])
  step_number = day.step_number
  spoil(edit day, 3)
  day.set_load(Refuel { ..usual_load, minutes: 2 }, now)
  day.set_closing_time(now + 9h, now)
  expect day.step == :stop and day.step_number == step_number
}

// With the wing's trial spoiled, there are tires for another and its closing baseline run.
test "after a mark, a later closing time leaves a stop standing, and an earlier one ends the day" {
  var day = Day(samples.sample_brief(), Supplies { fuel_ml: 200_000, tire_laps: 35 }, now)
  drive_evenly(edit day, [90_000, 89_000, 90_000])
  day.confirm_change(6, now)
  spoil(edit day, 2)
  day.set_closing_time(now + 9h, now)
  expect day.step == :stop and day.step_number == 7

  day.set_closing_time(now, now)
  expect day.step == :change([5, -3], none)
  day.confirm_change(8, now)
  expect day.step == :finish(:out_of_time)
}

// ## Days that refuel

fn refuel_day_closing_in(length: Duration, fuel_ml: supplies.Milliliters) -> Day {
  brief = Brief { ..samples.refuel_brief(), closes_at: now + length }
  Day(brief, Supplies { fuel_ml, tire_laps: 100 }, now)
}

// Fifteen laps take 22.5 minutes, changing the wing and back takes 8, and each refuel takes 3.
test "a comparison starts only if there's time for each refuel that's still to be made" {
  expect refuel_day_closing_in(each(36m, 36m + 29s), 20_000).step == :finish(:out_of_time)
  expect refuel_day_closing_in(each(36m + 30s, 38m), 20_000).step is :run(5, _)
  expect refuel_day_closing_in(each(38m, 39m + 29s), 19_999).step == :finish(:out_of_time)

  var day = refuel_day_closing_in(each(39m + 30s, 41m), 19_999)
  expect day.step is :refuel(_, _)
  day.confirm_refuel(1, now + 1ms)
  expect day.step is :run(5, _)
}

test "a load that was put in for one run is used by the next, if the plan changes" {
  var day = sample_day(samples.refuel_brief())
  drive_evenly(edit day, [90_000])
  day.confirm_change(3, now)
  spoil(edit day, 1)
  day.confirm_refuel(4, now)
  day.confirm_change(5, now)
  expect day.step is :run(7, _) and day.step.aim()?.purpose == :opening_baseline
}

// ## Changing the load

const light_load = Refuel { to_ml: 12_000, minutes: 2 }

// The car starts with the usual load, so step 1 is a run.
fn loaded_day() -> Day { refuel_day_closing_in(8h, 20_000) }

test "a new load starts the comparison again, once the change that's under way is made" {
  runs_before = each(1, 2)
  var day = loaded_day()
  for _ in 0..runs_before { drive_evenly(edit day, [90_000]) }
  before = copy day
  day.set_load(light_load, now)
  expect day.step == before.step and day.step_number == before.step_number

  make_changes(edit day)
  expect day.step is :refuel(_, planner.Aim { purpose: :opening_baseline, .. })
  drive_evenly(edit day, [89_760, 89_790, 89_760])
  [line] = findings_of(day).lines else panic("there's one line")
  expect line.comparisons.map(it => it.before) == [runs_before] and line.worth.gain_ms == -30
}

test "a closing baseline run on the old load doesn't open a comparison on the new one" {
  var day = loaded_day()
  drive_evenly(edit day, [90_000, 91_000, 90_000])
  expect day.step.aim()?.purpose == :trial
  day.set_load(light_load, now)
  day.confirm_change(day.step_number, now)
  expect day.step is :change([5, -3], _) and day.step.aim()?.purpose == :opening_baseline
}

test "new minutes for the same load break no comparison, and can be set on any step" {
  var day = loaded_day()
  for minutes in 4..=10 {
    before = copy day
    day.set_load(Refuel { ..usual_load, minutes }, now)
    expect day.step == before.step and day.step_number == before.step_number
    expect day.step is not :stop | :finish(_)
    time_ms = if day.progress.car == [6, -3] { 89_700 } else { 90_000 }
    follow_step(edit day, laps: even_laps(time_ms))
  }

  expect day.baseline() == [6, -3]
}

test "another load is refused while a run is proposed" {
  var day = loaded_day()
  expect day.set_load(Refuel { to_ml: each(19_999, 20_001), minutes: 2 }, now) fails e
    and e.code == "run_pending"
  expect day == loaded_day()
}

test "a refuel that's under way keeps its figures, and is followed by one to the new load" {
  var day = refuel_day_closing_in(8h, 12_000)
  for load in [Refuel { to_ml: 30_000, minutes: 5 }, light_load] {
    day.set_load(load, now)
    expect day.step_number == 1 and day.step is :refuel(asked, _) and asked == usual_load
  }

  day.confirm_refuel(1, now)
  expect day.progress.supplies.fuel_ml == 20_000
  expect day.step is :refuel(asked, _) and asked == light_load
  day.confirm_refuel(2, now)
  expect day.progress.supplies.fuel_ml == 12_000 and day.step is :run(6, _)
}

test "a stop withdraws a refuel to the old load" {
  var day = refuel_day_closing_in(8h, 6_000)
  day.set_load(light_load, now)
  day.record_stop(1, day.progress.supplies, now)
  expect day.step is :refuel(asked, _) and asked == light_load
}

test "the figures that a day already has change nothing, even if its plan is out of date" {
  var day = Day(samples.refuel_brief(), Supplies { fuel_ml: 20_000, tire_laps: 14 }, now)
  before = copy day
  day.set_load(usual_load, now + 8h)
  expect day == before and day.step == :stop
  day.set_load(light_load, now + 8h)
  expect day.step == :finish(:out_of_time) and day.step_number == 2
}

// ## A day that runs out of runs

fn day_of_spoiled_runs(count: Size) -> Day {
  light = Brief { ..samples.sample_brief(), fuel_per_lap_ml: 1 }
  var day = Day(light, Supplies { fuel_ml: 9_000, tire_laps: 9_000 }, now)
  for step_number in 1..=count { day.record_run(step_number, [], now) }
  day
}

// No such run is planned, but a day that an earlier build saved may have one as its step.
test "a day has at most 500 runs" {
  var full = day_of_spoiled_runs(497)
  drive_evenly(edit full, [90_000, 91_000, 90_000])
  var day = Day { progress: full.progress, step_number: 1, step: sample_day().step }
  expect day.record_run(1, [], now) fails e and e.code == "too_many_runs"
  day.record_stop(1, full_supplies(), now, withdraw_run: true)
  expect day.step == :finish(:out_of_runs)
}

test "a day that's nearly full takes each run that it proposes, and ends on its best setup" {
  runs_left = each(3..=7)
  var day = day_of_spoiled_runs(500 - runs_left)
  for _ in 0..20 {
    expect day.step is not :refuel(_, _) | :stop
    is_trial = day.step.aim()?.purpose == :trial
    follow_step(edit day, laps: even_laps(if is_trial { 89_000 } else { 90_000 }))
  }

  expect day.step == :finish(:out_of_runs) and day.progress.car == day.baseline()
  expect day.baseline() == if runs_left < 6 { [6, -3] } else { [7, -3] }
}

test "the last two runs can test a change on the baseline run before them, but not after a stop" {
  var day = day_of_spoiled_runs(495)
  supplies = Supplies { fuel_ml: 9_000, tire_laps: each(30, 31) }
  day.record_stop(day.step_number, supplies, now, withdraw_run: true)
  drive_evenly(edit day, [90_000, 91_000, 90_000])
  if day.progress.supplies.tire_laps == 10 {
    expect day.step is :change([4, -3], _)
  } else {
    expect day.step == :finish(:out_of_runs)
  }
}
