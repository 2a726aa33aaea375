import ./samples { RunLog, full_supplies, more_wing, sample_brief, start }
import ./setup { Adjustment }

const tried: Setup = [6, -3]

fn aim(purpose: Purpose) -> Aim {
  Aim { purpose, trial: Trial { decision: :new_setting, adjustment: more_wing } }
}

fn plan(
  log: RunLog,
  car: Setup,
  supplies: Supplies = full_supplies(),
  left: Duration = 8h,
) -> Step {
  brief = sample_brief()
  next_step(Situation {
    brief,
    runs: log.runs,
    stint: log.stint,
    car,
    supplies,
    ms_left: left.ms(),
  })
}

test "a comparison is a baseline run, a trial and another baseline run" {
  var log = RunLog {}
  expect plan(log, start) == :run(7, aim(:opening_baseline))
  log.baseline(start, 90_000)
  expect plan(log, start) == :change(tried, aim(:trial))
  expect plan(log, tried) == :run(7, aim(:trial))
  log.trial(start, more_wing, 89_000)
  expect plan(log, tried) == :change(start, aim(:closing_baseline))
  expect plan(log, start) == :run(7, aim(:closing_baseline))
}

test "an accepted change gets a baseline run of its own, and a rejected one needs none" {
  var gain = RunLog {}, loss = RunLog {}
  gain.compare(start, more_wing, 200)
  expect plan(gain, tried) is :run(7, Aim { purpose: :opening_baseline, .. })
  loss.compare(start, more_wing, -200)
  expect plan(loss, [4, -3]) is :run(7, Aim { purpose: :trial, .. })
}

test "a spoiled run is done again" {
  var log = RunLog {}
  log.compare(start, more_wing, 200)
  log.spoil(2)
  expect plan(log, start) == :run(7, aim(:closing_baseline))
  log.spoil(1)
  expect plan(log, tried) == :run(7, aim(:trial))
}

test "a stop in the middle of a comparison starts it again" {
  var log = RunLog {}
  log.baseline(start, 90_000)
  log.trial(start, more_wing, 89_000)
  log.stint += 1
  expect plan(log, tried) == :change(start, aim(:opening_baseline))
}

fn first_step(fuel_ml: supplies.Milliliters, tire_laps: supplies.TireLaps) -> Step {
  plan(RunLog {}, start, Supplies { fuel_ml, tire_laps })
}

test "runs shrink to the whole laps that are left, and then there's a stop" {
  expect first_step(42_000, 21) is :run(7, _)
  expect first_step(41_999, 21) is :run(6, _)
  expect first_step(42_000, 20) is :run(6, _)
  expect first_step(30_000, 15) is :run(5, _)
  expect first_step(29_999, 15) == :stop
  expect first_step(30_000, 14) == :stop
}

// Fifteen laps take 22.5 minutes, and changing the wing and back takes 8.
test "a comparison starts only if there's time for its changes too" {
  expect plan(RunLog {}, start, left: 30m + 30s) is :run(5, _)
  expect plan(RunLog {}, start, left: each(30m + 29s, 0s, -1h)) == :finish(:out_of_time)
}

test "a quick setting is tried when there's no time to go on with a slow one" {
  var log = RunLog {}
  log.compare(start, Adjustment { setting: 1, from: -3, to: -2.75 }, -200)
  expect plan(log, start, left: 45m) is :change([5, -3.25], _)
  expect plan(log, start, left: 44m) == :change(tried, aim(:trial))
}

test "the day ends with the car on its best setup" {
  var log = RunLog {}
  log.compare(start, more_wing, 200)
  expect plan(log, start, left: 0s) == :change(tried, none)
  expect plan(log, tried, left: 0s) == :finish(:out_of_time)

  log.compare(tried, Adjustment { setting: 0, from: 6, to: 7 }, 0)
  log.compare(tried, Adjustment { setting: 1, from: -3, to: -2.75 }, 0)
  expect plan(log, tried) == :finish(:all_tested)
}
