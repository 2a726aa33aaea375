// Each file in old_days/ is a row that the store wrote while a Day had its first version. It was
// made by the steps that its test takes again, so the two have to be the same day.
import bytes
import ./brief { Brief, Refuel }
import ./day { Day }
import ./driving {
  compared_runs, drive, drive_evenly, lines_of, listed_time, now, prepare, restore, spoil,
  spoiled_laps, uneven_laps,
}
import ./samples { usual_load, wing_and_bar_day, wing_brief }
import ./supplies { Supplies }

const marked_row: [u8] = embed "old_days/marked.row"
const refueling_row: [u8] = embed "old_days/refueling.row"
const refueled_row: [u8] = embed "old_days/refueled.row"

fn opened(row: [u8]) -> Day {
  bytes.read_row<Day>(row) else panic("an old day can be read")
}

fn marked_day() -> Day {
  var day = wing_and_bar_day()
  drive_evenly(edit day, [90_000])
  drive(edit day, uneven_laps())
  drive_evenly(edit day, [90_000, 90_200, 90_000])
  drive(edit day, spoiled_laps(89_700))
  drive_evenly(edit day, [89_700, 90_000])
  restore(edit day, 6)
  spoil(edit day, 4)
  day
}

test "a day that was saved with late marks opens as it was, and keeps its lines apart" {
  var day = opened(marked_row)
  expect day == marked_day()
  expect day.step_number == 15 and day.step == :change([6, 2], none)
  expect compared_runs(day) == [[(1, 2, 3)], [(5, 7, 8)]]

  spoil(edit day, 7)
  expect lines_of(day) == [("wing", :undecided, -300), ("wing", :accepted, 300)]
  expect compared_runs(day) == [[(1, 2, 3)], [(5, 6, 8)]]
}

fn day_after_first_run() -> Day {
  supplies = Supplies { fuel_ml: 20_000, tire_laps: 100 }
  var day = Day(Brief { ..wing_brief(), refuel: usual_load }, supplies, now)
  drive_evenly(edit day, [90_000])
  day
}

fn refueling_day() -> Day {
  var day = day_after_first_run()
  day.confirm_change(2, now)
  day.set_load(Refuel { ..usual_load, minutes: 5 }, now)
  day
}

test "a day that was saved on a refuel keeps that step's minutes, and has its new ones after it" {
  var day = opened(refueling_row)
  expect day == refueling_day()
  expect day.step_number == 3 and listed_time(day) == 3m

  drive_evenly(edit day, [89_700])
  day.confirm_change(5, now)
  expect day.step_number == 6 and day.step is :refuel(_, _) and listed_time(day) == 5m
}

fn refueled_day() -> Day {
  var day = day_after_first_run()
  day.set_load(Refuel { ..usual_load, minutes: 45 }, now)
  prepare(edit day)
  day.set_load(Refuel { ..usual_load, minutes: 10 }, now)
  drive(edit day, spoiled_laps(89_700), now + 75m)
  prepare(edit day, now + 85m)
  day.set_load(Refuel { ..usual_load, minutes: 0 }, now + 85m)
  day
}

// Since the usable run, there's a change of 4 minutes, refuels of 45 and 10, and two runs of 10.5.
test "a day that was saved after its refuels takes each off a pause at its own minutes" {
  is_late = each(false, true)
  var day = opened(refueled_row)
  expect day == refueled_day()

  drive_evenly(edit day, [89_700], now + 110m + if is_late { 1s } else { 0s })
  expect day.progress.runs.last()?.stint == if is_late { 1 } else { 0 }
}
