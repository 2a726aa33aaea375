// How a long pause breaks off a comparison, and what time doesn't count toward one.
import random
import ./brief { Brief, Refuel }
import ./day { Day }
import ./driving {
  compared_runs, drive, drive_evenly, even_laps, findings_of, follow_step, lines_of, listed_time,
  make_changes, now, prepare, random_laps, restore, spoil, spoiled_laps,
}
import ./runs { Lap }
import ./samples { plenty, refuel_brief, sample_brief, sample_day, usual_load, wing_and_bar_day }
import ./setup { Setting }

fn Day.stints(self) -> List<Int> { @progress.runs.map(run => Int(run.stint)) }

// ## As the runs come in

// The change back takes 4 minutes, and the run 10.5.
test "a comparison doesn't span a pause of over 30 minutes" {
  is_late = each(false, true)
  var day = sample_day()
  drive_evenly(edit day, [90_000, 89_000])
  day.confirm_change(4, now)
  drive_evenly(edit day, [90_000], now + 44m + if is_late { 31s } else { 30s })
  expect findings_of(day).best.setup == if is_late { [5, -3] } else { [6, -3] }
}

test "no trial is run against a baseline from before lunch" {
  var day = sample_day()
  drive_evenly(edit day, [90_000])
  day.confirm_change(2, now + 1h)
  expect day.step is :change([5, -3], _) and day.step.aim()?.purpose == :opening_baseline
}

test "a pause counts even if the run before it is spoiled at the time" {
  var day = sample_day()
  drive_evenly(edit day, [90_000])
  day.confirm_change(2, now)
  spoil(edit day, 1)
  drive_evenly(edit day, [89_000], now + 1h)
  day.mark_lap(1, 1, false, now + 1h)
  drive_evenly(edit day, [90_000], now + 1h)
  expect findings_of(day).best.setup == [5, -3]
  expect day.progress.runs.map(run => run.stint) == [0, 1, 1]
}

// Each run takes 10.5 minutes, so the car stands idle for 20 before each of the last two.
test "short pauses add up until there's a usable run" {
  is_spoiled = each(false, true)
  var day = sample_day()
  drive_evenly(edit day, [90_000])
  day.confirm_change(2, now)
  laps = List.filled(5, Lap { time_ms: 89_000, obstructed: is_spoiled })
  day.record_run(3, laps, now + 34m + 30s)
  drive_evenly(edit day, [90_000], now + 65m)
  expect day.progress.runs.map(run => run.stint) == [0, 0, if is_spoiled { 1 } else { 0 }]
}

// ## Refuels

// The change takes 4 minutes, the refuel 45 and the run 10.5.
test "a refuel's minutes don't count toward a pause, before its run or during it" {
  (refuel_delay, run_delay) = each((0s, 0s), (1s, 0s), (0s, 1s))
  var day = sample_day(refuel_brief(minutes: 45))
  drive_evenly(edit day, [90_000])
  day.confirm_change(3, now + 4m)
  day.confirm_refuel(4, now + 79m + refuel_delay)
  expect day.step.aim()?.purpose == if refuel_delay == 0s { :trial } else { :opening_baseline }
  drive_evenly(edit day, [89_000], now + 89m + 30s + run_delay)
  expect day.stints() == [0, if refuel_delay + run_delay == 0s { 0 } else { 1 }]
}

test "a refuel that's still to be made doesn't excuse a pause" {
  var day = sample_day(refuel_brief(minutes: 45))
  drive_evenly(edit day, [90_000])
  day.confirm_change(3, now + 34m + 1s)
  expect day.step is :change([5, -3], _) and day.step.aim()?.purpose == :opening_baseline
}

// Since the usable run, there's a change of 4 minutes, two refuels of 45 and two runs of 10.5.
test "each refuel since the last usable run is taken off the pause" {
  is_late = each(false, true)
  var day = sample_day(refuel_brief(minutes: 45))
  drive_evenly(edit day, [90_000])
  day.confirm_change(3, now)
  day.confirm_refuel(4, now)
  day.record_run(5, List.filled(5, Lap { time_ms: 99_000, obstructed: true }), now + 75m)
  day.confirm_refuel(6, now + 120m)
  drive_evenly(edit day, [89_000], now + 145m + if is_late { 1s } else { 0s })
  expect day.stints() == [0, 0, if is_late { 1 } else { 0 }]
}

// The change takes 4 minutes and the run 10.5. Steps 3 to 5 are the change, the refuel and the run.
test "a refuel is taken off a pause at the minutes that its step listed" {
  (old_minutes, new_minutes) = each((45, 2), (2, 45))
  (changed_on, is_late) = (each(3, 4, 5), each(false, true))
  var day = sample_day(refuel_brief(old_minutes))
  drive_evenly(edit day, [90_000])
  load = Refuel { ..usual_load, minutes: new_minutes }
  listed = if changed_on == 3 { new_minutes } else { old_minutes }
  if changed_on == 3 { day.set_load(load, now) }
  day.confirm_change(3, now + 4m)
  if changed_on == 4 { day.set_load(load, now + 4m) }
  expect day.step is :refuel(asked, _) and asked.minutes == listed
  day.confirm_refuel(4, now + 4m + 1m * listed)
  if changed_on == 5 { day.set_load(load, now + 4m + 1m * listed) }
  drive_evenly(edit day, [89_000], now + 44m + 1m * listed + if is_late { 31s } else { 30s })
  expect day.stints() == [0, if is_late { 1 } else { 0 }]
}

// Since the usable run, there's a change of 4 minutes, refuels of 45 and 10, and two runs of 10.5.
test "each refuel since the last usable run keeps its own minutes" {
  is_late = each(false, true)
  var day = sample_day(refuel_brief(minutes: 45))
  drive_evenly(edit day, [90_000])
  day.confirm_change(3, now)
  day.confirm_refuel(4, now)
  day.set_load(Refuel { ..usual_load, minutes: 10 }, now)
  day.record_run(5, List.filled(5, Lap { time_ms: 99_000, obstructed: true }), now + 75m)
  day.confirm_refuel(6, now + 85m)
  day.set_load(Refuel { ..usual_load, minutes: each(0, 1_440) }, now + 85m)
  drive_evenly(edit day, [89_000], now + 110m + if is_late { 1s } else { 0s })
  expect day.stints() == [0, 0, if is_late { 1 } else { 0 }]
}

// ## After late marks

// Laps are listed at a second, and changes and any refuels at no time at all.
fn quick_day(refuels: Bool) -> Day {
  brief = wing_and_bar_day().progress.brief
  settings = brief.settings.map(setting => Setting { ..setting, change_minutes: 0 })
  refuel = if refuels { refuel_brief(minutes: 0).refuel } else { none }
  Day(Brief { ..brief, lap_ms: 1_000, settings, refuel }, plenty, now)
}

test "spoiling the runs between two pauses doesn't let a comparison span both" {
  var day = quick_day(refuels: each(false, true))
  for (time_ms, minutes) in [(90_000, 0), (89_900, 16), (89_700, 16), (89_430, 32), (89_400, 32)] {
    drive(edit day, even_laps(time_ms), now + 1m * minutes)
  }

  found = findings_of(day)
  expect lines_of(day) == [("wing", :rejected, -50), ("bar", :undecided, 120)]
  expect compared_runs(day) == [[(1, 2, 3)], [(3, 4, 5)]]
  for run in [2, 3] { spoil(edit day, run, now + 32m) }
  expect lines_of(day).is_empty()
  for run in [2, 3] { restore(edit day, run, now + 32m) }
  expect findings_of(day) == found
}

test "a restored baseline run stands in only if it's within 30 idle minutes of the trial" {
  pauses_again = each(true, false)
  var day = quick_day(refuels: each(false, true))
  drive(edit day, spoiled_laps(90_000))
  drive(edit day, even_laps(90_000), now + 16m)
  at = now + if pauses_again { 32m } else { 16m }
  drive_evenly(edit day, [89_700, 90_000], at)
  found = findings_of(day)
  expect lines_of(day) == [("wing", :accepted, 300)] and compared_runs(day) == [[(2, 3, 4)]]

  restore(edit day, 1, at)
  spoil(edit day, 2, at)
  if pauses_again {
    expect lines_of(day).is_empty()
  } else {
    expect lines_of(day) == [("wing", :accepted, 300)] and compared_runs(day) == [[(1, 3, 4)]]
  }

  restore(edit day, 2, at)
  expect findings_of(day) == found
}

test "a closing baseline run stands in only if it's within 30 idle minutes of the trial" {
  second_pause = each(14m, 16m)
  var day = quick_day(refuels: each(false, true))
  drive_evenly(edit day, [90_000, 89_700])
  drive(edit day, spoiled_laps(90_000), now + 16m)
  prepare(edit day, now + 16m)
  restore(edit day, 3, now + 16m)
  drive(edit day, even_laps(90_000), now + 16m + second_pause)
  spoil(edit day, 3, now + 16m + second_pause)
  expect compared_runs(day) == if second_pause == 14m { [[(1, 2, 4)]] } else { [] }
}

// Between run 1 and the trial, there's a change of 4 minutes and two runs of 10.5. On a day that
// refuels there are also refuels of 45 and 10, whatever the day's figures are by now.
test "the listed time for the change, the refuels and the laps isn't counted as idle" {
  (refuels, is_late) = (each(false, true), each(false, true))
  brief = if refuels { refuel_brief(minutes: 45) } else { sample_brief() }
  var day = Day(brief, plenty, now)
  drive(edit day, spoiled_laps(90_000))
  prepare(edit day)
  if refuels { day.set_load(Refuel { to_ml: 20_000, minutes: 10 }, now) }
  midway = now + if refuels { 70m } else { 25m }
  drive(edit day, even_laps(90_000), midway)
  prepare(edit day, midway)
  at = now + (if refuels { 110m } else { 55m }) + if is_late { 1ms } else { 0ms }
  drive_evenly(edit day, [89_700, 90_000], at)
  if refuels {
    day.set_load(Refuel { to_ml: 20_000, minutes: each(0, 1_440) }, at)
  }

  restore(edit day, 1, at)
  spoil(edit day, 2, at)
  expect compared_runs(day) == if is_late { [] } else { [[(1, 3, 4)]] }
}

// The runs that came before and after each stop or lunch are counted here, with no use of stints.
test "however laps are marked, no comparison spans a stop or a long pause" (seed: u64) {
  var rng = random.new(seed)
  for _ in 0..20 {
    var day = Day(Brief { ..sample_brief(), closes_at: now + 100h }, plenty, now)
    var at = now, breaks = List<Size>()
    for _ in 0..60 {
      run_count = day.progress.runs.size
      match rng.below(20) {
        0 => {
          day.record_stop(day.step_number, plenty, at, withdraw_run: true)
          breaks.push(run_count)
        }
        1..=2 => {
          at += 90m
          breaks.push(run_count)
        }
        3..=11 if run_count > 0 => {
          run_number = max(run_count - rng.below(4), 1)
          day.mark_lap(run_number, rng.between(1, 3), rng.below(3) == 0, at)
        }
        else => {
          make_changes(edit day, at)
          if day.step is :run(_, aim) {
            day.record_run(day.step_number, random_laps(edit rng, aim.purpose is :trial), at)
          }
        }
      }

      for it in findings_of(day).lines.flat_map(line => line.comparisons) {
        expect not breaks.any(first_after => it.before < first_after <= it.after)
      }
    }
  }
}

// The crew takes just the listed time over each step, and stands idle in between. That time is
// added up here as it passes. The refuel's minutes change now and then.
test "however laps are marked, a trial is within 30 idle minutes of its baseline runs" (seed: u64) {
  brief = each(sample_brief(), refuel_brief())
  var rng = random.new(seed)
  for _ in 0..10 {
    var day = Day(Brief { ..brief, closes_at: now + 100h }, plenty, now)
    var at = now, idle = 0m, idle_by_run = List<Duration>()
    for _ in 0..100 {
      run_count = day.progress.runs.size
      match rng.below(10) {
        0 if brief.refuel is some(load) =>
          day.set_load(Refuel { ..load, minutes: rng.below(40) }, at)
        1..=4 if run_count > 0 => {
          run = max(run_count - rng.below(5), 1)
          if rng.below(2) == 0 { spoil(edit day, run, at) } else { restore(edit day, run, at) }
        }
        else => if day.step is :run(_, _) {
          pause = 1m * rng.below(25)
          idle += pause
          at += pause + 7 * 90s
          idle_by_run.push(idle)
          drive(
            edit day,
            if rng.below(3) == 0 { spoiled_laps(90_000) } else { even_laps(90_000) },
            at,
          )
        } else {
          at += listed_time(day)
          follow_step(edit day, at, supplies: plenty)
        }
      }

      for it in findings_of(day).lines.flat_map(line => line.comparisons) {
        expect idle_by_run[it.trial] - idle_by_run[it.before] <= 30m
        expect idle_by_run[it.after] - idle_by_run[it.trial] <= 30m
      }
    }
  }
}
