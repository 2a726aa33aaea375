fn run_with(take laps: Laps) -> Run {
  spoiling: Spoiling = if are_enough(laps) { :unspoiled } else { :in_time }
  Run { setup: [], trial: none, stint: 0, out_lap: 10, laps, ended_at: Moment.epoch(), spoiling }
}

const clear = Lap { time_ms: 90_000 }
const blocked = Lap { time_ms: 99_000, obstructed: true }

test "an obstructed lap is left out, and the others keep their place in the day" {
  expect run_with([clear, blocked, clear]).clean_laps()
    == [CleanLap { number: 11, ms: 90_000 }, CleanLap { number: 13, ms: 90_000 }]
}

test "a run needs three clean laps" {
  expect run_with([clear, blocked, clear, clear]).is_usable()
  expect not run_with([clear, blocked, clear, blocked]).is_usable()
  expect not run_with([]).is_usable()
}
