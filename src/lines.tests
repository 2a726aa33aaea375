import ./samples { RunLog, less_camber, more_wing, sample_brief, start }

test "a repeat adds to the same line" {
  var log = RunLog {}
  log.compare(start, more_wing, 300)
  log.compare(start, more_wing, 200)
  [line] = log.findings().lines else panic("there's one line")
  expect line.comparisons.size == 2 and line.worth.gain_ms == 250
}

// Both trials gain 200 ms, but the baseline between them is 100 ms faster than they are.
test "a baseline run is held against its two trials only if their comparisons share it" {
  is_shared = each(false, true)
  var log = RunLog {}
  log.baseline(start, 90_600)
  log.trial(start, more_wing, 90_100)
  for _ in 0..if is_shared { 1 } else { 2 } { log.baseline(start, 90_000) }
  log.trial(start, more_wing, 90_100)
  log.baseline(start, 90_600)
  [line] = log.findings().lines else panic("there's one line")
  expect line.worth.gain_ms == 200
  expect line.worth.verdict == if is_shared { :undecided } else { :accepted }
}

test "of two shared baseline runs, each has to be slower than its trials" {
  (first_ms, second_ms) = each((90_001, 90_001), (90_000, 90_100), (90_100, 90_000))
  var log = RunLog {}
  log.baseline(start, 90_400)
  for time_ms in [first_ms, second_ms, 90_400] {
    log.trial(start, more_wing, 90_000)
    log.baseline(start, time_ms)
  }

  [line] = log.findings().lines else panic("there's one line")
  expect line.holds_both_ways == (first_ms == second_ms)
}

// ## Settled lines

fn trials_of(log: RunLog) -> List<List<Size>> {
  log.findings().lines.map(line => line.comparisons.map(each => each.trial))
}

// Spoils runs as marks do, with the lines settled before each.
fn RunLog.settle_and_spoil(edit self, spoiled: [Size]) {
  for run in spoiled {
    settle(sample_brief().criteria(), edit @runs)
    @spoil(run)
  }
}

// After a baseline run, each group of trials is followed by another.
fn log_of_trials(groups: [List<Adjustment>]) -> RunLog {
  var log = RunLog {}
  log.baseline(start, 90_000)
  for group in groups {
    for adjustment in group { log.trial(start, adjustment, 90_000) }
    log.baseline(start, 90_000)
  }

  log
}

test "a line stays whole when its first trial is spoiled and then restored" {
  var log = log_of_trials([[more_wing], [less_camber], [more_wing], [more_wing]])
  laps = log.runs[5].laps
  log.settle_and_spoil([5, 3])
  log.runs[5].laps = laps
  expect trials_of(log) == [[1], [5, 7]]
}

test "a run that stands in for a trial of another line doesn't merge the two" {
  var log = log_of_trials([[more_wing], [more_wing], [less_camber], [more_wing]])
  log.runs[3].spoiling = :in_time
  log.settle_and_spoil([4, 5, 6])
  expect trials_of(log) == [[1], [7]]
  log.settle_and_spoil([7])
  expect trials_of(log) == [[1], [3]]
}

// An earlier build noted a line's start on the trial that was compared, and not on a run before it.
test "a run that stands in for a trial takes its place in a line that an earlier build settled" {
  var log = log_of_trials([[more_wing], [less_camber], [more_wing, more_wing], [more_wing]])
  log.runs[6].grouping = :starts_line
  log.settle_and_spoil([3, 6])
  expect trials_of(log) == [[1], [5, 8]]
}
