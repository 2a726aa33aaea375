import ./samples { RunLog, sample_brief }

const start: Setup = [5, -3]
const more_wing = Adjustment { setting: 0, from: 5, to: 6 }
const less_camber = Adjustment { setting: 1, from: -3, to: -2.75 }

fn findings_of(log: RunLog) -> Findings { review(sample_brief(), log.runs) }

test "a faster trial isn't accepted until a baseline run follows it" {
  var log = RunLog {}
  log.baseline(start, 90_000)
  log.trial(start, more_wing, 89_000)
  expect findings_of(log) == Findings { lines: [], best: Chain { setup: start } }

  log.baseline(start, 90_000)
  found = findings_of(log)
  expect found.best.setup == [6, -3]
  expect found.lines.map(line => line.worth.gain_ms) == [1_000]
}

test "a trial isn't compared if any of its three runs is spoiled" {
  var log = RunLog {}
  log.compare(start, more_wing, 1_000)
  log.spoil(each(0..3))
  expect findings_of(log).lines.is_empty()
}

test "a spoiled run between two others is passed over" {
  var log = RunLog {}
  log.baseline(start, 90_000)
  log.trial(start, more_wing, 95_000)
  log.spoil(1)
  log.trial(start, more_wing, 89_000)
  log.baseline(start, 90_000)
  [line] = findings_of(log).lines else panic("there's one line")
  expect line.comparisons.map(each => (each.before, each.trial, each.after)) == [(0, 2, 3)]
}

// A day that was saved before runs had `was_spoiled` can look like this.
test "a trial that was run again at once is compared on its later run" {
  var log = RunLog {}
  log.baseline(start, 90_000)
  log.trial(start, more_wing, 95_000)
  log.trial(start, more_wing, 89_000)
  log.baseline(start, 90_000)
  [line] = findings_of(log).lines else panic("there's one line")
  expect line.comparisons.map(each => (each.before, each.trial, each.after)) == [(0, 2, 3)]
}

test "a comparison doesn't span a stop" {
  var log = RunLog {}
  log.compare(start, more_wing, 1_000)
  for run in each(1, 2)..3 { log.runs[run].stint = 1 }
  expect findings_of(log).lines.is_empty()
}

test "a repeat adds to the same change" {
  var log = RunLog {}
  log.compare(start, more_wing, 300)
  log.compare(start, more_wing, 200)
  [line] = findings_of(log).lines else panic("there's one line")
  expect line.comparisons.size == 2 and line.worth.gain_ms == 250
}

// Both trials gain 200 ms, but the baseline between them is 100 ms faster than they are.
test "a baseline run is held against its two trials only if their comparisons share it" {
  is_shared = each(false, true)
  var log = RunLog {}
  log.baseline(start, 90_600)
  log.trial(start, more_wing, 90_100)
  for _ in 0..if is_shared { 1 } else { 2 } { log.baseline(start, 90_000) }
  log.trial(start, more_wing, 90_100)
  log.baseline(start, 90_600)
  [line] = findings_of(log).lines else panic("there's one line")
  expect line.worth.gain_ms == 200
  expect line.worth.verdict == if is_shared { :undecided } else { :accepted }
}

test "of two shared baseline runs, each has to be slower than its trials" {
  (first_ms, second_ms) = each((90_001, 90_001), (90_000, 90_100), (90_100, 90_000))
  var log = RunLog {}
  log.baseline(start, 90_400)
  for time_ms in [first_ms, second_ms, 90_400] {
    log.trial(start, more_wing, 90_000)
    log.baseline(start, time_ms)
  }

  [line] = findings_of(log).lines else panic("there's one line")
  expect line.holds_both_ways == (first_ms == second_ms)
}

test "what was built on an overturned change is dropped with it" {
  var log = RunLog {}
  log.compare(start, more_wing, 300)
  log.compare([6, -3], less_camber, 300)
  expect findings_of(log).best.setup == [6, -2.75]

  log.spoil(1)
  expect findings_of(log) == Findings { lines: [], best: Chain { setup: start } }
}

// The wing gains 300 ms and the camber 200 on top of it. Then the camber gains 100 on its own.
fn log_of_two_chains() -> RunLog {
  var log = RunLog {}
  log.compare(start, more_wing, 300)
  log.compare([6, -3], less_camber, 200)
  log.compare(start, less_camber, 100)
  log
}

fn verdicts_of(log: RunLog) -> List<verdict.Verdict> {
  findings_of(log).lines.map(line => line.worth.verdict)
}

test "a later rejection leaves a change and those on top of it listed, but not kept" {
  var log = log_of_two_chains()
  log.compare(start, more_wing, -500)
  expect verdicts_of(log) == [:accepted, :accepted, :accepted, :rejected]
  expect findings_of(log).best == Chain { links: [2], setup: [5, -2.75], gain_ms: 100 }

  // The rejection has no say against a line that comes after it.
  log.compare(start, less_camber, 100)
  log.compare(start, more_wing, 250)
  expect findings_of(log).best == Chain { links: [5], setup: [6, -3], gain_ms: 250 }
}

test "a later line has no say unless it's rejected, and on the same baseline" {
  var log = log_of_two_chains()
  later = each(verdict.Verdict.undecided, :inconclusive, :rejected)
  if later is :rejected {
    log.compare([5, -2.75], more_wing, -500)
  } else {
    for gain_ms in [-500, 500] { log.compare(start, more_wing, gain_ms) }
    if later is :inconclusive { log.compare(start, more_wing, 0) }
  }

  expect verdicts_of(log) == [:accepted, :accepted, :accepted, later]
  expect findings_of(log).best == Chain { links: [0, 1], setup: [6, -2.75], gain_ms: 500 }
}

// ## Settled lines

fn trials_of(log: RunLog) -> List<List<Size>> {
  findings_of(log).lines.map(line => line.comparisons.map(each => each.trial))
}

// Spoils runs as marks do, with the lines settled before each.
fn RunLog.settle_and_spoil(edit self, spoiled: [Size]) {
  for run in spoiled {
    settle_lines(sample_brief().criteria(), edit @runs)
    @spoil(run)
  }
}

// After a baseline run, each group of trials is followed by another.
fn log_of_trials(groups: [List<Adjustment>]) -> RunLog {
  var log = RunLog {}
  log.baseline(start, 90_000)
  for group in groups {
    for adjustment in group { log.trial(start, adjustment, 90_000) }
    log.baseline(start, 90_000)
  }

  log
}

test "a line stays whole when its first trial is spoiled and then restored" {
  var log = log_of_trials([[more_wing], [less_camber], [more_wing], [more_wing]])
  laps = log.runs[5].laps
  log.settle_and_spoil([5, 3])
  log.runs[5].laps = laps
  expect trials_of(log) == [[1], [5, 7]]
}

test "a run that stands in for a trial of another line doesn't merge the two" {
  var log = log_of_trials([[more_wing], [more_wing], [less_camber], [more_wing]])
  log.runs[3].was_spoiled = true
  log.settle_and_spoil([4, 5, 6])
  expect trials_of(log) == [[1], [7]]
  log.settle_and_spoil([7])
  expect trials_of(log) == [[1], [3]]
}

// An earlier build noted a line's start on the trial that was compared, and not on a run before it.
test "a run that stands in for a trial takes its place in a line that an earlier build settled" {
  var log = log_of_trials([[more_wing], [less_camber], [more_wing, more_wing], [more_wing]])
  log.runs[6].starts_line = true
  log.settle_and_spoil([3, 6])
  expect trials_of(log) == [[1], [5, 8]]
}
