import ./samples { RunLog, less_camber, more_wing, start }
import ./verdict

test "a faster trial isn't accepted until a baseline run follows it" {
  var log = RunLog {}
  log.baseline(start, 90_000)
  log.trial(start, more_wing, 89_000)
  expect log.findings() == Findings { lines: [], best: Chain { setup: start } }

  log.baseline(start, 90_000)
  found = log.findings()
  expect found.best.setup == [6, -3]
  expect found.lines.map(line => line.worth.gain_ms) == [1_000]
}

test "what was built on an overturned change is dropped with it" {
  var log = RunLog {}
  log.compare(start, more_wing, 300)
  log.compare([6, -3], less_camber, 300)
  expect log.findings().best.setup == [6, -2.75]

  log.spoil(1)
  expect log.findings() == Findings { lines: [], best: Chain { setup: start } }
}

// The wing gains 300 ms and the camber 200 on top of it. Then the camber gains 100 on its own.
fn log_of_two_chains() -> RunLog {
  var log = RunLog {}
  log.compare(start, more_wing, 300)
  log.compare([6, -3], less_camber, 200)
  log.compare(start, less_camber, 100)
  log
}

fn verdicts_of(log: RunLog) -> List<verdict.Verdict> {
  log.findings().lines.map(line => line.worth.verdict)
}

test "a later rejection leaves a change and those on top of it listed, but not kept" {
  var log = log_of_two_chains()
  log.compare(start, more_wing, -500)
  expect verdicts_of(log) == [:accepted, :accepted, :accepted, :rejected]
  expect log.findings().best == Chain { links: [2], setup: [5, -2.75], gain_ms: 100 }

  // The rejection has no say against a line that comes after it.
  log.compare(start, less_camber, 100)
  log.compare(start, more_wing, 250)
  expect log.findings().best == Chain { links: [5], setup: [6, -3], gain_ms: 250 }
}

test "a later line has no say unless it's rejected, and on the same baseline" {
  var log = log_of_two_chains()
  later = each(verdict.Verdict.undecided, :inconclusive, :rejected)
  if later is :rejected {
    log.compare([5, -2.75], more_wing, -500)
  } else {
    for gain_ms in [-500, 500] { log.compare(start, more_wing, gain_ms) }
    if later is :inconclusive { log.compare(start, more_wing, 0) }
  }

  expect verdicts_of(log) == [:accepted, :accepted, :accepted, later]
  expect log.findings().best == Chain { links: [0, 1], setup: [6, -2.75], gain_ms: 500 }
}
