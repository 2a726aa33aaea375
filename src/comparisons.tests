import ./samples { RunLog, more_wing, start }

test "a trial isn't compared if any of its three runs is spoiled" {
  var log = RunLog {}
  log.compare(start, more_wing, 1_000)
  log.spoil(each(0..3))
  expect log.findings().lines.is_empty()
}

test "a spoiled run between two others is passed over" {
  var log = RunLog {}
  log.baseline(start, 90_000)
  log.trial(start, more_wing, 95_000)
  log.spoil(1)
  log.trial(start, more_wing, 89_000)
  log.baseline(start, 90_000)
  [line] = log.findings().lines else panic("there's one line")
  expect line.comparisons.map(each => (each.before, each.trial, each.after)) == [(0, 2, 3)]
}

// A day that was saved before runs noted their spoiling can look like this.
test "a trial that was run again at once is compared on its later run" {
  var log = RunLog {}
  log.baseline(start, 90_000)
  log.trial(start, more_wing, 95_000)
  log.trial(start, more_wing, 89_000)
  log.baseline(start, 90_000)
  [line] = log.findings().lines else panic("there's one line")
  expect line.comparisons.map(each => (each.before, each.trial, each.after)) == [(0, 2, 3)]
}

test "a comparison doesn't span a stop" {
  var log = RunLog {}
  log.compare(start, more_wing, 1_000)
  for run in each(1, 2)..3 { log.runs[run].stint = 1 }
  expect log.findings().lines.is_empty()
}
