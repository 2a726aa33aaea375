import ./samples { RunLog, camber, sample_brief, wing }

fn wing_move(decision: Decision, from: Value, to: Value) -> Trial {
  Trial { decision, adjustment: Adjustment { setting: 0, from, to } }
}

const new_camber = Trial {
  decision: :new_setting,
  adjustment: Adjustment { setting: 1, from: -3, to: -2.75 },
}

// Each result is a move of the wing, and its gain.
fn trials_after(results: [(Value, Value, Int)], brief: Brief = sample_brief()) -> List<Trial> {
  var log = RunLog {}
  for (from, to, gain_ms) in results {
    log.compare([from, -3], Adjustment { setting: 0, from, to }, gain_ms)
  }

  trials(brief, findings.review(brief, log.runs))
}

test "the quickest setting to change goes first" {
  expect trials_after([]) == [wing_move(:new_setting, 5, 6), new_camber]
  slow_wing = Brief {
    ..sample_brief(),
    settings: [Setting { ..wing(), change_minutes: 20 }, camber()],
  }

  expect trials_after([], slow_wing)[0] == new_camber

  // But a setting that has been started is finished first.
  expect trials_after([(5, 6, 200)], slow_wing)[0] == wing_move(:go_further, 6, 7)
}

test "a gain is continued, a first loss is reversed, and no effect moves on" {
  expect trials_after([(5, 6, 200)]) == [wing_move(:go_further, 6, 7), new_camber]
  expect trials_after([(5, 6, -200)]) == [wing_move(:go_back, 5, 4), new_camber]
  expect trials_after([(5, 6, -200), (5, 4, 200)]) == [wing_move(:go_further, 4, 3), new_camber]
  expect trials_after([(5, 6, each(-49, 0, 49))]) == [new_camber]
}

test "a setting is done once both of its neighbors are slower" {
  expect trials_after([(5, 6, 200), (6, 7, -200)]) == [new_camber]
  expect trials_after([(5, 6, -200), (5, 4, -200)]) == [new_camber]
}

test "an unclear result is repeated" {
  expect trials_after([(5, 6, 400), (5, 6, 0)])[0] == wing_move(:repeat, 5, 6)
}

test "a repeat that's unlikely to show a gain waits for the other settings" {
  expect trials_after([(5, 6, 200), (5, 6, -100)]) == [new_camber, wing_move(:repeat, 5, 6)]
}

test "an unclear result is repeated after its reverse too, and waits if it's a long shot" {
  expect trials_after([(5, 6, 400), (5, 6, 0), (5, 4, -200)])
    == [wing_move(:repeat, 5, 6), new_camber]
  expect trials_after([(5, 6, 200), (5, 6, -100), (5, 4, -200)])
    == [new_camber, wing_move(:repeat, 5, 6)]
}

fn at_most(max: Value) -> Brief {
  Brief { ..sample_brief(), settings: [Setting { ..wing(), max }, camber()] }
}

test "a setting stays in its range" {
  expect trials_after([], at_most(5))[0] == wing_move(:new_setting, 5, 4)
  expect trials_after([(5, 6, 200)], at_most(6.999)) == [new_camber]
}

// ## After a late mark, when two accepted changes share a baseline

fn trials_of(log: RunLog) -> List<Trial> { trials(sample_brief(), log.findings()) }

fn RunLog.move_wing(edit self, baseline: setup.Setup, to: Value, gain_ms: Int) {
  @compare(baseline, Adjustment { setting: 0, from: baseline[0], to }, gain_ms)
}

fn RunLog.move_camber(edit self, baseline: setup.Setup, to: Value, gain_ms: Int) {
  @compare(baseline, Adjustment { setting: 1, from: baseline[1], to }, gain_ms)
}

fn wing_trials(log: RunLog) -> List<Trial> {
  trials_of(log).filter(trial => trial.adjustment.setting == 0)
}

test "gains that aren't kept are tried again in turn, from the value that the best setup has" {
  var log = RunLog {}
  log.move_wing([5, -3], 6, 100)
  log.move_wing([6, -3], 7, 100)
  log.move_camber([5, -3], -2.75, 600)
  expect wing_trials(log) == [wing_move(:repeat, 5, 6)]
  log.move_wing([5, -2.75], 6, 100)
  expect wing_trials(log) == [wing_move(:repeat, 6, 7)]
  log.move_wing([6, -2.75], 7, 100)
  expect wing_trials(log) == [wing_move(:go_further, 7, 8)]
}

test "a gain that isn't kept is tried again once, even if the best setup then moves on" {
  var log = RunLog {}
  log.move_wing([5, -3], 6, 100)
  log.move_camber([5, -3], -2.75, 600)
  log.move_wing([5, -3], 6, 0)  // This one isn't on the best setup.
  expect wing_trials(log) == [wing_move(:repeat, 5, 6)]
  log.move_wing([5, -2.75], 6, 0)
  expect wing_trials(log).is_empty()
  log.move_camber([5, -2.75], -2.5, 600)
  expect wing_trials(log).is_empty()
}

test "a gain on top of a change that was later rejected is tried again once, on the starting setup" {
  var log = RunLog {}
  log.move_camber([5, -3], -2.75, 100)
  log.move_wing([5, -2.75], 6, 100)
  log.move_camber([5, -3], -2.75, -500)
  expect wing_trials(log) == [wing_move(:repeat, 5, 6)]
  log.move_wing([5, -3], 6, 0)
  expect wing_trials(log).is_empty()
  log.move_camber([5, -3], -3.25, 600)
  expect wing_trials(log).is_empty()
}

test "a gain that was later rejected is tried again once, if the best setup moves on" {
  var log = RunLog {}
  log.move_wing([5, -3], 6, 100)
  log.move_camber([5, -3], -2.75, -200)
  log.move_wing([5, -3], 6, 0)
  expect wing_trials(log).is_empty()
  log.move_camber([5, -3], -3.25, 600)
  expect wing_trials(log) == [wing_move(:repeat, 5, 6)]
  log.move_wing([5, -3.25], 6, 0)
  log.move_camber([5, -3.25], -3.5, 600)
  expect wing_trials(log).is_empty()
}

test "a try on the starting setup doesn't count if that wasn't the best setup" {
  var log = RunLog {}
  log.move_camber([5, -3], -2.75, 100)
  log.move_wing([5, -2.75], 6, 100)
  log.move_wing([5, -3], 6, 0)
  log.move_camber([5, -3], -3.25, 600)
  expect wing_trials(log) == [wing_move(:repeat, 5, 6)]
}

test "a gain that isn't kept has no say once its setting has moved the other way" {
  var log = RunLog {}
  log.move_wing([5, -3], 4, 300)
  log.move_wing([5, -3], 6, 100)
  expect wing_trials(log) == [wing_move(:go_further, 4, 3)]
}
