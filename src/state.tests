// These tests break each rule in `State.rules` on purpose. The routes never do, so nothing else
// would notice if a rule were weakened or removed.
import ./samples { full_supplies, sample_brief }

fn put_day(edit state: State, id: Str, engineer: Str) {
  state.days.put(id, Private(engineer, Day(sample_brief(), full_supplies())))
}

// Ann is the engineer of the day "spa".
fn sample_state() -> State {
  var state = State {}
  put_day(edit state, "spa", "ann")
  state
}

fn is_allowed(user_id: Str, make_edit: fn(edit State)) -> Bool {
  before = sample_state()
  var after = copy before, tx = saved_state.fake_tx(user_id, Moment.epoch())
  make_edit(edit after)
  saved_state.run_rules(before, after, edit tx)
  tx.broken_rule is none
}

test "only its engineer creates or deletes a day" {
  expect is_allowed("ann", state => state.days.remove("spa"))
  expect is_allowed("bo", state => put_day(edit state, "monza", "bo"))
  expect not is_allowed("bo", state => state.days.remove("spa"))
  expect not is_allowed("bo", state => put_day(edit state, "monza", "ann"))
  expect not is_allowed("bo", state => put_day(edit state, "spa", "bo"))
}

test "an engineer has at most 200 days" {
  expect is_allowed("ann", state => for i in 1..200 { put_day(edit state, "{i}", "ann") })
  expect not is_allowed("ann", state => for i in 1..201 { put_day(edit state, "{i}", "ann") })
}

test "a removed member's days are deleted, and nobody else's are" {
  var state = sample_state(), tx = saved_state.fake_tx("ann", Moment.epoch())
  put_day(edit state, "monza", "bo")
  state.remove_member(edit tx, "ann")
  expect state.days.all().keys() == ["monza"]
}
