// These tests break each rule in `State.rules` on purpose. The routes never do, so nothing else
// would notice if a rule were weakened or removed.
import ./brief { Brief }
import ./samples { sample_brief, sample_day }
import ./setup { Name }

fn put_day(edit state: State, id: Str, engineer: Str, name: Name = "Spa") {
  state.days.put(id, Private(engineer, sample_day(Brief { ..sample_brief(), name })))
}

// Ann is the engineer of the day "spa", and Mo is its mechanic.
fn sample_state() -> State {
  var state = State {}
  state.add_day("spa", "ann", sample_day())
  state.crew.put(("spa", "mo"), :mechanic)
  state
}

fn is_allowed(user_id: Str, make_edit: fn(edit State)) -> Bool {
  before = sample_state()
  var after = copy before, tx = saved_state.fake_tx(user_id, Moment.epoch())
  make_edit(edit after)
  saved_state.run_rules(before, after, edit tx)
  tx.broken_rule is none
}

test "only its engineer creates or deletes a day" {
  expect is_allowed("ann", state => state.days.remove("spa"))
  expect is_allowed("bo", state => put_day(edit state, "monza", "bo"))
  expect not is_allowed(each("bo", "mo"), state => state.days.remove("spa"))
  expect not is_allowed("bo", state => put_day(edit state, "monza", "ann"))
  expect not is_allowed("bo", state => put_day(edit state, "spa", "bo"))
  expect not is_allowed("mo", state => put_day(edit state, "spa", "mo"))
}

test "only its crew changes a day" {
  expect is_allowed("mo", state => put_day(edit state, "spa", "ann", "Spa, day 2"))
  expect not is_allowed("bo", state => put_day(edit state, "spa", "ann", "Spa, day 2"))
}

test "the engineer chooses the crew, though anyone may leave" {
  expect is_allowed("ann", state => state.crew.put(("spa", "bo"), :timekeeper))
  expect is_allowed("mo", state => state.crew.remove(("spa", "mo")))
  expect not is_allowed("bo", state => state.crew.put(("spa", "bo"), :timekeeper))
  expect not is_allowed("mo", state => state.crew.put(("spa", "mo"), :engineer))
  expect not is_allowed("mo", state => state.crew.remove(("spa", "ann")))
}

test "a crew has at most 50 people" {
  expect is_allowed("ann", state => for i in 2..50 { state.crew.put(("spa", "{i}"), :mechanic) })
  expect not is_allowed(
    "ann",
    state => for i in 2..51 { state.crew.put(("spa", "{i}"), :mechanic) },
  )
}

test "an engineer has at most 200 days" {
  expect is_allowed("ann", state => for i in 1..200 { put_day(edit state, "{i}", "ann") })
  expect not is_allowed("ann", state => for i in 1..201 { put_day(edit state, "{i}", "ann") })
}

test "a removed member's days are deleted, and nobody else's are" {
  var state = sample_state(), tx = saved_state.fake_tx("ann", Moment.epoch())
  state.add_day("monza", "bo", sample_day())
  state.crew.put(("monza", "ann"), :timekeeper)
  state.remove_member(edit tx, "ann")
  expect state.crew.all().keys() == [("monza", "bo")]
  expect state.days.all().keys() == ["monza"]
}
