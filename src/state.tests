// These tests break each rule in `State.rules` on purpose. The routes never do, so nothing else
// would notice if a rule were weakened or removed.
import ./brief { Brief }
import ./samples { sample_brief, sample_day }
import ./setup { Name }

fn put_day(edit state: State, id: Str, engineer: Str, name: Name = "Spa") {
  state.days.put(id, Private(engineer, sample_day(Brief { ..sample_brief(), name })))
}

// Ann is the engineer of the day "spa", and Mo is its mechanic.
fn sample_state() -> State {
  var state = State {}
  state.add_day("spa", "ann", sample_day())
  state.crew.put(("spa", "mo"), :mechanic)
  state
}

fn is_allowed(user_id: Str, make_edit: fn(edit State)) -> Bool {
  before = sample_state()
  var after = copy before, tx = saved_state.fake_tx(user_id, Moment.epoch())
  make_edit(edit after)
  saved_state.run_rules(before, after, edit tx)
  tx.broken_rule is none
}

test "only its engineer creates or deletes a day" {
  expect is_allowed("ann", state => state.days.remove("spa"))
  expect is_allowed("bo", state => put_day(edit state, "monza", "bo"))
  expect not is_allowed(each("bo", "mo"), state => state.days.remove("spa"))
  expect not is_allowed("bo", state => put_day(edit state, "monza", "ann"))
  expect not is_allowed("bo", state => put_day(edit state, "spa", "bo"))
  expect not is_allowed("mo", state => put_day(edit state, "spa", "mo"))
}

test "only its crew changes a day" {
  expect is_allowed("mo", state => put_day(edit state, "spa", "ann", "Spa, day 2"))
  expect not is_allowed("bo", state => put_day(edit state, "spa", "ann", "Spa, day 2"))
}

type Tampering = mark_a_lap | add_a_run | drop_a_run | retime_a_lap | repeat_a_step

test "a day never loses a run or goes back a step" {
  tampering = each(Tampering.all)
  now = Moment.epoch()
  laps = List.filled(2, runs.Lap { time_ms: 90_000 })
  var saved = sample_day()
  saved.record_run(1, laps, now)
  saved.record_stop(2, samples.full_supplies(), now, withdraw_run: true)

  // Only a day that was built afresh can have lost anything.
  var day = if tampering is :mark_a_lap | :add_a_run { copy saved } else { sample_day() }
  match tampering {
    :mark_a_lap => day.mark_lap(1, 1, true, now)
    :add_a_run => day.record_run(3, laps, now)
    :drop_a_run => for step in 1..=2 {
      day.record_stop(step, samples.full_supplies(), now, withdraw_run: true)
    }
    :retime_a_lap => {
      day.record_run(1, [laps[0], runs.Lap { time_ms: 89_999 }], now)
      day.record_stop(2, samples.full_supplies(), now, withdraw_run: true)
    }
    :repeat_a_step => day.record_run(1, laps, now)
  }

  var before = State {}, tx = saved_state.fake_tx("ann", now)
  before.add_day("spa", "ann", saved)
  var after = copy before
  after.days.put("spa", Private("ann", day))
  saved_state.run_rules(before, after, edit tx)
  expect (tx.broken_rule is none) == (tampering is :mark_a_lap | :add_a_run)
}

test "the engineer chooses the crew, though anyone may leave" {
  expect is_allowed("ann", state => state.crew.put(("spa", "bo"), :timekeeper))
  expect is_allowed("mo", state => state.crew.remove(("spa", "mo")))
  expect not is_allowed("bo", state => state.crew.put(("spa", "bo"), :timekeeper))
  expect not is_allowed("mo", state => state.crew.put(("spa", "mo"), :engineer))
  expect not is_allowed("mo", state => state.crew.remove(("spa", "ann")))
}

test "a crew has at most 50 people" {
  expect is_allowed("ann", state => for i in 2..50 { state.crew.put(("spa", "{i}"), :mechanic) })
  expect not is_allowed(
    "ann",
    state => for i in 2..51 { state.crew.put(("spa", "{i}"), :mechanic) },
  )
}

test "an engineer has at most 200 days" {
  expect is_allowed("ann", state => for i in 1..200 { put_day(edit state, "{i}", "ann") })
  expect not is_allowed("ann", state => for i in 1..201 { put_day(edit state, "{i}", "ann") })
}

test "a removed member's days are deleted, and nobody else's are" {
  var state = sample_state(), tx = saved_state.fake_tx("ann", Moment.epoch())
  state.add_day("monza", "bo", sample_day())
  state.crew.put(("monza", "ann"), :timekeeper)
  state.remove_member(edit tx, "ann")
  expect state.crew.all().keys() == [("monza", "bo")]
  expect state.days.all().keys() == ["monza"]
}
