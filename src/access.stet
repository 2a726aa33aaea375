// Who may do what. Handlers look inside a day only through these functions, and don't test the
// caller themselves.
import error
import server/http { SignedIn }
import server/private_rows { Private }
import server/saved_state { Tx }
import ./day { Day }
import ./state { Role, State }

pub type Job = watch | manage | work_on_car | time_laps

table may(role: Role, job: Job) -> Bool {
  :engineer   | _            => true
  _           | :watch       => true
  :mechanic   | :work_on_car => true
  :timekeeper | :time_laps   => true
  _           | _            => false
}

// Someone who isn't on the crew gets 404, as if the day didn't exist.
fn open_day(state: State, member_id: Str, id: Str, job: Job) -> Day {
  claim if succeeds {
    match state.crew.row((id, member_id)) {
      some(:engineer) => true
      some(:mechanic) => job is :watch | :work_on_car
      some(:timekeeper) => job is :watch | :time_laps
      none => false
    }
  }

  role = error.found(state.crew.get((id, member_id)))
  if not may(role, job) {
    fail error.forbidden("that isn't your job", code: "not_your_job")
  }

  stored = error.found(state.days.get(id))
  stored.read(private_rows.read_as(stored.owner)) else panic("an owner can read their row")
}

pub fn day(state: State, caller: SignedIn<Text>, id: Str) -> Day {
  open_day(state, caller.id, id, :watch)
}

// Fails unless whoever is making this change may do `job` on that day.
pub fn permit(state: State, tx: Tx, id: Str, job: Job) { _ = open_day(state, tx.user_id, id, job) }

// Edits a day, if whoever is making this change may do `job` on it, and returns it as it's saved.
pub fn change_day<E>(
  edit state: State,
  tx: Tx,
  id: Str,
  job: Job,
  change: fn(edit Day) fails E,
) -> Day {
  var day = open_day(state, tx.user_id, id, job)
  change(edit day)
  engineer_id = state.days.get(id)?.owner else panic("the day was just opened")
  state.days.put(id, Private(engineer_id, day))
  day
}

// The engineer may remove anyone else from the crew, and anyone else may leave it.
pub fn permit_removal(state: State, tx: Tx, id: Str, member_id: Str) {
  permit(state, tx, id, if member_id == tx.user_id { :watch } else { :manage })
}
