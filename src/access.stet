// Who may do what. Handlers look inside a day only through these functions, and don't test the
// caller themselves.
import error
import server/http { SignedIn }
import server/private_rows { Private }
import server/saved_state { Tx }
import ./brief { Refuel }
import ./day { Day }
import ./runs { Laps }
import ./state { Role, State }
import ./supplies { Supplies }

pub type Job = watch | manage | work_on_car | time_laps

table may(role: Role, job: Job) -> Bool {
  :engineer   | _            => true
  _           | :watch       => true
  :mechanic   | :work_on_car => true
  :timekeeper | :time_laps   => true
  _           | _            => false
}

// Someone who isn't on the crew gets 404, as if the day didn't exist.
fn open_day(state: State, member_id: Str, id: Str, job: Job) -> Day {
  claim succeeds == (is_allowed(state, member_id, id, job) and state.days.row(id) is not none)
  claim if succeeds { is_saved(state, id, result) }

  // An outsider's refusal is always the same, so it tells them nothing about any day.
  claim if state.crew.row((id, member_id)) is none {
    fails refusal and identical(refusal, error.not_found())
  }

  role = error.found(state.crew.get((id, member_id)))
  if not may(role, job) {
    fail error.forbidden("that isn't your job", code: "not_your_job")
  }

  stored = error.found(state.days.get(id))
  stored.read(private_rows.read_as(stored.owner)) else panic("an owner can read their row")
}

pub fn day(state: State, caller: SignedIn<Text>, id: Str) -> Day {
  claim if succeeds {
    is_allowed(state, caller.id, id, :watch) and is_saved(state, id, result)
  }

  open_day(state, caller.id, id, :watch)
}

// Fails unless whoever is making this change may do `job` on that day.
pub fn permit(state: State, tx: Tx, id: Str, job: Job) {
  claim if succeeds { is_allowed(state, tx.user_id, id, job) }

  _ = open_day(state, tx.user_id, id, job)
}

// What someone on the crew can do to a day. Its job follows from the case, so no route names one.
pub type Update =
  | confirm_change(step: Int)
  | confirm_refuel(step: Int)
  | record_stop(step: Int, supplies: Supplies, withdraw_run: Bool)
  | record_run(step: Int, laps: Laps)
  | mark_lap(run: Int, lap: Int, obstructed: Bool)
  | set_closing_time(Moment)
  | set_load(Refuel)

fn Update.job(self) -> Job {
  match self {
    :confirm_change(_) | :confirm_refuel(_) | :record_stop(_, _, _) => :work_on_car
    :record_run(_, _) | :mark_lap(_, _, _) => :time_laps
    :set_closing_time(_) | :set_load(_) => :manage
  }
}

// Edits a day, if it's the job of whoever is making this change, and returns it as it's saved.
pub fn change_day(edit state: State, tx: Tx, id: Str, update: Update) -> Day {
  claim before Day.confirm_change(_, _, _) { is_allowed(old state, tx.user_id, id, :work_on_car) }
  claim before Day.confirm_refuel(_, _, _) { is_allowed(old state, tx.user_id, id, :work_on_car) }
  claim before Day.record_stop(_, _, _, _, _) {
    is_allowed(old state, tx.user_id, id, :work_on_car)
  }

  claim before Day.record_run(_, _, _, _) { is_allowed(old state, tx.user_id, id, :time_laps) }
  claim before Day.mark_lap(_, _, _, _, _) { is_allowed(old state, tx.user_id, id, :time_laps) }
  claim before Day.set_closing_time(_, _, _) { is_allowed(old state, tx.user_id, id, :manage) }
  claim before Day.set_load(_, _, _) { is_allowed(old state, tx.user_id, id, :manage) }
  claim if succeeds { is_saved(state, id, result) }
  claim state.days.differs_only_at(old state.days, id)

  // The saved day keeps its runs.
  claim if succeeds
      and (old state).days.row(id) is some(old_row)
      and state.days.row(id) is some(new_row) {
    reader = private_rows.read_as(old_row.owner)
    old_row.read(reader) is some(was)
      and new_row.read(reader) is some(saved)
      and runs.are_kept(was.progress.runs, saved.progress.runs)
  }

  // A report that's acknowledged is in the saved day, which has moved past its step.
  claim if succeeds and update is :confirm_change(step) | :confirm_refuel(step) {
    result.step_number == step + 1
  }

  claim if succeeds and update is :record_run(step, laps) {
    result.step_number == step + 1 and result.progress.runs.last()?.laps == laps
  }

  claim if succeeds and update is :record_stop(step, supplies, _) {
    result.step_number == step + 1 and result.progress.supplies == supplies
  }

  // A proposed run is withdrawn only by a stop report that says so.
  claim if succeeds and update is not :record_stop(_, _, true) {
    every was: Day {
      if is_saved(old state, id, was) and was.step is :run(_, _) {
        (result.step, result.step_number) == (was.step, was.step_number)
          or result.progress.runs.size == was.progress.runs.size + 1
      }
    }
  }

  // A stop may be under way. Until it's reported, a mark leaves it standing, and nothing turns it
  // into a run, or a change or a refuel for one.
  claim if succeeds and update is not :record_stop(_, _, _) {
    every was: Day {
      if is_saved(old state, id, was) and was.step is :stop {
        (result.step, result.step_number) == (was.step, was.step_number)
          or (update is not :mark_lap(_, _, _) and result.step is :change(_, none) | :finish(_))
      }
    }
  }

  var day = open_day(state, tx.user_id, id, update.job())
  match update {
    :confirm_change(step) => day.confirm_change(step, tx.now)
    :confirm_refuel(step) => day.confirm_refuel(step, tx.now)
    :record_stop(step, supplies, withdraw_run) =>
      day.record_stop(step, supplies, tx.now, withdraw_run)
    :record_run(step, laps) => day.record_run(step, laps, tx.now)
    :mark_lap(run, lap, obstructed) => day.mark_lap(run, lap, obstructed, tx.now)
    :set_closing_time(closes_at) => day.set_closing_time(closes_at, tx.now)
    :set_load(load) => day.set_load(load, tx.now)
  }

  engineer_id = state.days.get(id)?.owner else panic("the day was just opened")
  state.days.put(id, Private(engineer_id, day))
  day
}

// The engineer may remove anyone else from the crew, and anyone else may leave it.
pub fn permit_removal(state: State, tx: Tx, id: Str, member_id: Str) {
  permit(state, tx, id, if member_id == tx.user_id { :watch } else { :manage })
}

// ## What the claims mean

spec fn is_allowed(state: State, member_id: Str, id: Str, job: Job) -> Bool {
  match state.crew.row((id, member_id)) {
    some(:engineer) => true
    some(:mechanic) => job is :watch | :work_on_car
    some(:timekeeper) => job is :watch | :time_laps
    none => false
  }
}

spec fn is_saved(state: State, id: Str, day: Day) -> Bool {
  state.days.row(id) is some(stored) and stored == Private(stored.owner, day)
}
