// The stored data, and the rules that it follows. Rows are kept in memory, and each change is
// synced to a log on disk before its response is sent.
import server/private_rows { Private }
import server/saved_state { Tx }
import server/store
import ./day { Day }
import ./runs

pub type Role = engineer | mechanic | timekeeper

pub data DayIndexes { engineer: store.Index<Text> }

pub DayIndexes is store.Indexes<Text, Private<Day>> {
  fn add_keys(edit self, _id: Text, day: Private<Day>) { @engineer.add(day.owner) }
}

pub data CrewIndexes { member: store.Index<Text> }

pub CrewIndexes is store.Indexes<(Text, Text), Role> {
  fn add_keys(edit self, key: (Text, Text), _role: Role) { @member.add(key.1) }
}

// A day's owner is the engineer who created it. The crew's keys are a day's id and a member's.
pub type State {
  pub days: store.Table<Text, Private<Day>, store.InMemory, DayIndexes> = store.Table(),
  pub crew: store.Table<(Text, Text), Role, store.InMemory, CrewIndexes> = store.Table(),
}

pub State is store.Tables

pub const database = saved_state.Database<State>.new()

const max_days = 200
const max_crew = 50

pub fn State.add_day(edit self, id: Str, engineer_id: Str, take day: Day) {
  @days.insert(id, Private(engineer_id, day))
  @crew.insert((id, engineer_id), :engineer)
}

pub fn State.remove_day(edit self, id: Str) {
  @days.remove(id)
  _ = @crew.remove_range(:under(id))
}

// Deletes a removed member's days, and takes them off other crews. The library calls it as that
// member.
pub fn State.remove_member(edit self, edit tx: Tx, _member_id: Str) {
  claim if (old self).is_valid() { @is_valid() }
  claim every id: Text { @days.row(id)?.owner != tx.user_id }

  State { days: _, crew: _ } = self  // A new table won't compile until it's listed here.
  spec was_valid = @is_valid()
  own_days = @days.all_with_key(it => it.engineer, tx.user_id).keys()
  for done, id in own_days {
    invariant if was_valid { @is_valid() }
    invariant every other: Text {
      if @days.row(other)?.owner == tx.user_id { own_days[done..].has(other) }
    }

    @remove_day(id)
  }

  places = @crew.all_with_key(it => it.member, tx.user_id).keys()
  prove every key in places { key.1 == tx.user_id }
  for key in places {
    invariant if was_valid { @is_valid() }

    @crew.remove(key)
  }
}

pub State is saved_state.Stored {
  keeps_members = true

  // This runs after every change, whichever route made it. If a rule is broken, nothing is saved.
  fn rules(before: State, after: State, edit tx: Tx) {
    State { days, crew } = after  // A new table won't compile until it's listed here.

    only_engineer = days.all_changes(before.days, (_, old_day, new_day) => {
      old_day?.owner == new_day?.owner
        or (old_day is none and new_day?.owner == tx.user_id)
        or (new_day is none and old_day?.owner == tx.user_id)
    })

    tx.guard_rule("only its engineer creates or deletes a day", only_engineer)

    only_crew = days.all_changes(before.days, (id, old_day, _) => {
      old_day is none or before.crew.has((id, tx.user_id))
    })

    tx.guard_rule("only its crew changes a day", only_crew)

    // Day's own methods keep its runs. This covers a route that puts another Day in its place.
    history_stands = days.all_changes(before.days, (_, old_row, new_row) => {
      old_stored = old_row else return true
      new_stored = new_row else return true
      reader = private_rows.read_as(old_stored.owner)
      old_stored.read(reader) is some(old_day)
        and new_stored.read(reader) is some(new_day)
        and old_day.step_number <= new_day.step_number
        and runs.are_kept(old_day.progress.runs, new_day.progress.runs)
    })

    kept_history = tx.keeps_rule("a day never loses a run or goes back a step", history_stands)
    proved require kept_history

    chosen_by_engineer = crew.all_changes(before.crew, ((id, member_id), _, new_role) => {
      engineer_id = (before.days.get(id) else days.get(id))?.owner
      engineer_id == tx.user_id or (member_id == tx.user_id and new_role is none)
    })

    tx.guard_rule("the engineer chooses the crew, though anyone may leave", chosen_by_engineer)

    tx.guard_rule(
      "an engineer's days are limited",
      days.count_by(it => it.engineer, tx.user_id) <= max_days,
      message: "You have too many days.",
    )

    tx.guard_rule(
      "a crew's size is limited",
      crew.all_changes(before.crew, ((id, _), _, _) => crew.count_under(id) <= max_crew),
      message: "The crew is full.",
    )

    // No route can break the rules about who changes what.
    if not tx.skips_proof {
      proved require if before.is_valid() { after.is_valid() }
      proved require if before.is_valid() { only_engineer and only_crew and chosen_by_engineer }
    }
  }
}

// Each day has one engineer, who is its owner, and no crew outlasts its day.
spec fn State.is_valid(self) -> Bool {
  (every id: Text {
    if @days.row(id) is some(day) { @crew.row((id, day.owner)) == :engineer }
  })
    and every id: Text, member_id: Text {
      if @crew.row((id, member_id)) is some(role) {
        @days.row(id) is some(day) and (role is :engineer) == (day.owner == member_id)
      }
    }
}

pub proof fn new_state_is_valid() { claim State {}.is_valid() }
