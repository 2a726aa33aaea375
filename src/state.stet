// The stored data, and the rules that it follows. Rows are kept in memory, and each change is
// synced to a log on disk before its response is sent.
import server/private_rows { Private }
import server/saved_state { Tx }
import server/store
import ./day { Day }

pub data DayIndexes { engineer: store.Index<Text> }

pub DayIndexes is store.Indexes<Text, Private<Day>> {
  fn add_keys(edit self, _id: Text, day: Private<Day>) { @engineer.add(day.owner) }
}

// A day's owner is the engineer who created it.
pub type State {
  pub days: store.Table<Text, Private<Day>, store.InMemory, DayIndexes> = store.Table(),
}

pub State is store.Tables

pub const database = saved_state.Database<State>.new()

const max_days = 200

// Deletes a removed member's days. The library calls it as that member.
pub fn State.remove_member(edit self, edit tx: Tx, _member_id: Str) {
  State { days: _ } = self  // A new table won't compile until it's listed here.
  for id in @days.all_with_key(it => it.engineer, tx.user_id).keys() { @days.remove(id) }
}

pub State is saved_state.Stored {
  keeps_members = true

  // This runs after every change, whichever route made it. If a rule is broken, nothing is saved.
  fn rules(before: State, after: State, edit tx: Tx) {
    State { days } = after  // A new table won't compile until it's listed here.

    only_engineer = days.all_changes(before.days, (_, old_day, new_day) => {
      old_day?.owner == new_day?.owner
        or (old_day is none and new_day?.owner == tx.user_id)
        or (new_day is none and old_day?.owner == tx.user_id)
    })

    tx.guard_rule("only its engineer creates or deletes a day", only_engineer)

    within_quota = days.count_by(it => it.engineer, tx.user_id) <= max_days
    tx.guard_rule(
      "an engineer's days are limited",
      within_quota,
      message: "You have too many days.",
    )
  }
}
