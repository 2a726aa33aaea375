// Chooses whether to continue with a setting, reverse it or try another.
import ./brief { Brief }
import ./findings { Change, Findings }
import ./runs { Decision, Trial }
import ./setup { Adjustment, Direction, Setting, Value }

// Returns the next trial of each setting that has one, best first. The setting that was tested last
// goes first, and then those that are quickest to change, since they teach the most per minute. But
// repeats that are unlikely to show a gain wait until there's nothing else to try.
pub fn trials(brief: Brief, found: Findings) -> List<Trial> {
  claim every trial in result { is_in_range(brief, trial.adjustment) }

  var open = List<Trial>()
  for position, setting in brief.settings {
    history = found.changes.filter(change => change.adjustment.setting == position)
    from = found.best.setup[position]
    (decision, direction) = next_move(setting, from, history, brief.min_gain_ms) else continue
    to = setting.stepped(from, direction) else continue
    open.push(Trial { decision, adjustment: Adjustment { setting: position, from, to } })
  }

  latest = found.changes.last()?.adjustment.setting
  open.sorted_by(trial => {
    position = trial.adjustment.setting
    (is_long_shot(found, position), latest != position, brief.settings[position].change_minutes)
  })
}

// `history` is this setting's changes so far. Returns none if there's nothing more to learn.
fn next_move(
  setting: Setting,
  value: Value,
  history: [Change],
  min_gain_ms: Int,
) -> (Decision, Direction)? {
  last = history.last() else {
    has_room = setting.stepped(value, setting.try_first) is not none
    return (:new_setting, if has_room { setting.try_first } else { setting.try_first.opposite() })
  }

  direction = last.adjustment.direction()
  match last.worth.verdict {
    :undecided => (:repeat, direction)
    :accepted => (:go_further, direction)
    :rejected | :inconclusive => {
      // A loss one way suggests a gain the other way, unless the car has already been there.
      is_first_move = history.all(change => change.adjustment == last.adjustment)
      is_loss = last.worth.gain_ms <= -min_gain_ms
      if is_first_move and is_loss { (:go_back, direction.opposite()) } else { none }
    }
  }
}

fn is_long_shot(found: Findings, setting: Size) -> Bool {
  last = found.changes.last_where(change => change.adjustment.setting == setting) else return false
  last.worth.verdict is :undecided and last.worth.gain_ms < last.worth.margin_ms / 2
}

pub spec fn is_in_range(brief: Brief, adjustment: Adjustment) -> Bool {
  brief.settings.get(adjustment.setting) is some(setting)
    and setting.min <= adjustment.to <= setting.max
}
