// Chooses whether to continue with a setting, reverse it or try another.
import ./brief { Brief }
import ./findings { Findings }
import ./lines { Line }
import ./runs { Decision, Trial }
import ./setup { Adjustment, Direction, Setting, Value }
import ./chains

// Returns the next trial of each setting that has one, best first. The setting that was tested last
// goes first, and then those that are quickest to change, since they teach the most per minute. But
// repeats that are unlikely to show a gain wait until there's nothing else to try.
pub fn trials(brief: Brief, found: Findings) -> List<Trial> {
  claim every trial in result { is_in_range(brief, trial.adjustment) }
  claim every trial in result { trial.adjustment.undone().ends_at(found.best.setup) }

  var open = List<Trial>()
  for position, setting in brief.settings {
    from = found.best.setup[position]
    move: (Decision, Direction)? = if unkept_gain(found, position) is some(adjustment) {
      (:repeat, adjustment.direction())
    } else {
      next_move(setting, from, history_of(found, position), brief.min_gain_ms)
    }

    (decision, direction) = move else continue
    to = setting.stepped(from, direction) else continue
    open.push(Trial { decision, adjustment: Adjustment { setting: position, from, to } })
  }

  latest = found.lines.last()?.adjustment.setting
  open.sorted_by(trial => {
    position = trial.adjustment.setting
    (is_long_shot(found, trial), latest != position, brief.settings[position].change_minutes)
  })
}

// An accepted change that isn't kept gets another try on the best setup, if it still applies there.
fn unkept_gain(found: Findings, setting: Size) -> Adjustment? {
  for at, line in found.lines {
    if line.adjustment.setting == setting
        and line.adjustment.from == found.best.setup[setting]
        and line.worth.verdict is :accepted
        and not found.is_kept(at)
        and not any later in at + 1..found.lines.size { is_retry(later, line, found) } {
      return line.adjustment
    }
  }

  none
}

// One try is enough, so it still counts once the best setup has moved on from where it was made.
fn is_retry(at: Size, line: Line, found: Findings) -> Bool {
  later = found.lines[at]
  later.adjustment == line.adjustment
    and (later.baseline == found.best.setup
      or (later.baseline != line.baseline and was_on_earlier_best(at, found)))
}

// A kept change leads to this line's baseline, or that's the starting setup and nothing was kept at
// the time, since each acceptance on it had been overruled by a later rejection.
fn was_on_earlier_best(at: Size, found: Findings) -> Bool {
  (start, baseline) = (found.lines[0].baseline, found.lines[at].baseline)
  found.best.links.any(link => found.lines[link].tried == baseline)
    or (baseline == start and chains.best(start, found.lines[..at]).links.is_empty())
}

// The lines that brought a setting to its value in the best setup, or that start from that value.
// Any others would send the search off from a value that the car no longer has.
fn history_of(found: Findings, setting: Size) -> List<Line> {
  var history = List<Line>()
  for at, line in found.lines {
    if line.adjustment.setting == setting
        and (line.adjustment.from == found.best.setup[setting] or found.is_kept(at)) {
      history.push(line)
    }
  }

  history
}

// `history` is this setting's lines so far. Returns none if there's nothing more to learn.
fn next_move(
  setting: Setting,
  value: Value,
  history: [Line],
  min_gain_ms: Int,
) -> (Decision, Direction)? {
  has_room = setting.stepped(value, setting.try_first) is not none
  first_direction = if has_room { setting.try_first } else { setting.try_first.opposite() }
  last = history.last() else return (:new_setting, first_direction)

  direction = last.adjustment.direction()
  match last.worth.verdict {
    :undecided => (:repeat, direction)
    :accepted => (:go_further, direction)
    :rejected | :inconclusive => {
      // The car has already been the other way, but a late mark may have left that undecided.
      if history.last_where(line => line.adjustment != last.adjustment) is some(other) {
        is_open = other.worth.verdict is :undecided
        return if is_open { (:repeat, other.adjustment.direction()) } else { none }
      }

      // A loss one way suggests a gain the other way. And if the first direction has no line, a
      // late mark took it out of the report.
      is_loss = last.worth.gain_ms <= -min_gain_ms
      if is_loss or direction != first_direction { (:go_back, direction.opposite()) } else { none }
    }
  }
}

fn is_long_shot(found: Findings, trial: Trial) -> Bool {
  last = found.lines.last_where(line => line.adjustment == trial.adjustment) else return false
  last.worth.verdict is :undecided and last.worth.gain_ms < last.worth.margin_ms / 2
}

pub spec fn is_in_range(brief: Brief, adjustment: Adjustment) -> Bool {
  brief.settings.get(adjustment.setting) is some(setting)
    and setting.min <= adjustment.to <= setting.max
}
