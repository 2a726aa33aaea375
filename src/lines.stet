// Groups the comparisons into the lines of the report, and judges each line.
import ./brief { Criteria }
import ./comparisons {
  Comparison, are_ascending, compare, estimate_of, has_trial, is_bracketed, is_comparable,
}
import ./runs { Run }
import ./setup { Adjustment, Setup }
import ./verdict { Worth }

// One entry of the report: a change, and some comparisons of it that are judged together. A change
// that starts afresh gets another line.
pub data Line {
  baseline: Setup,
  tried: Setup,
  adjustment: Adjustment,
  comparisons: List<Comparison>,
  holds_both_ways: Bool,  // Each baseline run they share is slower than its trials.
  worth: Worth,
}

pub fn Line.leads_to(self, setup: Setup) -> Bool { @worth.verdict is :accepted and @tried == setup }

pub fn Line.is_of(self, baseline: Setup, tried: Setup) -> Bool {
  @baseline == baseline and @tried == tried
}

fn Line.last_comparison(self) -> Comparison {
  @comparisons.last() else panic("a line has a comparison")
}

// Gathers the comparisons into lines, and judges each on its own. No other line's verdict has a
// say.
pub fn judged(criteria: Criteria, runs: [Run]) -> List<Line> {
  claim every line in result { is_supported(line, runs, criteria) }
  claim are_in_order(result)
  claim every before: Size, trial: Size, after: Size {
    if is_comparable(criteria, runs, before, trial, after) {
      any line in result { has_trial(line.comparisons, runs, trial, after) }
    }
  }

  var lines = List<Line>()
  found = comparisons.find_all(criteria, runs)
  for done, comparison in found {
    invariant every line in lines { is_supported(line, runs, criteria) }
    invariant are_in_order(lines)
    invariant every line in lines { done > 0 and last_trial(line) <= found[done - 1].trial }
    invariant every earlier in found[..done] {
      any line in lines { line.comparisons.has(earlier) }
    }

    baseline = runs[comparison.before].setup
    tried = runs[comparison.trial].setup
    var all: List<Comparison> = [comparison], holds_both_ways = true
    if lines.find_last_where(other => other.is_of(baseline, tried)) is some(at)
        and adds_to(lines[at], lines[at + 1..], runs, comparison.trial) {
      earlier = lines.remove(at)
      holds_both_ways = earlier.holds_both_ways_with(comparison, criteria, runs)
      all = earlier.comparisons + all
    }

    trial = runs[comparison.trial].trial else panic("a comparison has a trial in its middle")
    worth = verdict.judge(all.map(each => each.estimate), holds_both_ways, criteria.min_gain_ms)
    lines.push(Line {
      baseline,
      tried,
      adjustment: trial.adjustment,
      comparisons: all,
      holds_both_ways,
      worth,
    })
  }

  lines
}

// If the line's last closing run opens the `next` comparison, that run lies between two trials. It
// has to show a loss when it's taken as the trial, and they as its baseline runs.
fn Line.holds_both_ways_with(self, next: Comparison, criteria: Criteria, runs: [Run]) -> Bool {
  claim if @holds_both_ways == are_shared_runs_slower(@comparisons, runs, criteria) {
    result == are_shared_runs_slower(@comparisons + [next], runs, criteria)
  }

  last = @last_comparison()
  @holds_both_ways
    and (last.after != next.before
      or compare(criteria, runs, last.trial, last.after, next.trial).estimate.gain_ms < 0)
}

// Whether another trial of a change adds to its `line` of the report, or starts a new one. `others`
// are the lines that have been compared since.
fn adds_to(line: Line, others: [Line], runs: [Run], trial: Size) -> Bool {
  run = runs[trial]
  for since in runs[line.last_comparison().trial + 1..trial + 1] {
    if since.grouping is :starts_line and since.is_same_trial_as(run) { return false }

    // Once a trial has been run on top of an acceptance, a repeat mustn't reopen it.
    if since.trial is not none and line.leads_to(since.baseline()) { return false }
  }

  run.grouping is :joins_line
    or not others.any(other => other.baseline == line.baseline or other.tried == line.baseline)
}

// Notes in the runs how they're grouped into lines now. A mark can add or remove a comparison
// between two trials of another change, which would otherwise split or merge that change's lines.
pub fn settle(criteria: Criteria, edit runs: List<Run>) {
  claim runs.size == (old runs).size
  claim every at, run in old runs { runs[at] == Run { ..run, grouping: runs[at].grouping } }

  lines = judged(criteria, runs)
  for at, line in lines {
    first = line.comparisons[0]
    if lines[..at].last_where(other => other.is_of(line.baseline, line.tried)) is some(earlier)
        and new_start(runs, earlier.last_comparison(), first) is some(start) {
      // The start moves back to a run that no line has had. One that another line had gets its own.
      if runs[start].grouping is :unsettled { runs[first.trial].grouping = :joins_line }
      runs[start].grouping = :starts_line
    }

    // A start is never given up, or the lines would merge once its run is compared again.
    for later in first.trial + 1..line.last_comparison().after {
      if runs[later].grouping is :unsettled and runs[later].is_same_trial_as(runs[first.trial]) {
        runs[later].grouping = :joins_line
      }
    }
  }
}

// A line starts at the earliest run that could stand in for its `first` trial. Returns none if a
// start already parts that run from the `last` comparison of the change's line before.
fn new_start(runs: [Run], last: Comparison, first: Comparison) -> Size? {
  for at in min(last.after, first.trial)..=first.trial {
    if not runs[at].is_same_trial_as(runs[first.trial]) { continue }
    if at > first.before { return at }
    if runs[at].grouping is :starts_line { break }
  }

  none
}

// ## What the claims mean

pub spec fn is_supported(line: Line, runs: [Run], criteria: Criteria) -> Bool {
  line.comparisons.size >= 1
    and line.worth == verdict.judge(
      line.comparisons.map(each => each.estimate),
      line.holds_both_ways,
      criteria.min_gain_ms,
    )
    and line.holds_both_ways == are_shared_runs_slower(line.comparisons, runs, criteria)
    and (line.worth.verdict is not :accepted or line.holds_both_ways)
    and every comparison in line.comparisons {
      is_bracketed(comparison, runs, criteria)
        and runs[comparison.before].setup == line.baseline
        and runs[comparison.trial].setup == line.tried
        and (line.worth.verdict is not :accepted or comparison.estimate.gain_ms > 0)
    }
    and any comparison in line.comparisons {
      runs.get(comparison.trial)?.trial?.adjustment == line.adjustment
    }
}

// A baseline run that closes one comparison and opens the next is at least 1 ms slower than the
// straight line between their trials.
spec fn are_shared_runs_slower(line: [Comparison], runs: [Run], criteria: Criteria) -> Bool {
  opaque

  claim if line.size == 1 { result }

  every i in 1..line.size {
    (first, shared_run, second) = (line[i - 1].trial, line[i - 1].after, line[i].trial)
    if shared_run == line[i].before {
      max(first, max(shared_run, second)) < runs.size
        and estimate_of(runs[first], runs[shared_run], runs[second], criteria).gain_ms <= -1
    }
  }
}

pub spec fn last_trial(line: Line) -> Int { line.comparisons.last()?.trial else -1 }

pub spec fn are_in_order(lines: [Line]) -> Bool {
  (every line in lines { are_ascending(line.comparisons) })
    and every j in 0..lines.size, i in 0..j { last_trial(lines[i]) < last_trial(lines[j]) }
}
