// What the runs so far say about each change, and which setup is the baseline now.
//
// No finding is stored. Each is worked out from the laps each time, so that a lap that's marked as
// obstructed later on drops out of every estimate and verdict.
import ./brief { Brief, Criteria }
import ./chains { Chain }
import ./drift { Estimate }
import ./pauses { OtherWork }
import ./runs { Run, are_as_named }
import ./setup { Adjustment, Setup }
import ./verdict { Worth }
import ./like_fuel

// `before`, `trial` and `after` are positions in the day's runs.
pub data Comparison { before: Size, trial: Size, after: Size, estimate: Estimate }

// One entry of the report: a change, and some comparisons of it that are judged together. A change
// that starts afresh gets another line.
pub data Line {
  baseline: Setup,
  tried: Setup,
  adjustment: Adjustment,
  comparisons: List<Comparison>,
  holds_both_ways: Bool,  // Each baseline run they share is slower than its trials.
  worth: Worth,
}

fn Line.leads_to(self, setup: Setup) -> Bool { @worth.verdict is :accepted and @tried == setup }

pub fn Line.is_of(self, baseline: Setup, tried: Setup) -> Bool {
  @baseline == baseline and @tried == tried
}

fn Line.last_comparison(self) -> Comparison {
  @comparisons.last() else panic("a line has a comparison")
}

// `lines` are in the order that they were last compared. The `best` setup is the baseline.
pub data Findings { lines: List<Line>, best: Chain }

// The kept lines are those that lead to the best setup.
pub fn Findings.is_kept(self, at: Size) -> Bool { @best.links.has(at) }

pub fn review(brief: Brief, runs: [Run]) -> Findings {
  // Every change was compared with baseline runs on both sides of it, and judged on just that.
  claim every line in result.lines { is_supported(line, runs, brief.criteria()) }

  // No trial is compared with a baseline run that's over 30 idle minutes from it.
  claim every line in result.lines, comparison in line.comparisons {
    Comparison { before, trial, after, .. } = comparison
    is_soon_after(brief.criteria(), runs, before, trial, trial)
      and is_soon_after(brief.criteria(), runs, trial, after, trial)
  }

  // An accepted line has no comparison that found its change no faster. Another line of it may.
  claim every line in result.lines, comparison in line.comparisons {
    if line.worth.verdict is :accepted { comparison.estimate.gain_ms > 0 }
  }

  // Where the track changed steadily, and on a day that refuels the fuel did too, a comparison
  // gives the change's exact worth. So there, no line accepts a change that isn't really faster.
  claim every line in result.lines, comparison in line.comparisons {
    is_exact(comparison, runs, brief.criteria())
  }

  // Every trial with baseline runs on both sides is listed, if an acceptance led to its baseline.
  claim every before: Size, trial: Size, after: Size {
    if is_comparable(brief.criteria(), runs, before, trial, after)
        and was_reached(runs[after].setup, trial, brief.starting_setup(), result.lines) {
      any line in result.lines { has_trial(line.comparisons, runs, trial, after) }
    }
  }

  // No trial counts twice in a line, and the lines are in the order they were last compared.
  claim are_in_order(result.lines)

  // A change's setting, `from` and `to` are the one difference between the setups compared.
  claim if are_as_named(runs) {
    every line in result.lines { line.adjustment.is_all_between(line.baseline, line.tried) }
  }

  // The baseline moves only by accepted changes, each of which was tested on top of the one before.
  claim chains.is_chain(result.best, brief.starting_setup(), result.lines)
  claim every at, line in result.lines {
    stands_on(line, brief.starting_setup(), result.lines[..at])
  }

  // A change that's kept has no later line that rejects it on the same baseline.
  claim every at in result.best.links, later in at + 1..result.lines.size {
    (kept, line) = (result.lines[at], result.lines[later])
    if line.baseline == kept.baseline and line.tried == kept.tried {
      line.worth.verdict is not :rejected
    }
  }

  // No other chain of such changes gains more, or as much and was compared later.
  claim chains.gains_most(result.best, brief.starting_setup(), result.lines)
  claim chains.wins_ties(result.best, brief.starting_setup(), result.lines)

  // Unless it's the one that the car came with, it's a setup that the car has really run.
  claim result.best.setup == brief.starting_setup()
    or any run in runs { run.setup == result.best.setup }

  start = brief.starting_setup()
  lines = standing(start, judged(brief.criteria(), runs))
  Findings { best: chains.best(start, lines), lines: lines }
}

// Leaves out what was tested on top of an acceptance that a late mark has since overturned.
fn standing(start: Setup, take lines: List<Line>) -> List<Line> {
  proved require are_in_order(lines)
  claim are_in_order(result)
  claim every line in result { (old lines).has(line) }
  claim every at, line in result { stands_on(line, start, result[..at]) }
  claim every line in old lines {
    if was_reached(line.baseline, last_trial(line), start, result) { result.has(line) }
  }

  var listed = List<Line>()
  for line in take lines {
    if line.baseline == start or listed.any(earlier => earlier.leads_to(line.baseline)) {
      listed.push(line)
    }
  }

  listed
}

// Gathers the comparisons into lines, and judges each on its own. No other line's verdict has a
// say.
fn judged(criteria: Criteria, runs: [Run]) -> List<Line> {
  claim every line in result { is_supported(line, runs, criteria) }
  claim are_in_order(result)
  claim every before: Size, trial: Size, after: Size {
    if is_comparable(criteria, runs, before, trial, after) {
      any line in result { has_trial(line.comparisons, runs, trial, after) }
    }
  }

  var lines = List<Line>()
  found = comparisons(criteria, runs)
  for done, comparison in found {
    invariant every line in lines { is_supported(line, runs, criteria) }
    invariant are_in_order(lines)
    invariant every line in lines { done > 0 and last_trial(line) <= found[done - 1].trial }
    invariant every earlier in found[..done] {
      any line in lines { line.comparisons.has(earlier) }
    }

    baseline = runs[comparison.before].setup
    tried = runs[comparison.trial].setup
    var all: List<Comparison> = [comparison], holds_both_ways = true
    if lines.find_last_where(other => other.is_of(baseline, tried)) is some(at)
        and adds_to(lines[at], lines[at + 1..], runs, comparison.trial) {
      earlier = lines.remove(at)
      holds_both_ways = earlier.holds_both_ways_with(comparison, criteria, runs)
      all = earlier.comparisons + all
    }

    trial = runs[comparison.trial].trial else panic("a comparison has a trial in its middle")
    worth = verdict.judge(all.map(each => each.estimate), holds_both_ways, criteria.min_gain_ms)
    lines.push(Line {
      baseline,
      tried,
      adjustment: trial.adjustment,
      comparisons: all,
      holds_both_ways,
      worth,
    })
  }

  lines
}

// If the line's last closing run opens the `next` comparison, that run lies between two trials. It
// has to show a loss when it's taken as the trial, and they as its baseline runs.
fn Line.holds_both_ways_with(self, next: Comparison, criteria: Criteria, runs: [Run]) -> Bool {
  claim if @holds_both_ways == are_shared_runs_slower(@comparisons, runs, criteria) {
    result == are_shared_runs_slower(@comparisons + [next], runs, criteria)
  }

  last = @last_comparison()
  @holds_both_ways
    and (last.after != next.before
      or compare(criteria, runs, last.trial, last.after, next.trial).estimate.gain_ms < 0)
}

// Whether another trial of a change adds to its `line` of the report, or starts a new one. `others`
// are the lines that have been compared since.
fn adds_to(line: Line, others: [Line], runs: [Run], trial: Size) -> Bool {
  run = runs[trial]
  for since in runs[line.last_comparison().trial + 1..trial + 1] {
    if since.starts_line == true and since.is_same_trial_as(run) { return false }

    // Once a trial has been run on top of an acceptance, a repeat mustn't reopen it.
    if since.trial is not none and line.leads_to(since.baseline()) { return false }
  }

  run.starts_line == false
    or not others.any(other => other.baseline == line.baseline or other.tried == line.baseline)
}

// Notes in the runs how they're grouped into lines now. A mark can add or remove a comparison
// between two trials of another change, which would otherwise split or merge that change's lines.
pub fn settle_lines(criteria: Criteria, edit runs: List<Run>) {
  claim runs.size == (old runs).size
  claim every at, run in old runs { runs[at] == Run { ..run, starts_line: runs[at].starts_line } }

  lines = judged(criteria, runs)
  for at, line in lines {
    first = line.comparisons[0]
    if lines[..at].last_where(other => other.is_of(line.baseline, line.tried)) is some(earlier)
        and new_start(runs, earlier.last_comparison(), first) is some(start) {
      // The start moves back to a run that no line has had. One that another line had gets its own.
      if runs[start].starts_line is none { runs[first.trial].starts_line = false }
      runs[start].starts_line = true
    }

    // A start is never given up, or the lines would merge once its run is compared again.
    for later in first.trial + 1..line.last_comparison().after {
      if runs[later].starts_line is none and runs[later].is_same_trial_as(runs[first.trial]) {
        runs[later].starts_line = false
      }
    }
  }
}

// A line starts at the earliest run that could stand in for its `first` trial. Returns none if a
// start already parts that run from the `last` comparison of the change's line before.
fn new_start(runs: [Run], last: Comparison, first: Comparison) -> Size? {
  for at in min(last.after, first.trial)..=first.trial {
    if not runs[at].is_same_trial_as(runs[first.trial]) { continue }
    if at > first.before { return at }
    if runs[at].starts_line == true { break }
  }

  none
}

// Finds each usable trial that has a run of its baseline on both sides.
fn comparisons(criteria: Criteria, runs: [Run]) -> List<Comparison> {
  claim every comparison in result { is_bracketed(comparison, runs, criteria) }

  claim are_ascending(result)
  claim every before: Size, trial: Size, after: Size {
    if is_comparable(criteria, runs, before, trial, after) { has_trial(result, runs, trial, after) }
  }

  var found = List<Comparison>()
  for trial, run in runs {
    invariant are_ascending(found) and every other in found { other.trial < trial }
    invariant every other in found { is_bracketed(other, runs, criteria) }
    invariant every opening: Size, earlier: Size, closing: Size {
      if earlier < trial and is_comparable(criteria, runs, opening, earlier, closing) {
        has_trial(found, runs, earlier, closing)
      }
    }

    if run.trial is none or not run.is_usable() { continue }
    before = nearest_baseline(criteria, runs, trial, :before) else continue
    after = nearest_baseline(criteria, runs, trial, :after) else continue

    // If a trial was run again between the same baseline runs, only the later run counts.
    found.retain(other => other.after != after or runs[other.trial].setup != run.setup)
    found.push(compare(criteria, runs, before, trial, after))
  }

  found
}

fn compare(criteria: Criteria, runs: [Run], before: Size, trial: Size, after: Size) -> Comparison {
  claim if before < trial < after { is_exact(result, runs, criteria) }

  estimate = if criteria.at_like_fuel {
    like_fuel.estimate(runs[before].outing(), runs[trial].outing(), runs[after].outing())
  } else {
    drift.estimate(runs[before].clean_laps(), runs[trial].clean_laps(), runs[after].clean_laps())
  }

  Comparison { before, trial, after, estimate }
}

pub type Side = before | after

// Finds the usable baseline run that a trial is compared with, unless another run is in the way.
pub fn nearest_baseline(criteria: Criteria, runs: [Run], trial: Size, side: Side) -> Size? {
  claim if runs[trial].trial is not none and result is some(at) {
    is_beside(criteria, runs, trial, side, at)
  }

  claim every other: Size {
    if is_beside(criteria, runs, trial, side, other) {
      result is some(at) and if side is :before { at >= other } else { at <= other }
    }
  }

  baseline = runs[trial].baseline()
  step = if side is :before { -1 } else { 1 }
  var at = trial + step
  while runs.get(at) is some(run) and run.stint == runs[trial].stint {
    invariant if side is :before {
      at < trial and is_clear(runs, at + 1, trial, runs[trial])
    } else {
      at > trial and (at == runs.size or is_clear(runs, trial + 1, at, runs[trial]))
    }

    invariant every other: Size {
      if is_beside(criteria, runs, trial, side, other) {
        if side is :before { at >= other } else { at <= other }
      }
    }

    if run.is_usable() and run.is_baseline_of(baseline) and is_near(criteria, runs, trial, at) {
      return at
    }

    if is_in_the_way(run, runs.get(at + 1), runs[trial]) { break }
    at += step
  }

  none
}

// Whether there's no long pause between a trial and a run of its baseline. Their stint doesn't say,
// since the runs between them may have been spoiled only later.
fn is_near(criteria: Criteria, runs: [Run], trial: Size, at: Size) -> Bool {
  claim result == is_soon_after(criteria, runs, min(trial, at), max(trial, at), trial)

  (first, last) = (min(trial, at), max(trial, at))
  setting = runs[trial].trial?.adjustment.setting else panic("it's a trial")
  change = OtherWork { minutes: criteria.change_minutes[setting] }
  not pauses.is_long(runs[first..=last], runs[last].ended_at, change, criteria.lap_ms)
}

// A comparison passes over a run that's spoiled or was done again. It goes on doing so if the run
// is restored, or taking a mark back would break it up. But another change's trial that was spoiled
// late stays in the way, or marking it would alter this change.
fn is_in_the_way(run: Run, next: Run?, trial_run: Run) -> Bool {
  if next is some(other) and other.is_same_trial_as(run) { return false }
  if run.spoiled_late and not run.is_same_trial_as(trial_run) { return true }
  run.is_usable() and not run.was_spoiled
}

// ## What the claims mean

// A trial with a run of its baseline on both sides, in the same stint, within 30 idle minutes and
// with nothing in the way.
pub spec fn is_comparable(
  criteria: Criteria,
  runs: [Run],
  before: Size,
  trial: Size,
  after: Size,
) -> Bool {
  before < trial < after < runs.size
    and has_enough_laps(runs[trial])
    and is_beside(criteria, runs, trial, :before, before)
    and is_beside(criteria, runs, trial, :after, after)
}

spec fn is_beside(criteria: Criteria, runs: [Run], trial: Size, side: Side, at: Size) -> Bool {
  (first, last) = if side is :before { (at, trial) } else { (trial, at) }
  first < last < runs.size
    and is_baseline_for(runs[at], runs[trial])
    and is_clear(runs, first + 1, last, runs[trial])
    and is_soon_after(criteria, runs, first, last, trial)
}

// At most 30 minutes passed between two runs, apart from the trial's change, and the refuels and
// the laps that followed the first.
spec fn is_soon_after(criteria: Criteria, runs: [Run], first: Int, last: Int, trial: Int) -> Bool {
  if not (0 <= first <= last < runs.size) { return false }
  (one, other) = (runs[first], runs[last])
  setting = runs.get(trial)?.trial?.adjustment.setting else return false
  changing = criteria.change_minutes.get(setting) else return false
  refueling = runs[first + 1..last + 1].sum(run => run.refuel_minutes)
  laps = other.out_lap + other.laps.size - (one.out_lap + one.laps.size)
  busy_ms = 60_000 * (changing + refueling) + criteria.lap_ms * laps
  (other.ended_at - one.ended_at).micros() <= 1_000 * (busy_ms + 30 * 60_000)
}

// A usable run of the same stint, whose setup is the trial's without its adjustment.
spec fn is_baseline_for(run: Run, trial_run: Run) -> Bool {
  run.trial is none
    and has_enough_laps(run)
    and run.stint == trial_run.stint
    and trial_run.trial is some(trial)
    and run.setup.size == trial_run.setup.size
    and every i, value in run.setup {
      value
        == if i == trial.adjustment.setting { trial.adjustment.from } else { trial_run.setup[i] }
    }
}

// Each of these runs is in the trial's stint, and is out of its way or was done again at once.
spec fn is_clear(runs: [Run], from: Int, to: Int, trial_run: Run) -> Bool {
  0 <= from and to < runs.size and every at in from..to {
    runs[at].stint == trial_run.stint
      and (is_out_of_way(runs[at], trial_run) or is_same_trial(runs[at], runs[at + 1]))
  }
}

// It is or was spoiled, and if it's another change's trial, that was before the next run came in.
spec fn is_out_of_way(run: Run, trial_run: Run) -> Bool {
  (not has_enough_laps(run) or run.was_spoiled)
    and (not run.spoiled_late or is_same_trial(run, trial_run))
}

spec fn is_same_trial(run: Run, other: Run) -> Bool {
  run.trial is some(one)
    and other.trial is some(two)
    and one.adjustment == two.adjustment
    and run.setup == other.setup
}

spec fn is_bracketed(comparison: Comparison, runs: [Run], criteria: Criteria) -> Bool {
  Comparison { before, trial, after, estimate } = comparison
  is_comparable(criteria, runs, before, trial, after)
    and is_exact(comparison, runs, criteria)
    and runs[before].setup == runs[after].setup
    and estimate == estimate_of(runs[before], runs[trial], runs[after], criteria)
}

// Just the days that refuel are judged at like fuel.
spec fn estimate_of(before: Run, trial: Run, after: Run, criteria: Criteria) -> Estimate {
  if criteria.at_like_fuel {
    like_fuel.estimate(before.outing(), trial.outing(), after.outing())
  } else {
    drift.estimate(before.clean_laps(), trial.clean_laps(), after.clean_laps())
  }
}

spec fn has_enough_laps(run: Run) -> Bool { run.laps.count(lap => not lap.obstructed) >= 3 }

spec fn is_supported(line: Line, runs: [Run], criteria: Criteria) -> Bool {
  line.comparisons.size >= 1
    and line.worth == verdict.judge(
      line.comparisons.map(each => each.estimate),
      line.holds_both_ways,
      criteria.min_gain_ms,
    )
    and line.holds_both_ways == are_shared_runs_slower(line.comparisons, runs, criteria)
    and (line.worth.verdict is not :accepted or line.holds_both_ways)
    and every comparison in line.comparisons {
      is_bracketed(comparison, runs, criteria)
        and runs[comparison.before].setup == line.baseline
        and runs[comparison.trial].setup == line.tried
        and (line.worth.verdict is not :accepted or comparison.estimate.gain_ms > 0)
    }
    and any comparison in line.comparisons {
      runs.get(comparison.trial)?.trial?.adjustment == line.adjustment
    }
}

// A baseline run that closes one comparison and opens the next is at least 1 ms slower than the
// straight line between their trials.
spec fn are_shared_runs_slower(line: [Comparison], runs: [Run], criteria: Criteria) -> Bool {
  opaque

  claim if line.size == 1 { result }

  every i in 1..line.size {
    (first, shared_run, second) = (line[i - 1].trial, line[i - 1].after, line[i].trial)
    if shared_run == line[i].before {
      max(first, max(shared_run, second)) < runs.size
        and estimate_of(runs[first], runs[shared_run], runs[second], criteria).gain_ms <= -1
    }
  }
}

spec fn is_exact(comparison: Comparison, runs: [Run], criteria: Criteria) -> Bool {
  opaque
  Comparison { before, trial, after, estimate } = comparison
  before < trial < after < runs.size
    and every start_ms: Int, track_rate: Int, fuel_rate: Int, worth_ms: Int {
      if (fuel_rate == 0 or criteria.at_like_fuel)
          and drifts_steadily(runs[before], start_ms, track_rate, fuel_rate)
          and drifts_steadily(runs[trial], start_ms - worth_ms, track_rate, fuel_rate)
          and drifts_steadily(runs[after], start_ms, track_rate, fuel_rate) {
        estimate.gain_ms == worth_ms
      }
    }
}

// The times of its unobstructed laps move by `track_rate` for each lap that the car had driven that
// day, and by `fuel_rate` for each of those in this run.
spec fn drifts_steadily(run: Run, start_ms: Int, track_rate: Int, fuel_rate: Int) -> Bool {
  every i, lap in run.laps {
    lap.obstructed
      or lap.time_ms == start_ms + track_rate * (run.out_lap + 1 + i) + fuel_rate * (1 + i)
  }
}

spec fn stands_on(line: Line, start: Setup, earlier: [Line]) -> Bool {
  line.baseline == start or any other in earlier {
    other.worth.verdict is :accepted and other.tried == line.baseline
  }
}

// The trial is compared, or else a later run of it is, with a baseline run no later than `after`.
spec fn has_trial(compared: [Comparison], runs: [Run], trial: Size, after: Size) -> Bool {
  any comparison in compared {
    trial <= comparison.trial < comparison.after <= after < runs.size
      and runs[comparison.trial].setup == runs[trial].setup
      and runs[comparison.after].setup == runs[after].setup
  }
}

// It's the starting setup, or one that a change was accepted for, on trials before that one.
spec fn was_reached(setup: Setup, trial: Int, start: Setup, lines: [Line]) -> Bool {
  setup == start or any line in lines {
    line.worth.verdict is :accepted and line.tried == setup and last_trial(line) < trial
  }
}

spec fn last_trial(line: Line) -> Int { line.comparisons.last()?.trial else -1 }

spec fn are_ascending(compared: [Comparison]) -> Bool {
  every j in 0..compared.size, i in 0..j { compared[i].trial < compared[j].trial }
}

spec fn are_in_order(lines: [Line]) -> Bool {
  (every line in lines { are_ascending(line.comparisons) })
    and every j in 0..lines.size, i in 0..j { last_trial(lines[i]) < last_trial(lines[j]) }
}

// ## What a mark can't undo

pub spec fn stay_comparable(criteria: Criteria, earlier: [Run], runs: [Run]) -> Bool {
  every before: Size, trial: Size, after: Size {
    if is_comparable(criteria, earlier, before, trial, after)
        and are_usable(runs, before, trial, after) {
      is_comparable(criteria, runs, before, trial, after)
    }
  }
}

// Each trial of another change than the `marked` one can be compared with just the same runs.
pub spec fn spares_others(criteria: Criteria, earlier: [Run], runs: [Run], marked: Int) -> Bool {
  every before: Size, trial: Size, after: Size {
    if 0 <= marked < earlier.size
        and trial < earlier.size
        and not is_same_trial(earlier[trial], earlier[marked]) {
      is_comparable(criteria, runs, before, trial, after)
        == is_comparable(criteria, earlier, before, trial, after)
    }
  }
}

// A change is still listed if a comparison of it is unspoiled, and its baseline is still accepted.
pub spec fn stay_listed(earlier: Findings, found: Findings, start: Setup, runs: [Run]) -> Bool {
  every line in earlier.lines, comparison in line.comparisons {
    Comparison { before, trial, after, .. } = comparison
    if are_usable(runs, before, trial, after)
        and was_reached(line.baseline, trial, start, found.lines) {
      any other in found.lines {
        other.baseline == line.baseline
          and other.tried == line.tried
          and has_trial(other.comparisons, runs, trial, after)
      }
    }
  }
}

spec fn are_usable(runs: [Run], before: Size, trial: Size, after: Size) -> Bool {
  before < trial < after < runs.size
    and has_enough_laps(runs[before])
    and has_enough_laps(runs[trial])
    and has_enough_laps(runs[after])
}

pub proof fn comparable_stay_listed(brief: Brief, earlier: [Run], runs: [Run]) {
  require stay_comparable(brief.criteria(), earlier, runs)
  require earlier.size == runs.size and every at, run in earlier { runs[at].setup == run.setup }
  claim if review(brief, earlier) returns was and review(brief, runs) returns found {
    stay_listed(was, found, brief.starting_setup(), runs)
  }

  if review(brief, earlier) returns was and review(brief, runs) returns found {
    prove every line in was.lines, comparison in line.comparisons {
      Comparison { before, trial, after, .. } = comparison
      if are_usable(runs, before, trial, after) {
        is_comparable(brief.criteria(), runs, before, trial, after)
          and runs[after].setup == line.baseline
          and runs[trial].setup == line.tried
      }
    }

    prove every other in found.lines, trial: Size, after: Size {
      if has_trial(other.comparisons, runs, trial, after) {
        other.baseline == runs[after].setup and other.tried == runs[trial].setup
      }
    }
  }
}
