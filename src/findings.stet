// What the runs so far say about each change, and which setup is the baseline now.
//
// Nothing here is stored. It's worked out from the laps each time, so that a lap that's marked as
// obstructed later on drops out of every estimate and verdict.
import ./brief { Brief }
import ./drift { Estimate }
import ./runs { Run }
import ./setup { Adjustment, Setup }
import ./verdict { Worth }

// `before`, `trial` and `after` are positions in the day's runs.
pub data Comparison { before: Size, trial: Size, after: Size, estimate: Estimate }

pub data Change {
  baseline: Setup,
  tried: Setup,
  adjustment: Adjustment,
  comparisons: List<Comparison>,
  worth: Worth,
}

pub data Findings { changes: List<Change>, baseline: Setup }

pub fn review(brief: Brief, runs: [Run]) -> Findings {
  // Every change was compared with baseline runs on both sides of it, and judged on just that.
  claim every change in result.changes { is_supported(change, runs, brief) }

  // The baseline moves only by accepted changes, each of which was tested on the baseline that the
  // ones before it left.
  claim result.baseline == baseline_after(brief, result.changes)
  claim is_chain(brief, result.changes)

  var changes = List<Change>()
  for comparison in comparisons(runs) {
    invariant every change in changes { is_supported(change, runs, brief) }
    invariant is_chain(brief, changes)

    baseline = runs[comparison.before].setup
    tried = runs[comparison.trial].setup
    var all: List<Comparison> = [comparison]
    if changes.last() is some(last) and last.baseline == baseline and last.tried == tried {
      all = last.comparisons + all
      _ = changes.pop()
    } else if baseline != current_baseline(brief, changes) {
      // This was tested on top of a change that a late mark has since overturned.
      continue
    }

    trial = runs[comparison.trial].trial else panic("a comparison has a trial in its middle")
    worth = verdict.judge(all.map(each => each.estimate), brief.min_gain_ms)
    changes.push(Change { baseline, tried, adjustment: trial.adjustment, comparisons: all, worth })
  }

  Findings { baseline: current_baseline(brief, changes), changes }
}

fn current_baseline(brief: Brief, changes: [Change]) -> Setup {
  last = changes.last() else return brief.starting_setup()
  if last.worth.verdict is :accepted { last.tried } else { last.baseline }
}

// Finds each trial whose nearest usable runs on both sides are of its baseline.
fn comparisons(runs: [Run]) -> List<Comparison> {
  claim every comparison in result { is_bracketed(comparison, runs) }

  var found = List<Comparison>()
  for trial, run in runs {
    adjustment = run.trial?.adjustment else continue
    before = runs[..trial].find_last_where(other => other.is_usable()) else continue
    after = trial + 1 + (runs[trial + 1..].find_where(other => other.is_usable()) else continue)
    (opening, closing) = (runs[before], runs[after])
    baseline = setup.adjusted(run.setup, adjustment.undone())
    if run.is_usable()
        and opening.is_baseline_of(baseline)
        and closing.is_baseline_of(baseline)
        and opening.stint == run.stint
        and closing.stint == run.stint {
      estimate = drift.estimate(opening.clean_laps(), run.clean_laps(), closing.clean_laps())
      found.push(Comparison { before, trial, after, estimate })
    }
  }

  found
}

// ## What the claims mean

spec fn is_bracketed(comparison: Comparison, runs: [Run]) -> Bool {
  Comparison { before, trial, after, estimate } = comparison
  before < trial < after < runs.size
    and runs[before].trial is none
    and runs[trial].trial is not none
    and runs[after].trial is none
    and runs[before].setup == runs[after].setup
    and runs[before].stint == runs[trial].stint == runs[after].stint
    and has_enough_laps(runs[before])
    and has_enough_laps(runs[trial])
    and has_enough_laps(runs[after])
    and estimate == drift.estimate(
      runs[before].clean_laps(),
      runs[trial].clean_laps(),
      runs[after].clean_laps(),
    )
}

spec fn has_enough_laps(run: Run) -> Bool { run.laps.count(lap => not lap.obstructed) >= 3 }

spec fn is_supported(change: Change, runs: [Run], brief: Brief) -> Bool {
  change.comparisons.size >= 1
    and change.worth
      == verdict.judge(change.comparisons.map(each => each.estimate), brief.min_gain_ms)
    and every comparison in change.comparisons {
      is_bracketed(comparison, runs)
        and runs[comparison.before].setup == change.baseline
        and runs[comparison.trial].setup == change.tried
    }
}

spec fn kept_setup(change: Change) -> Setup {
  if change.worth.verdict is :accepted { change.tried } else { change.baseline }
}

spec fn baseline_after(brief: Brief, changes: [Change]) -> Setup {
  if changes.size == 0 { brief.starting_setup() } else { kept_setup(changes[changes.size - 1]) }
}

spec fn is_chain(brief: Brief, changes: [Change]) -> Bool {
  every i, change in changes {
    change.baseline == if i == 0 { brief.starting_setup() } else { kept_setup(changes[i - 1]) }
  }
}
