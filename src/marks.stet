// Marks a lap as obstructed after its run was submitted, or takes that mark back.
//
// Every finding is worked out afresh from the laps, so a mark could undo comparisons and lines that
// it has nothing to do with. To prevent that, it leaves two notes in the runs: their `grouping`
// into lines as they were before it, and the marked run's `spoiling`.
import ./brief { Brief, Criteria }
import ./comparisons {
  Comparison, has_enough_laps, has_trial, is_comparable, is_same_trial, is_soon_after,
}
import ./findings { Findings, review, was_reached }
import ./lines
import ./runs { Run, are_enough, are_kept }
import ./setup { Setup }

// `at` and `lap` are the positions of the run and of its lap.
pub fn mark(criteria: Criteria, edit runs: List<Run>, at: Size, lap: Size, obstructed: Bool) {
  require at < runs.size and lap < runs[at].laps.size
  claim stay_comparable(criteria, old runs, runs)
  claim if (old runs)[at].trial is not none { spares_others(criteria, old runs, runs, at) }

  lines.settle(criteria, edit runs)
  is_late = at + 1 < runs.size
  edit run = runs[at]

  // A Run can't be spoiled without saying so, so it gets the marked laps last.
  var laps = copy run.laps
  laps[lap].obstructed = obstructed
  if run.spoiling is :unspoiled and not are_enough(laps) {
    run.spoiling = if is_late { :late } else { :in_time }
  }

  run.laps = laps
  proof pauses_stay(criteria, old runs, runs)
}

// ## What a mark can't undo

pub spec fn stay_comparable(criteria: Criteria, earlier: [Run], runs: [Run]) -> Bool {
  every before: Size, trial: Size, after: Size {
    if is_comparable(criteria, earlier, before, trial, after)
        and are_usable(runs, before, trial, after) {
      is_comparable(criteria, runs, before, trial, after)
    }
  }
}

// Each trial of another change than the `marked` one can be compared with just the same runs.
pub spec fn spares_others(criteria: Criteria, earlier: [Run], runs: [Run], marked: Int) -> Bool {
  every before: Size, trial: Size, after: Size {
    if 0 <= marked < earlier.size
        and trial < earlier.size
        and not is_same_trial(earlier[trial], earlier[marked]) {
      is_comparable(criteria, runs, before, trial, after)
        == is_comparable(criteria, earlier, before, trial, after)
    }
  }
}

// A change is still listed if a comparison of it is unspoiled, and its baseline is still accepted.
pub spec fn stay_listed(earlier: Findings, found: Findings, start: Setup, runs: [Run]) -> Bool {
  every line in earlier.lines, comparison in line.comparisons {
    Comparison { before, trial, after, .. } = comparison
    if are_usable(runs, before, trial, after)
        and was_reached(line.baseline, trial, start, found.lines) {
      any other in found.lines {
        other.baseline == line.baseline
          and other.tried == line.tried
          and has_trial(other.comparisons, runs, trial, after)
      }
    }
  }
}

spec fn are_usable(runs: [Run], before: Size, trial: Size, after: Size) -> Bool {
  before < trial < after < runs.size
    and has_enough_laps(runs[before])
    and has_enough_laps(runs[trial])
    and has_enough_laps(runs[after])
}

// A mark moves no run in time, so every pause is as long as it was.
proof fn pauses_stay(criteria: Criteria, earlier: [Run], runs: [Run]) {
  require earlier.size == runs.size and are_kept(earlier, runs)
  claim every first: Int, last: Int, trial: Int {
    is_soon_after(criteria, runs, first, last, trial)
      == is_soon_after(criteria, earlier, first, last, trial)
  }
}

pub proof fn comparable_stay_listed(brief: Brief, earlier: [Run], runs: [Run]) {
  require stay_comparable(brief.criteria(), earlier, runs)
  require earlier.size == runs.size and every at, run in earlier { runs[at].setup == run.setup }
  claim if review(brief, earlier) returns was and review(brief, runs) returns found {
    stay_listed(was, found, brief.starting_setup(), runs)
  }

  if review(brief, earlier) returns was and review(brief, runs) returns found {
    prove every line in was.lines, comparison in line.comparisons {
      Comparison { before, trial, after, .. } = comparison
      if are_usable(runs, before, trial, after) {
        is_comparable(brief.criteria(), runs, before, trial, after)
          and runs[after].setup == line.baseline
          and runs[trial].setup == line.tried
      }
    }

    prove every other in found.lines, trial: Size, after: Size {
      if has_trial(other.comparisons, runs, trial, after) {
        other.baseline == runs[after].setup and other.tried == runs[trial].setup
      }
    }
  }
}
