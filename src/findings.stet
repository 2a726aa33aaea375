// What the runs so far say about each change, and which setup is the baseline now.
//
// No finding is stored. Each is worked out from the laps each time, so that a lap that's marked as
// obstructed later on drops out of every estimate and verdict.
import ./brief { Brief }
import ./chains { Chain }
import ./comparisons { Comparison, has_trial, is_comparable, is_exact, is_soon_after }
import ./lines { Line, are_in_order, is_supported, judged, last_trial }
import ./runs { Run, are_as_named }
import ./setup { Setup }

// `lines` are in the order that they were last compared. The `best` setup is the baseline.
pub data Findings { lines: List<Line>, best: Chain }

// The kept lines are those that lead to the best setup.
pub fn Findings.is_kept(self, at: Size) -> Bool { @best.links.has(at) }

pub fn review(brief: Brief, runs: [Run]) -> Findings {
  spec criteria = brief.criteria()

  // Every change was compared with baseline runs on both sides of it, and judged on just that.
  claim every line in result.lines { is_supported(line, runs, criteria) }

  // No trial is compared with a baseline run that's over 30 idle minutes from it.
  claim every line in result.lines, comparison in line.comparisons {
    Comparison { before, trial, after, .. } = comparison
    is_soon_after(criteria, runs, before, trial, trial)
      and is_soon_after(criteria, runs, trial, after, trial)
  }

  // An accepted line has no comparison that found its change no faster. Another line of it may.
  claim every line in result.lines, comparison in line.comparisons {
    if line.worth.verdict is :accepted { comparison.estimate.gain_ms > 0 }
  }

  // Where the track changed steadily, and on a day that refuels the fuel did too, a comparison
  // gives the change's exact worth. So there, no line accepts a change that isn't really faster.
  claim every line in result.lines, comparison in line.comparisons {
    is_exact(comparison, runs, criteria)
  }

  // Every trial with baseline runs on both sides is listed, if an acceptance led to its baseline.
  claim every before: Size, trial: Size, after: Size {
    if is_comparable(criteria, runs, before, trial, after)
        and was_reached(runs[after].setup, trial, brief.starting_setup(), result.lines) {
      any line in result.lines { has_trial(line.comparisons, runs, trial, after) }
    }
  }

  // No trial counts twice in a line, and the lines are in the order they were last compared.
  claim are_in_order(result.lines)

  // A change's setting, `from` and `to` are the one difference between the setups compared.
  claim if are_as_named(runs) {
    every line in result.lines { line.adjustment.is_all_between(line.baseline, line.tried) }
  }

  // The baseline moves only by accepted changes, each of which was tested on top of the one before.
  claim chains.is_chain(result.best, brief.starting_setup(), result.lines)
  claim every at, line in result.lines {
    stands_on(line, brief.starting_setup(), result.lines[..at])
  }

  // A change that's kept has no later line that rejects it on the same baseline.
  claim every at in result.best.links, later in at + 1..result.lines.size {
    (kept, line) = (result.lines[at], result.lines[later])
    if line.baseline == kept.baseline and line.tried == kept.tried {
      line.worth.verdict is not :rejected
    }
  }

  // No other chain of such changes gains more, or as much and was compared later.
  claim chains.gains_most(result.best, brief.starting_setup(), result.lines)
  claim chains.wins_ties(result.best, brief.starting_setup(), result.lines)

  // Unless it's the one that the car came with, it's a setup that the car has really run.
  claim result.best.setup == brief.starting_setup()
    or any run in runs { run.setup == result.best.setup }

  start = brief.starting_setup()
  lines = standing(start, judged(brief.criteria(), runs))
  Findings { best: chains.best(start, lines), lines }
}

// Leaves out what was tested on top of an acceptance that a late mark has since overturned.
fn standing(start: Setup, take lines: List<Line>) -> List<Line> {
  proved require are_in_order(lines)
  claim are_in_order(result)
  claim every line in result { (old lines).has(line) }
  claim every at, line in result { stands_on(line, start, result[..at]) }
  claim every line in old lines {
    if was_reached(line.baseline, last_trial(line), start, result) { result.has(line) }
  }

  var listed = List<Line>()
  for line in take lines {
    if line.baseline == start or listed.any(earlier => earlier.leads_to(line.baseline)) {
      listed.push(line)
    }
  }

  listed
}

// ## What the claims mean

spec fn stands_on(line: Line, start: Setup, earlier: [Line]) -> Bool {
  line.baseline == start or any other in earlier {
    other.worth.verdict is :accepted and other.tried == line.baseline
  }
}

// It's the starting setup, or one that a change was accepted for, on trials before that one.
pub spec fn was_reached(setup: Setup, trial: Int, start: Setup, lines: [Line]) -> Bool {
  setup == start or any line in lines {
    line.worth.verdict is :accepted and line.tried == setup and last_trial(line) < trial
  }
}
