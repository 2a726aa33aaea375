// Decides whether a change is a real gain, from the comparisons that it has had so far.
import ./brief { MinGainMs }
import ./drift { Estimate }

pub const max_comparisons = 3

// An `undecided` change is compared again. One that's still too close to call after
// `max_comparisons` is `inconclusive`, and isn't kept.
pub type Verdict = accepted | rejected | undecided | inconclusive

pub data Worth { gain_ms: Int, margin_ms: Int, verdict: Verdict }

// Drift that curves fakes the same gain in every repeat. But it also flatters a baseline run
// between two trials, which a real gain leaves slower than they are. The change `holds_both_ways`
// if each baseline run that two of its comparisons share is slower.
pub fn judge(estimates: [Estimate], holds_both_ways: Bool, min_gain_ms: MinGainMs) -> Worth {
  require not estimates.is_empty()
  claim if result.verdict is :accepted {
    result.gain_ms >= min_gain_ms and result.gain_ms > result.margin_ms
  }

  // A change that any comparison found to be no faster is never accepted.
  claim if result.verdict is :accepted {
    every estimate in estimates { estimate.gain_ms > 0 }
  }

  // Nor is one with a shared baseline run that's no slower than its trials.
  claim if result.verdict is :accepted { holds_both_ways }

  // The reported gain lies among those that the comparisons found.
  claim any estimate in estimates { estimate.gain_ms <= result.gain_ms }
  claim any estimate in estimates { estimate.gain_ms >= result.gain_ms }

  // Repeats come to an end.
  claim if result.verdict is :undecided { estimates.size < 3 }

  gains = estimates.map(estimate => estimate.gain_ms)
  gain_ms = gains.sum() / gains.size
  least = gains.min() else panic("there's an estimate")
  most = gains.max() else panic("there's an estimate")
  prove least * gains.size <= gains.sum() <= most * gains.size

  // Comparisons that disagree show that the track didn't change steadily, so they widen the margin.
  margin_ms = max(scatter_margin_ms(estimates), most - least)

  // One sudden change in the track can fake a corrected gain, but can't make a trial beat both of
  // its baseline runs. So a gain that rests on the correction has to be seen twice.
  is_confirmed = estimates.size > 1 or estimates[0].outright_ms > margin_ms

  is_clear_gain = gain_ms >= min_gain_ms and gain_ms > margin_ms
  verdict: Verdict = if is_clear_gain and is_confirmed and holds_both_ways {
    :accepted
  } else if gain_ms + margin_ms / 2 < min_gain_ms {
    // Half the margin is enough here. Dropping a small gain costs less than keeping a loss, and
    // each repeat takes two runs.
    :rejected
  } else if estimates.size < max_comparisons {
    :undecided
  } else {
    :inconclusive
  }

  Worth { gain_ms, margin_ms, verdict }
}

// The margin of the comparisons' mean. A repeat usually opens with the run that closed the one
// before, which makes a sixth of their variance common to both, so that's counted in.
fn scatter_margin_ms(estimates: [Estimate]) -> Int {
  var variance = estimates.sum(estimate => estimate.margin_ms.pow(2))
  for i in 1..estimates.size {
    variance += 2 * estimates[i - 1].margin_ms * estimates[i].margin_ms / 6
  }

  variance.isqrt() / estimates.size
}
