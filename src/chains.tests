import ./setup { Adjustment, Value }
import ./verdict { Verdict, Worth }

type Position = Int where 0 <= it <= 3
type Gain = Int where 1 <= it <= 3
type Unaccepted = Verdict where it is not :accepted
data Move { from: Position, to: Position, gain_ms: Gain, is_accepted: Bool, otherwise: Unaccepted }

fn line_of(move: Move) -> Line {
  (from, to) = (Value(move.from), Value(move.to))
  verdict: Verdict = if move.is_accepted { :accepted } else { move.otherwise }
  Line {
    baseline: [from],
    tried: [to],
    adjustment: Adjustment { setting: 0, from, to },
    comparisons: [],
    holds_both_ways: true,
    worth: Worth { gain_ms: move.gain_ms, margin_ms: 0, verdict },
  }
}

// Lists every chain, with no regard to its gain. A rejection ends those that have its change so
// far.
fn all_chains(lines: [Line]) -> List<Chain> {
  var all: List<Chain> = [Chain { setup: [0] }]
  for at, line in lines {
    for chain in copy all {
      if line.worth.verdict is :accepted and line.baseline == chain.setup {
        gain_ms = chain.gain_ms + line.worth.gain_ms
        all.push(Chain { links: chain.links + [at], setup: line.tried, gain_ms })
      }
    }

    if line.worth.verdict is :rejected {
      all.retain(chain => not chain.links.any(link => lines[link].adjustment == line.adjustment))
    }
  }

  all
}

test "the best chain gains the most, and on a tie has the latest changes" (moves: List<Move>) {
  lines = moves.first_items(10).map(line_of)
  expect best([0], lines) == all_chains(lines).max_by(it => (it.gain_ms, it.links.reversed()))
}
