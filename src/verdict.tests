// A comparison on a track that didn't change.
fn seen(gain_ms: Int, margin_ms: Int) -> Estimate {
  Estimate { gain_ms, margin_ms, outright_ms: gain_ms }
}

fn verdict_of(estimates: [Estimate]) -> Verdict { judge(estimates, true, 50).verdict }

test "a gain has to reach the engineer's minimum, and pass the margin" {
  expect verdict_of([seen(50, 0)]) == :accepted
  expect verdict_of([seen(49, 0)]) == :rejected
  expect verdict_of([seen(101, 100)]) == :accepted
  expect verdict_of([seen(100, 100)]) == :undecided
}

test "a change is dropped once a worthwhile gain is unlikely" {
  expect verdict_of([seen(-300, 100)]) == :rejected
  expect verdict_of([seen(-1, 100)]) == :rejected
  expect verdict_of([seen(0, 100)]) == :undecided
}

test "repeats narrow the margin, and stop after three comparisons" {
  expect judge([seen(90, 100), seen(70, 100)], true, 50)
    == Worth { gain_ms: 80, margin_ms: 76, verdict: :accepted }
  expect verdict_of([seen(50, 100), seen(50, 100)]) == :undecided
  expect verdict_of([seen(50, 100), seen(50, 100), seen(50, 100)]) == :inconclusive
}

test "a gain that rests on the drift correction has to be seen twice" {
  corrected = Estimate { gain_ms: 400, margin_ms: 50, outright_ms: 0 }
  expect verdict_of([corrected]) == :undecided
  expect verdict_of([corrected, corrected]) == :accepted
  expect verdict_of([corrected, seen(10, 50)]) == :undecided
  expect verdict_of([corrected, seen(10, 50), seen(10, 50)]) == :inconclusive
}

test "a shared baseline run that isn't slower than its trials holds up an acceptance, and no more" {
  (gain, loss) = (seen(200, 50), seen(-200, 50))
  expect judge([gain, gain], true, 50) == Worth { gain_ms: 200, margin_ms: 38, verdict: :accepted }
  expect judge([gain, gain], false, 50)
    == Worth { gain_ms: 200, margin_ms: 38, verdict: :undecided }
  expect judge([gain, gain, gain], true, 50).verdict == :accepted
  expect judge([gain, gain, gain], false, 50).verdict == :inconclusive
  expect judge([loss, loss], false, 50).verdict == :rejected
}
