import random

fn laps_from(first: Int, times: [Int]) -> List<CleanLap> {
  List.filled_by(times.size, i => CleanLap { number: first + i, ms: times[i] })
}

test "a slower setup that only looks faster on an improving track shows a loss" {
  before = laps_from(1, [90_000, 89_950, 89_900])
  trial = laps_from(6, [89_850, 89_800, 89_750])
  after = laps_from(11, [89_500, 89_450, 89_400])
  expect estimate(before, trial, after)
    == Estimate { gain_ms: -100, margin_ms: 0, outright_ms: -350 }
}

test "the nearer baseline run weighs more" {
  before = laps_from(1, [90_000, 90_100, 90_200])
  trial = laps_from(6, [90_300, 90_400, 90_500])
  after = laps_from(21, [92_000, 92_100, 92_200])
  expect estimate(before, trial, after)
    == Estimate { gain_ms: 200, margin_ms: 0, outright_ms: -300 }
}

// The laps' variance is 10,000, so the gain's is 10,000 * (1/3 + 1/12 + 1/12), and its root is
// 70.7.
test "scattered laps give a margin" {
  times = [89_900, 90_100, 90_000]
  expect estimate(laps_from(1, times), laps_from(6, times), laps_from(11, times)).margin_ms == 177
}

test "luck alone seldom gives a gain beyond the margin" {
  var rng = random.new(1), lucky = 0
  for _ in 0..7_000 {
    runs = List.filled_by(3, run => List.filled_by(5, lap => {
      number = 7 * run + lap
      CleanLap {
        number,
        ms: 90_000 - 40 * number + rng.below(200) + rng.below(200) + rng.below(200),
      }
    }))

    found = estimate(runs[0], runs[1], runs[2])
    if found.gain_ms > found.margin_ms { lucky += 1 }
  }

  expect 50 <= lucky <= 150
}
