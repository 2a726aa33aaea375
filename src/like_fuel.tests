import random

// A run whose laps at those places count, and take the time that `time_ms` gives for a place.
fn outing(out_lap: Int, places: [Int], time_ms: fn(Int) -> Int) -> Outing {
  laps = places.map(place => CleanLap { number: out_lap + place, ms: time_ms(place) })
  Outing { out_lap, laps }
}

// The track gains 10 ms a lap, and the fuel 60.
fn steady(out_lap: Int, places: [Int], worth_ms: Int = 0) -> Outing {
  outing(out_lap, places, place => 90_000 - 10 * (out_lap + place) - 60 * place - worth_ms)
}

// Three or more of a run's laps, anywhere in the longest run.
fn random_places(edit rng: random.Rng) -> List<Int> {
  var places = List.filled_by(rng.between(3, 60), i => i + 1)
  rng.shuffle(edit places)
  places.first_items(rng.between(3, places.size)).sorted()
}

test "a slower trial whose heavy laps were obstructed still shows its loss" {
  (before, after) = (steady(0, [1, 2, 3, 4, 5]), steady(14, [1, 2, 3, 4, 5]))
  trial = steady(7, [3, 4, 5], worth_ms: -30)
  expect drift.estimate(before.laps, trial.laps, after.laps).gain_ms == 30
  expect estimate(before, trial, after)
    == Estimate { gain_ms: -30, margin_ms: 0, outright_ms: -100 }
}

test "steady fuel and track give the exact worth, and no margin, whichever laps count" (seed: u64) {
  var rng = random.new(seed)
  for _ in 0..100 {
    (track_rate, fuel_rate) = (rng.between(-50, 50), rng.between(-9_000, 9_000))
    worth_ms = rng.between(-1_000, 1_000)
    first = rng.below(30_000)
    out_laps = [first, first + rng.between(62, 200), first + rng.between(262, 400)]
    runs = List.filled_by(3, at => outing(out_laps[at], random_places(edit rng), place => {
      pace_ms = 1_800_000 - if at == 1 { worth_ms } else { 0 }
      pace_ms + track_rate * (out_laps[at] + place) + fuel_rate * place
    }))

    drift_ms = min(track_rate * (first - out_laps[1]), track_rate * (out_laps[2] - out_laps[1]))
    expect estimate(runs[0], runs[1], runs[2])
      == Estimate { gain_ms: worth_ms, margin_ms: 0, outright_ms: worth_ms + drift_ms }
  }
}

test "where the same laps count in each run, the gains are those of the plain line" (seed: u64) {
  var rng = random.new(seed)
  for _ in 0..100 {
    places = random_places(edit rng)
    runs = [0, rng.between(62, 200), rng.between(262, 31_000)].map(out_lap => {
      outing(out_lap, places, _ => rng.between(1_000, 3_600_000))
    })

    found = estimate(runs[0], runs[1], runs[2])
    plain = drift.estimate(runs[0].laps, runs[1].laps, runs[2].laps)
    expect (found.gain_ms, found.outright_ms) == (plain.gain_ms, plain.outright_ms)
  }
}

// The slope is 0, and the laps' variance is 3 * 15,000 / 5. The gain's is 9,000 * (1/3 + 1/12 +
// 1/12), and moving the trial three laps adds 9,000 * 3² / 6. Their roots are 67.1 and 134.2.
test "the margin widens with how far the trial has to be moved" {
  (places, margin) = each(([1, 2, 3], 168), ([4, 5, 6], 335))
  runs = [(0, [1, 2, 3]), (8, places), (16, [1, 2, 3])].map(((out_lap, counted)) => {
    outing(out_lap, counted, place => if place % 3 == 2 { 90_150 } else { 90_000 })
  })

  expect estimate(runs[0], runs[1], runs[2]).margin_ms == margin
}

test "luck alone seldom gives a gain beyond the margin, however far the trial is moved" {
  first_place = each(1, 3, 20)
  var rng = random.new(1), lucky = 0
  for _ in 0..7_000 {
    runs = List.filled_by(3, at => {
      places = List.filled_by(5, i => i + if at == 1 { first_place } else { 1 })
      outing(30 * at, places, place => {
        90_000 - 300 * at - 70 * place + rng.below(200) + rng.below(200) + rng.below(200)
      })
    })

    found = estimate(runs[0], runs[1], runs[2])
    if found.gain_ms > found.margin_ms { lucky += 1 }
  }

  expect 50 <= lucky <= 150
}

test "the longest runs, the farthest apart and with the steepest times, give an estimate" {
  every_place = List.filled_by(60, i => i + 1)
  places: List<Int> = each(every_place, [1, 2, 3], [58, 59, 60])
  steep = outing(62, places, place => if place <= places[places.size / 2 - 1] {
    1_000
  } else {
    3_600_000
  })

  runs = [0, 30_938].map(out_lap => {
    outing(out_lap, every_place, place => if place <= 30 { 1_000 } else { 3_600_000 })
  })

  found = estimate(runs[0], steep, runs[1])
  expect found.margin_ms > 0 and (found.gain_ms == 0) == (places == every_place)
}
