// Works out what a trial run was worth on a day that refuels.
//
// The car gets lighter through each run, and is heavy again for the next, so a run's mean time
// depends on which of its laps count. The slope of the times within the runs says by how much. Each
// run is moved along that slope to the same lap since its refuel, and the gain is then how far the
// trial lies below the straight line between the two baseline runs.
//
// A test checks this gain against drift.stet's, so the two don't share their sums or their
// arithmetic.
import ./drift { CleanLap, Estimate }

// A run's clean laps, and how many laps the car had driven that day when it was refueled for it.
pub data Outing { out_lap: Int, laps: List<CleanLap> }

// Each run needs at least two laps, and the runs have to be in the order that they were driven.
pub fn estimate(before: Outing, trial: Outing, after: Outing) -> Estimate {
  // However fast the track changes and the fuel burns, and whichever laps are missing, a change
  // that takes `worth` off every lap is estimated at just that. So a bad one never shows a gain.
  claim every start: Int, track_rate: Int, fuel_rate: Int, worth: Int {
    if before.is_steady(start, track_rate, fuel_rate, 0)
        and trial.is_steady(start, track_rate, fuel_rate, worth)
        and after.is_steady(start, track_rate, fuel_rate, 0) {
      result.gain_ms == worth
    }
  }

  (first, middle, last) = (place_sums(before), place_sums(trial), place_sums(after))
  slope = common_slope(first, middle, last)
  faster_ms = min(first.mean_ms_like(middle, slope), last.mean_ms_like(middle, slope))
  Estimate {
    gain_ms: gain_ms(first, middle, last, slope),
    margin_ms: margin_ms(before, trial, after, slope),
    outright_ms: faster_ms - middle.ms / middle.count,
  }
}

// The sums over a run's clean laps, where a lap's place is how many laps it came after the refuel.
data PlaceSums {
  out_lap: Int,
  count: Int,
  places: Int,
  ms: Int,
  spread: Int,  // the variance of the places, multiplied by the count twice to keep it whole
  trend: Int,   // their covariance with the times, likewise
}

fn place_sums(run: Outing) -> PlaceSums {
  claim result.are_of(run)
  claim every start: Int, track_rate: Int, fuel_rate: Int, worth: Int {
    if run.is_steady(start, track_rate, fuel_rate, worth) {
      result.is_steady(start, track_rate, fuel_rate, worth)
    }
  } by {
    if run.is_steady(start, track_rate, fuel_rate, worth) {
      spec (at_refuel, rate) = (start - worth + track_rate * run.out_lap, track_rate + fuel_rate)
      prove result.is_on(at_refuel, rate) by { sums_on_line(run, result, at_refuel, rate) }
    }
  }

  Outing { out_lap, laps } = run
  count = laps.size
  places = laps.sum(lap => lap.number - out_lap)
  ms = laps.sum(lap => lap.ms)
  squares = laps.sum(lap => (lap.number - out_lap) * (lap.number - out_lap))
  products = laps.sum(lap => (lap.number - out_lap) * lap.ms)
  PlaceSums {
    out_lap,
    count,
    places,
    ms,
    spread: count * squares - places * places,
    trend: count * products - places * ms,
  }
}

// Within a run, lap times move by `ms` every so many `laps`, from the fuel and the track together.
data Slope { ms: Int, laps: Int }

// The least-squares slope of three parallel lines, one through each run.
fn common_slope(a: PlaceSums, b: PlaceSums, c: PlaceSums) -> Slope {
  claim every track_rate: Int, fuel_rate: Int {
    if a.has_slope(track_rate + fuel_rate)
        and b.has_slope(track_rate + fuel_rate)
        and c.has_slope(track_rate + fuel_rate) {
      result.ms == (track_rate + fuel_rate) * result.laps
    }
  }

  Slope {
    ms: a.trend * b.count * c.count + b.trend * a.count * c.count + c.trend * a.count * b.count,
    laps: a.spread * b.count * c.count
      + b.spread * a.count * c.count
      + c.spread * a.count * b.count,
  }
}

// The run's total time if each lap had been at place 0, multiplied by `slope.laps` to keep it
// whole.
fn PlaceSums.at_full_load(self, slope: Slope) -> i128 {
  i128(@ms) * slope.laps - i128(@places) * slope.ms
}

// The run's mean time if its laps had been at the places of the other's.
fn PlaceSums.mean_ms_like(self, other: PlaceSums, slope: Slope) -> Int {
  moved = @at_full_load(slope) * other.count + i128(slope.ms) * other.places * @count
  Int(moved.floor_div(i128(slope.laps) * @count * other.count))
}

// Each baseline run is weighted by how near its refuel is to the trial's. The only rounding is the
// last division, toward zero.
fn gain_ms(before: PlaceSums, trial: PlaceSums, after: PlaceSums, slope: Slope) -> Int {
  require before.out_lap < after.out_lap and slope.laps > 0
  claim every start: Int, track_rate: Int, fuel_rate: Int, worth: Int {
    if before.is_steady(start, track_rate, fuel_rate, 0)
        and trial.is_steady(start, track_rate, fuel_rate, worth)
        and after.is_steady(start, track_rate, fuel_rate, 0)
        and slope.ms == (track_rate + fuel_rate) * slope.laps {
      result == worth
    }
  }

  span = after.out_lap - before.out_lap
  expected = before.at_full_load(slope) * after.count * (after.out_lap - trial.out_lap)
    + after.at_full_load(slope) * before.count * (trial.out_lap - before.out_lap)
  weight = i128(before.count) * after.count * span
  Int(
    (expected * trial.count - trial.at_full_load(slope) * weight)
      / (weight * trial.count * slope.laps)
  )
}

fn Outing.mean_place(self) -> F64 { drift.center(@laps).number - F64(@out_lap) }

fn margin_ms(before: Outing, trial: Outing, after: Outing, slope: Slope) -> Int {
  ms_per_lap = F64(slope.ms) / F64(slope.laps)
  squares = drift.scatter(before.laps, ms_per_lap)
    + drift.scatter(trial.laps, ms_per_lap)
    + drift.scatter(after.laps, ms_per_lap)
  (first, middle, last) = (F64(before.laps.size), F64(trial.laps.size), F64(after.laps.size))
  lap_variance = squares / (first + middle + last - 4.0)  // Three means and a slope were fitted.

  after_weight = F64(trial.out_lap - before.out_lap) / F64(after.out_lap - before.out_lap)
  of_means =
    drift.variance_of_means(before.laps.size, trial.laps.size, after.laps.size, after_weight)

  // The slope is in doubt too, and counts once for each lap that the trial is moved along it.
  before_weight = 1.0 - after_weight
  laps_moved =
    before_weight * before.mean_place() + after_weight * after.mean_place() - trial.mean_place()
  of_slope = laps_moved.powi(2) * first * middle * last / F64(slope.laps)

  drift.margin_for(lap_variance * (of_means + of_slope))
}

// ## What the claims mean

// Its times move by one amount for each lap of the day, and by another for each since the refuel.
// Its setup takes `worth` off each of them.
pub spec fn Outing.is_steady(
  self,
  start_ms: Int,
  track_rate: Int,
  fuel_rate: Int,
  worth: Int,
) -> Bool {
  every lap in @laps {
    lap.ms == start_ms - worth + track_rate * lap.number + fuel_rate * (lap.number - @out_lap)
  }
}

spec fn PlaceSums.is_steady(
  self,
  start_ms: Int,
  track_rate: Int,
  fuel_rate: Int,
  worth: Int,
) -> Bool {
  @is_on(start_ms - worth + track_rate * @out_lap, track_rate + fuel_rate)
}

spec fn PlaceSums.is_on(self, start_ms: Int, ms_per_lap: Int) -> Bool {
  opaque
  @ms == start_ms * @count + ms_per_lap * @places and @has_slope(ms_per_lap)
}

spec fn PlaceSums.are_of(self, run: Outing) -> Bool {
  opaque
  Outing { out_lap, laps } = run
  @out_lap == out_lap
    and @count == laps.size
    and @places == laps.sum(lap => lap.number - out_lap)
    and @ms == laps.sum(lap => lap.ms)
    and @spread
      == @count * laps.sum(lap => (lap.number - out_lap) * (lap.number - out_lap))
        - @places * @places
    and @trend == @count * laps.sum(lap => (lap.number - out_lap) * lap.ms) - @places * @ms
}

spec fn PlaceSums.has_slope(self, ms_per_lap: Int) -> Bool { @trend == ms_per_lap * @spread }

proof fn line_sums(laps: [CleanLap], out_lap: Int, start_ms: Int, ms_per_lap: Int) {
  require every lap in laps { lap.ms == start_ms + ms_per_lap * (lap.number - out_lap) }
  claim laps.sum(lap => lap.ms)
    == start_ms * laps.size + ms_per_lap * laps.sum(lap => lap.number - out_lap)
  claim laps.sum(lap => (lap.number - out_lap) * lap.ms)
    == start_ms * laps.sum(lap => lap.number - out_lap)
      + ms_per_lap * laps.sum(lap => (lap.number - out_lap) * (lap.number - out_lap))

  if laps.size > 0 {
    line_sums(laps[..laps.size - 1], out_lap, start_ms, ms_per_lap)
  }
}

proof fn sums_on_line(run: Outing, sums: PlaceSums, start_ms: Int, ms_per_lap: Int) {
  require sums.are_of(run)
  require every lap in run.laps { lap.ms == start_ms + ms_per_lap * (lap.number - run.out_lap) }
  claim sums.is_on(start_ms, ms_per_lap)

  line_sums(run.laps, run.out_lap, start_ms, ms_per_lap)
}
