// Works out what a trial run was worth, given the baseline runs before and after it.
//
// Fuel burn, tire wear and track grip are together taken to move lap times along a straight line
// between the two baseline runs. The gain is how far the trial run lies below that line.

// A lap that counts. Its `number` says how many laps the car had driven that day before it.
pub data CleanLap { number: Int, ms: Int }

// All are per lap, and a positive gain is faster.
pub data Estimate {
  gain_ms: Int,      // corrected for drift
  margin_ms: Int,    // how much of that gain the scatter of the laps could explain
  outright_ms: Int,  // the gain over the faster of the two baseline runs, with no correction
}

// The margin, in standard errors. Luck alone gives a larger gain about once in 70 comparisons of
// five-lap runs.
const margin_width = 2.5

// Each run needs at least two laps, and they have to be in the order that they were driven.
pub fn estimate(before: [CleanLap], trial: [CleanLap], after: [CleanLap]) -> Estimate {
  // However fast the track is changing, and whichever laps are missing, a change that takes
  // `worth` off every lap is estimated at just that. So a bad one never shows a gain.
  claim every start: Int, rate: Int, worth: Int {
    if lie_on_line(before, start, rate)
        and lie_on_line(trial, start - worth, rate)
        and lie_on_line(after, start, rate) {
      result.gain_ms == worth
    }
  } by {
    if lie_on_line(before, start, rate) { line_sums(before, start, rate) }
    if lie_on_line(trial, start - worth, rate) { line_sums(trial, start - worth, rate) }
    if lie_on_line(after, start, rate) { line_sums(after, start, rate) }
  }

  (first, middle, last) = (lap_sums(before), lap_sums(trial), lap_sums(after))
  Estimate {
    gain_ms: gain_ms(first, middle, last),
    margin_ms: margin_ms(before, trial, after),
    outright_ms: min(first.mean_ms(), last.mean_ms()) - middle.mean_ms(),
  }
}

// The sums over a run's clean laps.
data LapSums { count: Int, numbers: Int, ms: Int }

fn lap_sums(laps: [CleanLap]) -> LapSums {
  LapSums { count: laps.size, numbers: laps.sum(lap => lap.number), ms: laps.sum(lap => lap.ms) }
}

fn LapSums.mean_ms(self) -> Int { @ms / @count }

// How many laps lie between the middles of two runs, multiplied by both counts to keep it whole.
fn spacing(earlier: LapSums, later: LapSums) -> Int {
  later.numbers * earlier.count - earlier.numbers * later.count
}

// Each baseline run is weighted by how near it is to the trial. The only rounding is the last
// division, toward zero.
fn gain_ms(before: LapSums, trial: LapSums, after: LapSums) -> Int {
  require spacing(before, after) > 0 and trial.count > 0
  claim every start: Int, rate: Int, worth: Int {
    if before.is_on(start, rate) and trial.is_on(start - worth, rate) and after.is_on(start, rate) {
      result == worth
    }
  }

  span = spacing(before, after)
  expected = before.ms * spacing(trial, after) + after.ms * spacing(before, trial)
  (expected - trial.ms * span) / (trial.count * span)
}

// A run's average lap.
pub data Center { number: F64, ms: F64 }

pub fn center(laps: [CleanLap]) -> Center {
  LapSums { count, numbers, ms } = lap_sums(laps)
  Center { number: F64(numbers) / F64(count), ms: F64(ms) / F64(count) }
}

// The sum of the squared distances of a run's laps from a line through its center.
pub fn scatter(laps: [CleanLap], ms_per_lap: F64) -> F64 {
  middle = center(laps)
  laps.sum(
    lap => (F64(lap.ms) - middle.ms - ms_per_lap * (F64(lap.number) - middle.number)).powi(2)
  )
}

fn margin_ms(before: [CleanLap], trial: [CleanLap], after: [CleanLap]) -> Int {
  (first, last) = (center(before), center(after))
  span = last.number - first.number
  slope = (last.ms - first.ms) / span
  squares = scatter(before, slope) + scatter(trial, slope) + scatter(after, slope)
  lap_variance = squares / F64(before.size + trial.size + after.size - 3)

  after_weight = (center(trial).number - first.number) / span
  margin_for(lap_variance * variance_of_means(before.size, trial.size, after.size, after_weight))
}

// The variance of the trial's mean less the baseline runs' weighted means, if each lap's is 1. The
// runs have that many clean laps.
pub fn variance_of_means(before: Size, trial: Size, after: Size, after_weight: F64) -> F64 {
  1.0 / F64(trial) + (1.0 - after_weight).powi(2) / F64(before) + after_weight.powi(2) / F64(after)
}

pub fn margin_for(gain_variance: F64) -> Int {
  (margin_width * gain_variance.sqrt()).round().to_int() else panic("the runs are apart")
}

// ## A steady drift is removed exactly

spec fn lie_on_line(laps: [CleanLap], start_ms: Int, ms_per_lap: Int) -> Bool {
  every lap in laps { lap.ms == start_ms + ms_per_lap * lap.number }
}

spec fn LapSums.is_on(self, start_ms: Int, ms_per_lap: Int) -> Bool {
  @ms == start_ms * @count + ms_per_lap * @numbers
}

proof fn line_sums(laps: [CleanLap], start_ms: Int, ms_per_lap: Int) {
  require lie_on_line(laps, start_ms, ms_per_lap)
  claim laps.sum(lap => lap.ms) == start_ms * laps.size + ms_per_lap * laps.sum(lap => lap.number)

  if laps.size > 0 { line_sums(laps[..laps.size - 1], start_ms, ms_per_lap) }
}
