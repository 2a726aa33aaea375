// Pairs each trial with a baseline run on both sides of it, and estimates its gain from those
// three.
import ./brief { Criteria }
import ./drift { Estimate }
import ./like_fuel
import ./pauses { OtherWork }
import ./runs { Run }
import ./setup { Adjustment, Setup }

// `before`, `trial` and `after` are positions in the day's runs.
pub data Comparison { before: Size, trial: Size, after: Size, estimate: Estimate }

// Finds each usable trial that has a run of its baseline on both sides.
pub fn find_all(criteria: Criteria, runs: [Run]) -> List<Comparison> {
  claim every comparison in result { is_bracketed(comparison, runs, criteria) }

  claim are_ascending(result)
  claim every before: Size, trial: Size, after: Size {
    if is_comparable(criteria, runs, before, trial, after) { has_trial(result, runs, trial, after) }
  }

  var found = List<Comparison>()
  for trial, run in runs {
    invariant are_ascending(found) and every other in found { other.trial < trial }
    invariant every other in found { is_bracketed(other, runs, criteria) }
    invariant every opening: Size, earlier: Size, closing: Size {
      if earlier < trial and is_comparable(criteria, runs, opening, earlier, closing) {
        has_trial(found, runs, earlier, closing)
      }
    }

    if run.trial is none or not run.is_usable() { continue }
    before = nearest_baseline(criteria, runs, trial, :before) else continue
    after = nearest_baseline(criteria, runs, trial, :after) else continue

    // If a trial was run again between the same baseline runs, only the later run counts.
    found.retain(other => other.after != after or runs[other.trial].setup != run.setup)
    found.push(compare(criteria, runs, before, trial, after))
  }

  found
}

pub fn compare(
  criteria: Criteria,
  runs: [Run],
  before: Size,
  trial: Size,
  after: Size,
) -> Comparison {
  claim if before < trial < after { is_exact(result, runs, criteria) }

  estimate = if criteria.at_like_fuel {
    like_fuel.estimate(runs[before].outing(), runs[trial].outing(), runs[after].outing())
  } else {
    drift.estimate(runs[before].clean_laps(), runs[trial].clean_laps(), runs[after].clean_laps())
  }

  Comparison { before, trial, after, estimate }
}

pub type Side = before | after

// Finds the usable baseline run that a trial is compared with, unless another run is in the way.
pub fn nearest_baseline(criteria: Criteria, runs: [Run], trial: Size, side: Side) -> Size? {
  claim if runs[trial].trial is not none and result is some(at) {
    is_beside(criteria, runs, trial, side, at)
  }

  claim every other: Size {
    if is_beside(criteria, runs, trial, side, other) {
      result is some(at) and if side is :before { at >= other } else { at <= other }
    }
  }

  baseline = runs[trial].baseline()
  step = if side is :before { -1 } else { 1 }
  var at = trial + step
  while runs.get(at) is some(run) and run.stint == runs[trial].stint {
    invariant if side is :before {
      at < trial and is_clear(runs, at + 1, trial, runs[trial])
    } else {
      at > trial and (at == runs.size or is_clear(runs, trial + 1, at, runs[trial]))
    }

    invariant every other: Size {
      if is_beside(criteria, runs, trial, side, other) {
        if side is :before { at >= other } else { at <= other }
      }
    }

    if run.is_usable() and run.is_baseline_of(baseline) and is_near(criteria, runs, trial, at) {
      return at
    }

    if is_in_the_way(run, runs.get(at + 1), runs[trial]) { break }
    at += step
  }

  none
}

// Whether there's no long pause between a trial and a run of its baseline. Their stint doesn't say,
// since the runs between them may have been spoiled only later.
fn is_near(criteria: Criteria, runs: [Run], trial: Size, at: Size) -> Bool {
  claim result == is_soon_after(criteria, runs, min(trial, at), max(trial, at), trial)

  (first, last) = (min(trial, at), max(trial, at))
  setting = runs[trial].trial?.adjustment.setting else panic("it's a trial")
  change = OtherWork { minutes: criteria.change_minutes[setting] }
  not pauses.is_long(runs[first..=last], runs[last].ended_at, change, criteria.lap_ms)
}

// A trial that was done again at once is never in the way.
fn is_in_the_way(run: Run, next: Run?, trial_run: Run) -> Bool {
  if next is some(other) and other.is_same_trial_as(run) { return false }
  trial = trial_run.trial else panic("it's a trial")
  not passes_over(run, trial.adjustment, trial_run.setup)
}

// Whether a comparison of that change passes over the run, as it does if the run was ever spoiled.
// But another change's trial that was spoiled late stays in the way, or marking it would alter this
// change.
pub fn passes_over(run: Run, adjustment: Adjustment, tried: Setup) -> Bool {
  match run.spoiling {
    :unspoiled => false
    :in_time => true
    :late => run.trial is none or run.is_trial_of(adjustment, tried)
  }
}

// ## What the claims mean

// A trial with a run of its baseline on both sides, in the same stint, within 30 idle minutes and
// with nothing in the way.
pub spec fn is_comparable(
  criteria: Criteria,
  runs: [Run],
  before: Size,
  trial: Size,
  after: Size,
) -> Bool {
  before < trial < after < runs.size
    and has_enough_laps(runs[trial])
    and is_beside(criteria, runs, trial, :before, before)
    and is_beside(criteria, runs, trial, :after, after)
}

spec fn is_beside(criteria: Criteria, runs: [Run], trial: Size, side: Side, at: Size) -> Bool {
  (first, last) = if side is :before { (at, trial) } else { (trial, at) }
  first < last < runs.size
    and is_baseline_for(runs[at], runs[trial])
    and is_clear(runs, first + 1, last, runs[trial])
    and is_soon_after(criteria, runs, first, last, trial)
}

// At most 30 minutes passed between two runs, apart from the trial's change, and the refuels and
// the laps that followed the first.
pub spec fn is_soon_after(
  criteria: Criteria,
  runs: [Run],
  first: Int,
  last: Int,
  trial: Int,
) -> Bool {
  if not (0 <= first <= last < runs.size) { return false }
  (one, other) = (runs[first], runs[last])
  setting = runs.get(trial)?.trial?.adjustment.setting else return false
  changing = criteria.change_minutes.get(setting) else return false
  refueling = runs[first + 1..last + 1].sum(run => run.refuel_minutes)
  laps = other.out_lap + other.laps.size - (one.out_lap + one.laps.size)
  busy_ms = 60_000 * (changing + refueling) + criteria.lap_ms * laps
  (other.ended_at - one.ended_at).micros() <= 1_000 * (busy_ms + 30 * 60_000)
}

// A usable run of the same stint, whose setup is the trial's without its adjustment.
spec fn is_baseline_for(run: Run, trial_run: Run) -> Bool {
  run.trial is none
    and has_enough_laps(run)
    and run.stint == trial_run.stint
    and trial_run.trial is some(trial)
    and run.setup.size == trial_run.setup.size
    and every i, value in run.setup {
      value
        == if i == trial.adjustment.setting { trial.adjustment.from } else { trial_run.setup[i] }
    }
}

// Each of these runs is in the trial's stint, and is out of its way or was done again at once.
spec fn is_clear(runs: [Run], from: Int, to: Int, trial_run: Run) -> Bool {
  0 <= from and to < runs.size and every at in from..to {
    runs[at].stint == trial_run.stint
      and (is_out_of_way(runs[at], trial_run) or is_same_trial(runs[at], runs[at + 1]))
  }
}

// It is or was spoiled, and if it's another change's trial, that was before the next run came in.
spec fn is_out_of_way(run: Run, trial_run: Run) -> Bool {
  (not has_enough_laps(run) or run.spoiling is not :unspoiled)
    and (run.spoiling is not :late or run.trial is none or is_same_trial(run, trial_run))
}

pub spec fn is_same_trial(run: Run, other: Run) -> Bool {
  run.trial is some(one)
    and other.trial is some(two)
    and one.adjustment == two.adjustment
    and run.setup == other.setup
}

pub spec fn is_bracketed(comparison: Comparison, runs: [Run], criteria: Criteria) -> Bool {
  Comparison { before, trial, after, estimate } = comparison
  is_comparable(criteria, runs, before, trial, after)
    and is_exact(comparison, runs, criteria)
    and runs[before].setup == runs[after].setup
    and estimate == estimate_of(runs[before], runs[trial], runs[after], criteria)
}

// Just the days that refuel are judged at like fuel.
pub spec fn estimate_of(before: Run, trial: Run, after: Run, criteria: Criteria) -> Estimate {
  if criteria.at_like_fuel {
    like_fuel.estimate(before.outing(), trial.outing(), after.outing())
  } else {
    drift.estimate(before.clean_laps(), trial.clean_laps(), after.clean_laps())
  }
}

pub spec fn has_enough_laps(run: Run) -> Bool { run.laps.count(lap => not lap.obstructed) >= 3 }

pub spec fn is_exact(comparison: Comparison, runs: [Run], criteria: Criteria) -> Bool {
  opaque
  Comparison { before, trial, after, estimate } = comparison
  before < trial < after < runs.size
    and every start_ms: Int, track_rate: Int, fuel_rate: Int, worth_ms: Int {
      if (fuel_rate == 0 or criteria.at_like_fuel)
          and drifts_steadily(runs[before], start_ms, track_rate, fuel_rate)
          and drifts_steadily(runs[trial], start_ms - worth_ms, track_rate, fuel_rate)
          and drifts_steadily(runs[after], start_ms, track_rate, fuel_rate) {
        estimate.gain_ms == worth_ms
      }
    }
}

// The times of its unobstructed laps move by `track_rate` for each lap that the car had driven that
// day, and by `fuel_rate` for each of those in this run.
spec fn drifts_steadily(run: Run, start_ms: Int, track_rate: Int, fuel_rate: Int) -> Bool {
  every i, lap in run.laps {
    lap.obstructed
      or lap.time_ms == start_ms + track_rate * (run.out_lap + 1 + i) + fuel_rate * (1 + i)
  }
}

// The trial is compared, or else a later run of it is, with a baseline run no later than `after`.
pub spec fn has_trial(compared: [Comparison], runs: [Run], trial: Size, after: Size) -> Bool {
  any comparison in compared {
    trial <= comparison.trial < comparison.after <= after < runs.size
      and runs[comparison.trial].setup == runs[trial].setup
      and runs[comparison.after].setup == runs[after].setup
  }
}

pub spec fn are_ascending(compared: [Comparison]) -> Bool {
  every j in 0..compared.size, i in 0..j { compared[i].trial < compared[j].trial }
}
