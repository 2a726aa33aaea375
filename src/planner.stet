// Decides what the crew does next.
//
// A comparison is three runs: baseline, trial, baseline. The planner starts one only if all of it
// fits the fuel, the tires, the time and the runs that are left, and makes the runs shorter if that
// helps. On a day that refuels, the fuel only has to last for one run at a time.
import ./brief { Brief, Refuel }
import ./runs { Run, Trial, max_runs, shortest_run, untimed_laps }
import ./setup { Setup }
import ./supplies { Supplies }
import ./comparisons
import ./findings
import ./search

pub type Purpose = opening_baseline | trial | closing_baseline

// What a run is for: its place in a comparison, and the trial that's being compared.
pub data Aim { purpose: Purpose, trial: Trial }

pub type Ending = all_tested | out_of_time | out_of_runs

// A change with no aim puts the car back on the baseline, before a stop or at the end of the day.
// A refuel keeps the figures that it was planned with, even if the day's are changed meanwhile.
// A run's `laps` include its out lap and its in lap.
pub type Step =
  | change(setup: Setup, aim: Aim?)
  | refuel(load: Refuel, aim: Aim)
  | run(laps: Size, aim: Aim)
  | stop
  | finish(Ending)

pub fn Step.aim(self) -> Aim? {
  match self {
    :change(_, aim) => aim
    :refuel(_, aim) | :run(_, aim) => aim
    :stop | :finish(_) => none
  }
}

pub data Situation {
  brief: read Brief,
  runs: [Run],
  stint: Size,
  car: read Setup,
  supplies: Supplies,
  ms_left: Int,
}

const runs_in_comparison = 3

// What a stop has to leave in the car for testing to go on.
pub const laps_for_comparison = runs_in_comparison * shortest_run

pub fn next_step(now: Situation) -> Step {
  claim if result is :run(laps, _) {
    laps >= 5
      and now.supplies.cover(laps, now.brief.fuel_per_lap_ml)
      and laps * now.brief.lap_ms <= now.ms_left
  }

  claim if result is :run(_, _) { now.runs.size < max_runs }

  // On a day that refuels, a run starts with exactly the load, and only tires call for a stop.
  claim if now.brief.refuel is some(load) {
    (result is not :run(_, _) or now.supplies.fuel_ml == load.to_ml)
      and (result is not :stop or now.supplies.tire_laps < 15)
  }

  // A refuel is never asked for in vain: there are tires, time and room for a run after it.
  claim if result is :refuel(load, _) {
    now.brief.refuel == load
      and now.supplies.fuel_ml != load.to_ml
      and now.supplies.tire_laps >= 5
      and 60_000 * load.minutes + 5 * now.brief.lap_ms <= now.ms_left
      and now.runs.size < max_runs
  }

  // A trial isn't wasted for want of fuel, tires or room for the baseline run after it.
  claim if result is :run(laps, aim) and aim.purpose is :trial {
    cover_two_runs(now.supplies, laps, now.brief) and now.runs.size + 2 <= max_runs
  }

  claim if result is :change(wanted, _) and every run in now.runs { now.brief.allows(run.setup) } {
    now.brief.allows(wanted)
  }

  claim if result is :run(_, aim) and aim.purpose is :trial {
    aim.trial.adjustment.ends_at(now.car)
  }

  // Baseline runs are on the best setup, and so is the car when the day is finished.
  claim if result is :finish(_) or (result is :run(_, aim) and aim.purpose is not :trial) {
    now.car == findings.review(now.brief, now.runs).best.setup
  }

  found = findings.review(now.brief, now.runs)
  baseline = found.best.setup
  latest = now.runs.find_last_where(run => run.stint == now.stint and run.is_usable())

  if latest is some(at)
      and now.open_trial(at, baseline) is some(trial)
      and now.run_length([baseline]) is some(laps) {
    return now.go_out(baseline, laps, Aim { purpose: :closing_baseline, trial })
  }

  trials = search.trials(now.brief, found)
  for trial in trials {
    tried = setup.adjusted(baseline, trial.adjustment)

    // One comparison's closing run opens the next, unless the baseline has moved.
    is_opened = latest is some(last)
      and now.runs[last].is_baseline_of(baseline)
      and can_pass_over(now.runs[last + 1..], trial, tried)
    if is_opened and now.run_length([tried, copy baseline]) is some(laps) {
      return now.go_out(tried, laps, Aim { purpose: :trial, trial })
    }

    whole = [copy baseline, tried, copy baseline]
    if now.run_length(whole) is some(laps) {
      return now.go_out(baseline, laps, Aim { purpose: :opening_baseline, trial })
    }

    if now.has_room_for(whole.size) and now.laps_in_time(whole) >= laps_for_comparison {
      return now.after_restoring(baseline, :stop)
    }
  }

  shortage: Ending = if now.has_room_for(runs_in_comparison) { :out_of_time } else { :out_of_runs }
  now.after_restoring(baseline, :finish(if trials.is_empty() { :all_tested } else { shortage }))
}

// Returns this run's trial, if it only lacks its closing baseline run.
fn Situation.open_trial(self, at: Size, baseline: Setup) -> Trial? {
  run = @runs[at]
  trial = try run.trial
  is_current = run.baseline() == baseline and can_pass_over(@runs[at + 1..], trial, run.setup)
  opening = comparisons.nearest_baseline(@brief.criteria(), @runs, at, :before)
  if is_current and opening is not none { trial } else { none }
}

// Whether a comparison of that trial would pass over these spoiled runs.
fn can_pass_over(spoiled: [Run], trial: Trial, tried: Setup) -> Bool {
  spoiled.all(run => comparisons.passes_over(run, trial.adjustment, tried))
}

fn Situation.has_room_for(self, more_runs: Size) -> Bool { @runs.size + more_runs <= max_runs }

// The laps that each run can have, if there's to be one on each of these setups.
fn Situation.run_length(self, setups: [Setup]) -> Size? {
  require not setups.is_empty()

  room = min(@laps_supplied(setups.size), @laps_in_time(setups))
  laps = min(@brief.timed_laps + untimed_laps, room / setups.size)
  if laps >= shortest_run and @has_room_for(setups.size) { laps } else { none }
}

// The whole laps that the fuel and tires allow for, over that many runs.
fn Situation.laps_supplied(self, run_count: Size) -> Size {
  load = @brief.refuel else return @supplies.laps_left(@brief.fuel_per_lap_ml)
  min(run_count * (load.to_ml / @brief.fuel_per_lap_ml), @supplies.tire_laps)
}

// The whole laps that there's time for, once the car has been changed to each setup in turn, and
// refueled for each on a day that refuels.
fn Situation.laps_in_time(self, setups: [Setup]) -> Int {
  claim result * @brief.lap_ms <= @ms_left
  claim if not setups.is_empty() and @brief.needs_refuel(@supplies) {
    60_000 * @brief.refuel_minutes() + result * @brief.lap_ms <= @ms_left
  }

  var minutes = 0
  for i, next in setups {
    minutes += @brief.change_minutes(if i == 0 { @car } else { setups[i - 1] }, next)
    if i > 0 or @brief.needs_refuel(@supplies) { minutes += @brief.refuel_minutes() }
  }

  (@ms_left - minutes * 60_000).floor_div(@brief.lap_ms)
}

fn Situation.go_out(self, setup: Setup, laps: Size, aim: Aim) -> Step {
  if @car != setup { return :change(setup, aim) }
  if @brief.refuel is some(load) and @brief.needs_refuel(@supplies) { return :refuel(load, aim) }
  :run(laps, aim)
}

fn Situation.after_restoring(self, baseline: Setup, take step: Step) -> Step {
  if @car == baseline { step } else { :change(baseline, none) }
}

// ## What the claims mean

// There's enough for two runs of that many laps, with a refuel between them on a day that refuels.
pub spec fn cover_two_runs(supplies: Supplies, laps: Int, brief: Brief) -> Bool {
  load = brief.refuel else return supplies.cover(2 * laps, brief.fuel_per_lap_ml)
  laps * brief.fuel_per_lap_ml <= load.to_ml and 2 * laps <= supplies.tire_laps
}
