// A day as the store saved it before its second version. Each type is converted as it's read,
// so these types have to stay as they are for as long as any data or backup may have such a day.
import server/store
import ./brief { Brief, Refuel }
import ./day { Progress }
import ./planner { Aim, Ending, Step }
import ./runs { Laps, Run, Trial }
import ./setup { Minutes, Setup }
import ./supplies { Supplies }

pub type DayV1 {
  pub readonly progress: Progress,
  pub readonly step_number: Int,
  step: StepV1,
  // what a refuel step asks for, if the day's figures have been changed since it was planned
  standing_refuel: Refuel? = none,
}
  // These are tested as a day is read, and Day's own claims follow from them.
  claim if @step is :run(laps, _) {
    laps * @progress.brief.fuel_per_lap_ml <= @progress.supplies.fuel_ml
      and laps <= @progress.supplies.tire_laps
  }
  claim if @step is :run(_, _) and @progress.brief.refuel is some(load) {
    @progress.supplies.fuel_ml == load.to_ml
  }
  claim if @step is :refuel(_) { @progress.brief.refuel is not none }
  claim if @standing_refuel is not none { @step is :refuel(_) }
  claim if @step is :change(wanted, _) { @progress.brief.allows(wanted) }
  claim @progress.brief.allows(@progress.car)
  claim every run in @progress.runs { @progress.brief.allows(run.setup) }
  claim if @step is :run(_, aim) and aim.purpose is :trial {
    aim.trial.adjustment.ends_at(@progress.car)
  }
  claim runs.are_as_named(@progress.runs)
  claim runs.are_in_order(@progress.runs)
  claim every run in @progress.runs { run.stint <= @progress.stint }

pub DayV1 is store.Row

type StepV1 =
  | change(setup: Setup, aim: Aim?)
  | refuel(Aim)
  | run(laps: Size, aim: Aim)
  | stop
  | finish(Ending)

pub fn DayV1.current_step(self) -> Step {
  claim never panics

  match @step {
    :change(setup, aim) => :change(setup, aim)
    :refuel(aim) => {
      load =
        @standing_refuel else @progress.brief.refuel else panic("only a day with a load refuels")
      :refuel(load, aim)
    }
    :run(laps, aim) => :run(laps, aim)
    :stop => :stop
    :finish(ending) => :finish(ending)
  }
}

pub data ProgressV1 {
  brief: Brief,
  supplies: Supplies,
  car: Setup,
  stint: Size = 0,
  runs: List<Run> = [],
  // The minutes of each run's refuel, up to when the figures last changed. The rest have the
  // brief's.
  earlier_refuel_minutes: List<Minutes> = [],
}

pub ProgressV1 is store.Row

pub fn ProgressV1.upgraded(self) -> Progress {
  // The car may have started the day with its load, and no pause has a refuel before the first run.
  var listed = copy @runs
  for at in 1..listed.size { listed[at].refuel_minutes = @minutes_before(at) }

  // The car has its load again only if the next run's refuel has been made.
  refuel_minutes = if @brief.needs_refuel(@supplies) { 0 } else { @minutes_before(@runs.size) }
  Progress {
    brief: @brief,
    supplies: @supplies,
    car: @car,
    stint: @stint,
    runs: listed,
    refuel_minutes,
  }
}

fn ProgressV1.minutes_before(self, run: Size) -> Minutes {
  load = @brief.refuel else return 0
  @earlier_refuel_minutes.get(run) else load.minutes
}

pub data RunV1 {
  setup: Setup,
  trial: Trial?,
  stint: Size,
  out_lap: Size,
  laps: Laps,
  ended_at: Moment,
  was_spoiled: Bool = false,   // set only once a spoiled run was marked again
  spoiled_late: Bool = false,  // set only on a trial, since it makes no difference to other runs
  starts_line: Bool? = none,
}

pub RunV1 is store.Row

// `ProgressV1.upgraded` then gives the run its refuel's minutes.
pub fn RunV1.upgraded(take self) -> Run {
  RunV1 { setup, trial, stint, out_lap, laps, ended_at, was_spoiled, spoiled_late, starts_line } =
    take self
  spoiling: runs.Spoiling = if spoiled_late {
    :late
  } else if was_spoiled or not runs.are_enough(laps) {
    :in_time
  } else {
    :unspoiled
  }

  grouping: runs.Grouping = match starts_line {
    none => :unsettled
    some(true) => :starts_line
    some(false) => :joins_line
  }

  Run { setup, trial, stint, out_lap, laps, ended_at, spoiling, grouping }
}
