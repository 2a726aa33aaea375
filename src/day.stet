// One car's test day: what has happened so far, and the one step that the crew is on.
//
// Steps are numbered, and whoever reports one says which. So a report that comes late or twice is
// refused, and can't be taken for the step after it.
import error
import server/store
import ./brief { Brief }
import ./planner { Situation, Step }
import ./runs { Laps, Run, untimed_laps }
import ./setup { Setup }
import ./supplies { Supplies }

const max_runs = 500

pub data Progress {
  brief: Brief,
  supplies: Supplies,
  car: Setup,  // as the mechanics last confirmed it
  stint: Size = 0,
  runs: List<Run> = [],
}

pub type Day {
  pub readonly progress: Progress,
  pub readonly step_number: Int,
  pub readonly step: Step,
}
  // A proposed run always fits the whole laps of fuel and tire life that remain.
  claim if @step is :run(laps, _) {
    laps * @progress.brief.fuel_per_lap_ml <= @progress.supplies.fuel_ml
      and laps <= @progress.supplies.tire_laps
  }

pub Day is store.Row

pub fn Day.new(take brief: Brief, supplies: Supplies, now: Moment) -> Day {
  progress = Progress { car: brief.starting_setup(), brief, supplies }
  Day { step: progress.next_step(now), step_number: 1, progress }
}

pub fn Day.confirm_change(edit self, step_number: Int, now: Moment) {
  claim succeeds == (step_number == old @step_number and (old @step) is :change(_, _))
  claim if succeeds { @step_number == step_number + 1 } else { identical(self, old self) }

  @check_is_current(step_number)
  :change(setup, _) = @step else fail wrong_step()
  @progress.car = setup
  @step = @progress.next_step(now)
  @step_number += 1
}

// The car may have done more or fewer laps than were proposed. What it really did is recorded.
pub fn Day.record_run(edit self, step_number: Int, take laps: Laps, now: Moment) {
  claim succeeds
    == (step_number == old @step_number
      and (old @step) is :run(_, _)
      and (old @progress.runs).size < max_runs)
  claim if succeeds { @step_number == step_number + 1 } else { identical(self, old self) }

  // Every lap uses up fuel and tires, whether or not it's obstructed or timed.
  claim if succeeds {
    @progress.supplies
      == (old @progress.supplies).after((old laps).size + 2, @progress.brief.fuel_per_lap_ml)
  }

  @check_is_current(step_number)
  :run(_, aim) = @step else fail wrong_step()
  if @progress.runs.size >= max_runs {
    fail error.conflict("a day can have at most {max_runs} runs", code: "too_many_runs")
  }

  @progress.add_run(if aim.purpose is :trial { aim.trial } else { none }, laps, now)
  @step = @progress.next_step(now)
  @step_number += 1
}

fn Day.check_is_current(self, step_number: Int) {
  if step_number != @step_number {
    fail error.conflict("the day is at step {@step_number}", code: "stale_step")
  }
}

fn wrong_step() -> error.Error {
  error.conflict("this step asks for something else", code: "wrong_step")
}

fn Progress.add_run(edit self, trial: runs.Trial?, take laps: Laps, now: Moment) {
  @supplies = @supplies.after(laps.size + untimed_laps, @brief.fuel_per_lap_ml)
  out_lap = @runs.sum(run => run.laps.size + untimed_laps)
  @runs.push(Run { setup: @car, trial, stint: @stint, out_lap, laps, ended_at: now })
}

fn Progress.next_step(self, now: Moment) -> Step {
  planner.next_step(Situation {
    brief: @brief,
    runs: @runs,
    stint: @stint,
    car: @car,
    supplies: @supplies,
    ms_left: (@brief.closes_at - now).ms(),
  })
}
