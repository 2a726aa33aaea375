// One car's test day: what has happened so far, and the one step that the crew is on.
//
// Steps are numbered, and whoever reports one says which. So a report that comes after its step is
// refused, and can't be taken for the next one.
import error
import server/store
import ./brief { Brief, Refuel }
import ./day_v1 { DayV1, ProgressV1 }
import ./findings { Findings }
import ./marks
import ./pauses { OtherWork }
import ./planner { Situation, Step }
import ./runs { Laps, Run, max_runs, untimed_laps }
import ./setup { Minutes, Setup }
import ./supplies { Supplies }

pub data Progress {
  brief: Brief,
  supplies: Supplies,
  car: Setup,  // as the mechanics last confirmed it
  stint: Size = 0,
  runs: List<Run> = [],
  refuel_minutes: Minutes = 0,  // what the step listed for the next run's refuel, once that's made
}

pub Progress is store.Row {
  version = 2

  fn upgrade(take saved: ProgressV1) -> Progress { saved.upgraded() }
}

pub type Day {
  pub readonly progress: Progress,
  pub readonly step_number: Int,
  pub readonly step: Step,
}
  // A proposed run always fits the whole laps of fuel and tire life that remain.
  claim if @step is :run(laps, _) {
    laps * @progress.brief.fuel_per_lap_ml <= @progress.supplies.fuel_ml
      and laps <= @progress.supplies.tire_laps
  }
  // On a day that refuels, a run is proposed only with exactly the load. No other day has a refuel.
  claim if @step is :run(_, _) and @progress.brief.refuel is some(load) {
    @progress.supplies.fuel_ml == load.to_ml
  }
  claim if @step is :refuel(_, _) { @progress.brief.refuel is not none }
  // No setting is ever out of its range, or asked to be.
  claim if @step is :change(wanted, _) { @progress.brief.allows(wanted) }
  claim @progress.brief.allows(@progress.car)
  claim every run in @progress.runs { @progress.brief.allows(run.setup) }
  // A trial is run with the adjustment that it names.
  claim if @step is :run(_, aim) and aim.purpose is :trial {
    aim.trial.adjustment.ends_at(@progress.car)
  }
  claim runs.are_as_named(@progress.runs)
  // Laps are numbered as they were driven, and a new stint is one that no run has been in.
  claim runs.are_in_order(@progress.runs)
  claim every run in @progress.runs { run.stint <= @progress.stint }
  // Neither a step nor a stint ever comes back, and a stint has only one load.
  claim every method {
    @step_number >= old @step_number
      and @progress.stint >= old @progress.stint
      and (@progress.stint > old @progress.stint
        or @progress.brief.refuel?.to_ml == (old @progress.brief.refuel)?.to_ml)
  }
  // The fuel and tires on record change only as a step passes, so a late report can't change them.
  claim every method {
    @progress.supplies == old @progress.supplies or @step_number > old @step_number
  }
  // A new refuel step asks for the day's own figures.
  claim every method {
    if @step_number > old @step_number and @step is :refuel(load, _) {
      @progress.brief.refuel == load
    }
  }
  // No run is ever lost or rewritten.
  claim every method { runs.are_kept(old @progress.runs, @progress.runs) }

pub Day is store.Row {
  version = 2

  fn upgrade(take saved: DayV1) -> Day {
    Day { step: saved.current_step(), step_number: saved.step_number, progress: saved.progress }
  }
}

pub fn Day.new(take brief: Brief, supplies: Supplies, now: Moment) -> Day {
  claim if result.step is :refuel(load, _) { result.progress.brief.refuel == load }

  progress = Progress { car: brief.starting_setup(), brief, supplies }
  Day { step: progress.next_step(now), step_number: 1, progress }
}

pub fn Day.confirm_change(edit self, step_number: Int, now: Moment) {
  claim succeeds == (step_number == old @step_number and (old @step) is :change(_, _))
  claim if succeeds { @step_number == step_number + 1 } else { identical(self, old self) }

  // The car now has the setup that was asked for.
  claim if succeeds {
    (old @step) is :change(wanted, _)
      and @progress == Progress { ..old @progress, car: wanted, stint: @progress.stint }
  }

  @check_is_current(step_number)
  :change(setup, _) = @step else fail wrong_step()
  @progress.car = setup
  @progress.end_stint_if_paused(now)
  move_on(edit @step, edit @step_number, @progress, :done, now)
}

// Every run starts with the same load, so a refuel doesn't end the stint as a stop does.
pub fn Day.confirm_refuel(edit self, step_number: Int, now: Moment) {
  claim succeeds == (step_number == old @step_number and (old @step) is :refuel(_, _))
  claim if succeeds { @step_number == step_number + 1 } else { identical(self, old self) }

  // The car now has the load that was asked for, and the tires and the setup that it had.
  claim if succeeds {
    (old @step) is :refuel(load, _)
      and @progress.supplies == Supplies { ..old @progress.supplies, fuel_ml: load.to_ml }
      and @progress == Progress {
        ..old @progress,
        supplies: @progress.supplies,
        refuel_minutes: load.minutes,
        stint: @progress.stint,
      }
  }

  // After a usable run, it ends the stint just if there has been a long pause besides.
  claim if succeeds
      and @progress.runs.last() is some(last)
      and last.stint == old @progress.stint
      and last.is_usable() {
    (@progress.stint > last.stint) == is_long_pause(@progress, last, 0, now)
  }

  @check_is_current(step_number)
  :refuel(load, _) = @step else fail wrong_step()
  @progress.supplies.fuel_ml = load.to_ml
  @progress.refuel_minutes = load.minutes
  @progress.end_stint_if_paused(now)
  move_on(edit @step, edit @step_number, @progress, :done, now)
}

// The car may have done more or fewer laps than were proposed. What it really did is recorded.
pub fn Day.record_run(edit self, step_number: Int, take laps: Laps, now: Moment) {
  claim succeeds
    == (step_number == old @step_number
      and (old @step) is :run(_, _)
      and (old @progress.runs).size < max_runs)
  claim if succeeds { @step_number == step_number + 1 } else { identical(self, old self) }

  claim @progress.car == old @progress.car and @progress.brief == old @progress.brief

  // The run is saved as it was sent, with the setup that the car had, after all the earlier runs.
  claim if succeeds {
    @progress.runs.last() is some(run)
      and @progress.runs == old @progress.runs + [run]
      and run.laps == old laps
      and run.setup == old @progress.car
      and run.stint == @progress.stint
      and run.ended_at == now
      and (old @step) is :run(_, aim)
      and run.trial == if aim.purpose is :trial { some(aim.trial) } else { none }
  }

  // Its refuel counts for it, and for no later run.
  claim if succeeds {
    @progress.runs.last()?.refuel_minutes == old @progress.refuel_minutes
      and @progress.refuel_minutes == 0
  }

  // A long pause since the run before it ends that run's stint.
  claim if succeeds
      and (old @progress.runs).last() is some(last)
      and last.stint == old @progress.stint
      and is_long_pause(old @progress, last, (old laps).size + 2, now) {
    @progress.stint > last.stint
  }

  // Every lap uses up fuel and tires, whether or not it's obstructed or timed.
  claim if succeeds {
    @progress.supplies
      == (old @progress.supplies).after((old laps).size + 2, @progress.brief.fuel_per_lap_ml)
  }

  @check_is_current(step_number)
  :run(_, aim) = @step else fail wrong_step()
  if @progress.runs.size >= max_runs {
    fail error.conflict("a day can have at most {max_runs} runs", code: "too_many_runs")
  }

  @progress.add_run(if aim.purpose is :trial { aim.trial } else { none }, laps, now)
  move_on(edit @step, edit @step_number, @progress, :done, now)
}

// Takes a fresh reading of the fuel and tires, whether or not a stop was asked for. Lap times jump
// at a stop, so no comparison spans one. A proposed run may have been driven already, with its laps
// still to come, so it's given up only if the report says that it wasn't.
pub fn Day.record_stop(
  edit self,
  step_number: Int,
  supplies: Supplies,
  now: Moment,
  withdraw_run: Bool = false,
) {
  claim succeeds
    == (step_number == old @step_number and (withdraw_run or (old @step) is not :run(_, _)))
  claim if succeeds {
    @progress == Progress { ..old @progress, supplies, stint: @progress.stint }
      and @progress.stint > old @progress.stint
      and @step_number == step_number + 1
  } else {
    identical(self, old self)
  }

  claim if (old @step) is :change(_, _) { @step == old @step }

  @check_is_current(step_number)
  if @step is :run(_, _) and not withdraw_run {
    fail run_pending("submit its laps first, or withdraw the run by setting withdraw_run to true")
  }

  @progress.supplies = supplies
  @progress.stint += 1
  move_on(edit @step, edit @step_number, @progress, :stop_report, now)
}

// Runs and laps are numbered from 1. Every estimate follows at once, and so may a verdict.
pub fn Day.mark_lap(edit self, run_number: Int, lap_number: Int, obstructed: Bool, now: Moment) {
  claim succeeds
    == ((old @progress.runs).get(run_number - 1) is some(run) and 1 <= lap_number <= run.laps.size)
  claim if fails { identical(self, old self) }

  // That lap gets the mark, and every other lap of the day keeps the one that it had.
  claim @progress.runs.size == (old @progress.runs).size
  claim if succeeds {
    every at, run in old @progress.runs {
      every i, lap in run.laps {
        @progress.runs[at].laps.get(i)?.obstructed
          == if at + 1 == run_number and i + 1 == lap_number { obstructed } else { lap.obstructed }
      }
    }
  }

  // It breaks up no comparison whose three runs are still usable. So it removes a change from the
  // report only by spoiling one of its runs, or by leaving no acceptance under it.
  claim marks.stay_comparable((old @progress.brief).criteria(), old @progress.runs, @progress.runs)
  claim if (old @progress).review() returns was and @progress.review() returns found {
    marks.stay_listed(was, found, @progress.brief.starting_setup(), @progress.runs)
  } by {
    marks.comparable_stay_listed(@progress.brief, old @progress.runs, @progress.runs)
  }

  // Marking a trial neither makes nor breaks a comparison of any other change.
  claim if succeeds and (old @progress.runs)[run_number - 1].trial is not none {
    marks.spares_others(
      (old @progress.brief).criteria(),
      old @progress.runs,
      @progress.runs,
      run_number - 1,
    )
  }

  // The car, its supplies and any work that's under way are left alone.
  claim @progress == Progress { ..old @progress, runs: @progress.runs, stint: @progress.stint }
  claim if (old @step) is not :finish(_) { is_on_same_step(self, old self) }

  if not (1 <= run_number <= @progress.runs.size) { fail error.not_found("there's no such run") }
  lap_count = @progress.runs[run_number - 1].laps.size
  if not (1 <= lap_number <= lap_count) { fail error.not_found("there's no such lap") }

  marks.mark(
    @progress.brief.criteria(),
    edit @progress.runs,
    run_number - 1,
    lap_number - 1,
    obstructed,
  )
  @reconsider(:mark, now)
}

pub fn Day.set_closing_time(edit self, closes_at: Moment, now: Moment) {
  claim @progress == Progress {
    ..old @progress,
    brief: Brief { ..old @progress.brief, closes_at },
    stint: @progress.stint,
  }

  claim if (old @step) is :change(_, _) | :refuel(_, _) | :run(_, _) {
    is_on_same_step(self, old self)
  }

  @progress.brief.closes_at = closes_at
  @reconsider(:new_figures, now)
}

// Lap times jump with the load, so no comparison spans a change of it. A proposed run needs the
// day's load and may have been driven already, so while there is one, only the minutes can change.
pub fn Day.set_load(edit self, load: Refuel, now: Moment) {
  claim succeeds
    == (load.to_ml >= 5 * old @progress.brief.fuel_per_lap_ml
      and (old @progress.brief.refuel) is some(was)
      and (load.to_ml == was.to_ml or (old @step) is not :run(_, _)))
  claim if fails or (old @progress.brief.refuel) == load { identical(self, old self) }

  // The runs, the car and its supplies are left alone, and so is any work that's under way. So the
  // refuels that have been made or asked for keep their minutes, and no pause is hidden or made up.
  claim if succeeds {
    @progress == Progress {
      ..old @progress,
      brief: Brief { ..old @progress.brief, refuel: load },
      stint: @progress.stint,
    }
  }

  claim if (old @step) is :change(_, _) | :refuel(_, _) | :run(_, _) {
    is_on_same_step(self, old self)
  }

  // The report has the same findings as before.
  claim if (old @progress).review() returns was and @progress.review() returns found {
    found == was
  }

  // Any other step moves on just if another takes its place.
  claim @step_number == old @step_number + if @step == old @step { 0 } else { 1 }

  if not load.covers_shortest_run(@progress.brief.fuel_per_lap_ml) {
    fail error.bad_request("to_ml has to cover five laps")
  }

  previous =
    @progress.brief.refuel else fail error.conflict("this day doesn't refuel", code: "no_refuel")
  if load == previous { return }
  if load.to_ml != previous.to_ml {
    if @step is :run(_, _) {
      fail run_pending("submit its laps first, and then change the load")
    }

    @progress.stint += 1
  }

  @progress.brief.refuel = load
  @reconsider(:new_figures, now)
}

// ## Which steps stand

// What the crew can tell a day: that its step is `done`, a stop report, a mark, or `new_figures`
// for the closing time or the load.
type News = done | stop_report | mark | new_figures

// Work that may be under way stands, and the news counts in the step after it. On a run, a stop
// report only gets this far if it says that the run wasn't driven.
table stands(step: Step, news: News) -> Bool {
  _                           | :done                 => false
  :change(_, _)               | _                     => true
  :refuel(_, _) or :run(_, _) | :mark or :new_figures => true
  :stop                       | :mark                 => true
  _                           | _                     => false
}

// News that names a step uses up its number, so a step that stands is asked for again. This takes a
// Day's fields and not the Day, whose claims don't hold until it has its next step.
fn move_on(edit step: Step, edit step_number: Int, progress: Progress, news: News, now: Moment) {
  if not stands(step, news) { step = progress.next_step(now) }
  step_number += 1
}

// News that names no step moves the day on only if it makes the plan different.
fn Day.reconsider(edit self, news: News, now: Moment) {
  if stands(@step, news) { return }
  @progress.end_stint_if_paused(now)
  step = @progress.next_step(now)

  // If a stop is under way, a run that was planned in its place would be compared across it.
  if step == @step or (@step is :stop and step.aim() is not none) { return }
  @step = step
  @step_number += 1
}

// ## Refusals

fn Day.check_is_current(self, step_number: Int) {
  if step_number != @step_number {
    fail error.conflict("the day is at step {@step_number}", code: "stale_step")
  }
}

fn wrong_step() -> error.Error {
  error.conflict("this step asks for something else", code: "wrong_step")
}

fn run_pending(advice: Literal) -> error.Error {
  error.conflict("this step is a run: {advice}", code: "run_pending")
}

// ## Stints, findings and plans

fn Progress.add_run(edit self, trial: runs.Trial?, take laps: Laps, now: Moment) {
  driven = laps.size + untimed_laps
  @end_stint_if_paused(now, driven)
  @supplies = @supplies.after(driven, @brief.fuel_per_lap_ml)
  @runs.push(Run {
    setup: @car,
    trial,
    stint: @stint,
    out_lap: @runs.last()?.laps_driven_by_end() else 0,
    spoiling: if runs.are_enough(laps) { :unspoiled } else { :in_time },
    laps,
    ended_at: now,
    refuel_minutes: @refuel_minutes,
  })

  @refuel_minutes = 0
}

// Idle time adds up from the stint's last usable run. It's also measured from the last run of all,
// since a spoiled run can be restored later on.
fn Progress.end_stint_if_paused(edit self, now: Moment, new_laps: Size = 0) {
  last = @runs.last() else return
  usable = @runs.find_last_where(run => run.stint == @stint and run.is_usable())
  if (last.stint == @stint and @has_paused_since(@runs.size - 1, now, new_laps))
      or (usable is some(at) and @has_paused_since(at, now, new_laps)) {
    @stint += 1
  }
}

// The run is in this stint, and the `new_laps` are those of a run that isn't recorded yet.
fn Progress.has_paused_since(self, at: Size, now: Moment, new_laps: Size) -> Bool {
  claim if at + 1 == @runs.size { result == is_long_pause(self, @runs[at], new_laps, now) }

  minutes = @brief.change_minutes(@runs[at].setup, @car) + @refuel_minutes
  pauses.is_long(@runs[at..], now, OtherWork { minutes, laps: new_laps }, @brief.lap_ms)
}

pub fn Progress.review(self) -> Findings { findings.review(@brief, @runs) }

fn Progress.next_step(self, now: Moment) -> Step {
  // The planner's promises are about this day's own supplies, runs and car.
  claim if result is :run(laps, aim) and aim.purpose is :trial {
    planner.cover_two_runs(@supplies, laps, @brief)
  }

  // A run is planned only if the day will take it, and a trial only if it will take one more.
  claim if result is :run(_, aim) {
    @runs.size + (if aim.purpose is :trial { 2 } else { 1 }) <= max_runs
  }

  claim if result is :finish(_) { @car == @review().best.setup }

  planner.next_step(Situation {
    brief: @brief,
    runs: @runs,
    stint: @stint,
    car: @car,
    supplies: @supplies,
    ms_left: (@brief.closes_at - now).ms(),
  })
}

// ## What the claims mean

// Whether over 30 minutes have passed since a run, apart from some laps, the change to the car's
// setup, and any refuel that has been made for the next run.
spec fn is_long_pause(progress: Progress, since: Run, laps: Int, now: Moment) -> Bool {
  Progress { brief, car, refuel_minutes, .. } = progress
  busy_ms = 60_000 * (brief.change_minutes(since.setup, car) + refuel_minutes) + brief.lap_ms * laps
  (now - since.ended_at).micros() > 1_000 * (busy_ms + 30 * 60_000)
}

spec fn is_on_same_step(day: Day, other: Day) -> Bool {
  day.step == other.step and day.step_number == other.step_number
}
