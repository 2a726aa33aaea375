// The routes that the crew uses at the track. Each of them replies with the step to do next.
import format
import json { Json }
import server/http { Request, Response, SignedIn }
import server/verbs { Verbs }
import ./access { Update }
import ./brief { Refuel }
import ./day { Day, Progress }
import ./planner { Ending, Purpose, laps_for_comparison }
import ./runs { Laps, untimed_laps }
import ./state { database }
import ./supplies { Supplies }
import ./views { NamedAdjustment, NamedSetup, NamedTrial }
import ./setup

pub fn add_routes(edit router: http.Router<Text>) {
  router.read("GET /days/:id/next", show_next)
  router.write("POST /days/:id/changes", confirm_change)
  router.write("POST /days/:id/refuels", confirm_refuel)
  router.write("POST /days/:id/runs", submit_run)
  router.write("POST /days/:id/stops", report_stop)
  router.write("POST /days/:id/marks", mark_lap)
  router.write("PUT /days/:id/closing", set_closing_time)

  // allow(mass-assignment): the engineer sets both of a refuel's figures
  router.write("PUT /days/:id/load", set_load)
}

fn show_next(caller: SignedIn<Text>, request: Request, id: Str) -> StepView {
  database.read(request, state => view(access.day(state, caller, id)))
}

data Confirmation is Json { step: Int }

fn confirm_change(
  caller: SignedIn<Text>,
  request: Request,
  id: Str,
  done: Confirmation,
) -> Response {
  save(caller, request, id, :confirm_change(done.step))
}

fn confirm_refuel(
  caller: SignedIn<Text>,
  request: Request,
  id: Str,
  done: Confirmation,
) -> Response {
  save(caller, request, id, :confirm_refuel(done.step))
}

data TimeSheet is Json { step: Int, laps: Laps }

fn submit_run(caller: SignedIn<Text>, request: Request, id: Str, sheet: TimeSheet) -> Response {
  save(caller, request, id, :record_run(sheet.step, sheet.laps))
}

data StopReport is Json { step: Int, supplies: Supplies, withdraw_run: Bool = false }

fn report_stop(caller: SignedIn<Text>, request: Request, id: Str, stop: StopReport) -> Response {
  save(caller, request, id, :record_stop(stop.step, stop.supplies, stop.withdraw_run))
}

data Mark is Json { run: Int, lap: Int, obstructed: Bool }

fn mark_lap(caller: SignedIn<Text>, request: Request, id: Str, mark: Mark) -> Response {
  save(caller, request, id, :mark_lap(mark.run, mark.lap, mark.obstructed))
}

data Closing is Json { closes_at: Moment }

fn set_closing_time(
  caller: SignedIn<Text>,
  request: Request,
  id: Str,
  closing: Closing,
) -> Response {
  save(caller, request, id, :set_closing_time(closing.closes_at))
}

fn set_load(caller: SignedIn<Text>, request: Request, id: Str, load: Refuel) -> Response {
  save(caller, request, id, :set_load(load))
}

fn save(caller: SignedIn<Text>, request: Request, id: Str, update: Update) -> Response {
  database.write(request, caller, (state, tx) => {
    http.json_of(200, view(access.change_day(edit state, tx, id, update)))
  })
}

// ## The reply

data StepView is Json {
  step: Int,
  action: format.Flat<Action>,
  purpose: Purpose?,  // of the run, or of the run that a change or a refuel is for
  testing: NamedTrial?,
  car: NamedSetup,
  supplies: Supplies,
  laps_left: Int,
}

type Action = change(Work) | refuel(Fueling) | run(Driving) | stop(Needs) | finish(Finish)
Action is Json { tag = :member("action") }

data Work { adjustments: List<NamedAdjustment>, minutes: Int }
data Fueling { to_ml: Int, add_ml: Int, minutes: Int }
data Driving { laps: Int, timed_laps: Int }
data Needs { min_fuel_ml: Int, min_tire_laps: Int }
data Finish { reason: Ending }

fn view(day: Day) -> StepView {
  Progress { brief, car, supplies, .. } = day.progress
  aim = day.step.aim()
  StepView {
    step: day.step_number,
    action: format.Flat(action(day)),
    purpose: aim?.purpose,
    testing: aim.map(it => views.named_trial(brief, it.trial)),
    car: views.named_setup(brief, car),
    supplies,
    laps_left: supplies.laps_left(brief.fuel_per_lap_ml),
  }
}

fn action(day: Day) -> Action {
  claim if result is :run(outing) {
    day.progress.supplies.cover(outing.laps, day.progress.brief.fuel_per_lap_ml)
      and outing.timed_laps + 2 == outing.laps
  }

  // What the mechanics add, or drain if it's negative, brings the fuel on record to the load that
  // confirming the step will record.
  claim if result is :refuel(fueling) {
    day.step is :refuel(load, _)
      and load.to_ml == fueling.to_ml
      and day.progress.supplies.fuel_ml + fueling.add_ml == fueling.to_ml
  }

  // Each value that the mechanics are asked for is in the range of the setting that it names.
  claim if result is :change(work) {
    every asked in work.adjustments {
      any setting in day.progress.brief.settings {
        setting.name == asked.setting and setting.min <= asked.to <= setting.max
      }
    }
  }

  Progress { brief, car, supplies, .. } = day.progress
  match day.step {
    :change(wanted, _) => :change(Work {
      adjustments: setup.adjustments(car, wanted).map(it => views.named_adjustment(brief, it)),
      minutes: brief.change_minutes(car, wanted),
    })
    :refuel(Refuel { to_ml, minutes }, _) =>
      :refuel(Fueling { to_ml, add_ml: to_ml - supplies.fuel_ml, minutes })
    :run(laps, _) => :run(Driving { laps, timed_laps: laps - untimed_laps })
    :stop => :stop(Needs {
      min_fuel_ml: if brief.refuel is none {
        laps_for_comparison * brief.fuel_per_lap_ml
      } else {
        0
      },
      min_tire_laps: laps_for_comparison,
    })
    :finish(reason) => :finish(Finish { reason })
  }
}
