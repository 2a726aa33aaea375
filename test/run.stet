// Plays the largest day that the limits allow through the built server, on real sockets and files:
// 100 settings, and 500 runs of 60 laps. Halfway through, the server is killed. Then it plays the
// same day with a refuel before every run, whose minutes keep changing, and at last its load.
import exec
import json { Json }
import settings
import unix
import web

data Login is Json { name: Text, password: Text }
data Joined is Json { token: Text }
data Made is Json { id: Text }
data Setting is Json { name: Text, value: Int, min: Int, max: Int, step: Int, change_minutes: Int }
data Supplies is Json { fuel_ml: Int, tire_laps: Int }
data Lap is Json { time_ms: Int, obstructed: Bool }
data Step is Json { step: Int, action: Text, purpose: Text = "", reason: Text = "", laps_left: Int }
data Change is Json { verdict: Text, kept: Bool, gain_ms: Int }
data Report is Json { total_gain_ms: Int, changes: List<Change> }
data Run is Json { run: Int, laps: List<Lap> }
data Runs is Json { runs: List<Run> }

// Starts the server, and waits until it says that it's ready.
fn start() -> exec.Child {
  program = settings.program("PROGRAM") else panic("PROGRAM isn't set")
  options = exec.Start { output: :pipe, error: :inherit, overrides: exec.any_environment() }
  :started(server) = exec.start(program, options) else panic("the server didn't start")
  if Exec.stream(server, :output)?.next() is none { panic("the server didn't start") }
  server
}

fn create_day(api: web.Client, refuels: Bool) -> Text {
  adjustable = List.filled_by(100, i => {
    Setting { name: "{i}".pad_end(80, 'x'), value: 0, min: 0, max: 2, step: 1, change_minutes: 1 }
  })

  var day = json.object()
    .put("name", "Largest")
    .put("closes_at", "9999-01-01T00:00:00Z")
    .put("lap_ms", 3_600_000)
    .put("timed_laps", 30)
    .put("fuel_per_lap_ml", 1)
    .put("supplies", Supplies { fuel_ml: 1_000_000, tire_laps: 100_000 })
    .put("settings", adjustable)

  if refuels {
    day = day.object("refuel", json.object().put("to_ml", 1_000_000).put("minutes", 1_440))
  }

  api.post_json<Made>("/days", day.finish()).id
}

// Confirms any change and any refuel, and returns the step after them.
fn prepare_car(api: web.Client, id: Str) -> Step {
  var next = api.get_json<Step>("/days/{id}/next")
  for (action, route) in [("change", "changes"), ("refuel", "refuels")] {
    if next.action == action {
      next =
        api.post_json<Step>("/days/{id}/{route}", json.object().put("step", next.step).finish())
    }
  }

  next
}

// Every trial is 200 ms faster than its baseline runs.
fn drive(api: web.Client, id: Str, obstructed: Bool) -> Step {
  next = prepare_car(api, id)
  time_ms = if next.purpose == "trial" { 3_599_800 } else { 3_600_000 }
  laps = List.filled(60, Lap { time_ms, obstructed })
  sheet = json.object().put("step", next.step).put("laps", laps)
  api.post_json<Step>("/days/{id}/runs", sheet.finish())
}

fn mark(api: web.Client, id: Str, lap: Int, obstructed: Bool) {
  body = json.object().put("run", 2).put("lap", lap).put("obstructed", obstructed)
  _ = api.post_json<Step>("/days/{id}/marks", body.finish())
}

fn set_load(api: web.Client, id: Str, to_ml: Int, minutes: Int) {
  body = json.object().put("to_ml", to_ml).put("minutes", minutes)
  _ = api.request("/days/{id}/load", web.Request { method: "PUT", body: :json(body.finish()) })
}

fn play_day(api: web.Client, edit server: exec.Child, refuels: Bool) {
  id = create_day(api, refuels)

  // Two runs are spoiled, so that the last comparison ends on the last run that the day can take.
  for run in 1..=500 {
    next = drive(api, id, obstructed: run is 400 | 401)
    if next.laps_left != 100_000 - 62 * run { panic("a run was lost or counted twice") }
    if refuels { set_load(api, id, 1_000_000, run) }
    if run == 250 {
      _ = exec.stop(server, :kill, 0s)
      server = start()
    }
  }

  if prepare_car(api, id).reason != "out_of_runs" { panic("the full day isn't finished") }
  if refuels { set_load(api, id, 5, 0) }

  // Spoiling the first trial overturns every change, and restoring it brings them all back.
  for lap in 1..=58 { mark(api, id, lap, true) }
  if not api.get_json<Report>("/days/{id}/report").changes.is_empty() { panic("a change is left") }
  mark(api, id, 1, false)

  // An accepted change takes three runs.
  report = api.get_json<Report>("/days/{id}/report")
  if report.changes != List.filled(166, Change { verdict: "accepted", kept: true, gain_ms: 200 })
      or report.total_gain_ms != 166 * 200 {
    panic("the report is wrong")
  }

  last = api.get_json<Runs>("/days/{id}/runs?from=401").runs.last() else panic("no runs are listed")
  if last.run != 500 or last.laps.size != 60 { panic("the last run is wrong") }
}

fn main() {
  url = settings.url("URL") else panic("URL isn't set")
  var api = web.Client { site: web.site(url) }, server = start()
  login = Login { name: "ann", password: "a long password" }
  token = api.post_json<Joined>("/join", json.encode(login)).token
  api.auth = web.bearer_from_secret(copy token, url)
  for refuels in [false, true] { play_day(api, edit server, refuels) }

  // On Windows, :term is a kill.
  stopped = exec.stop(server, :term, 10s)
  if stopped is not :exited(0) and Process.system() is not :windows {
    panic("the server didn't stop cleanly")
  }
}
