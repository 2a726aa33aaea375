// A crew that calls the real server, on a simulated network, disk and clock.
import json
import server/scenarios { Reply, TestClient, anonymous, as_user }
import ./brief { LapMs }
import ./driving { even_laps }
import ./main
import ./runs { Lap, Laps }

pub fn with_server(scenario: fn()) { scenarios.run(main.main, scenario) }

pub fn sign_up(name: Str) -> TestClient {
  as_user(name).with_login(anonymous().post("/join", "name={name}&password={name}+password", :form))
}

pub fn log_in(name: Str) -> TestClient {
  as_user(name)
    .with_login(anonymous().post("/login", "name={name}&password={name}+password", :form))
}

// ## Days

// A scene starts just after 09:00 on the day that this closes.
pub const new_day = `{"name":"Spa","closes_at":"2027-03-01T17:00:00Z","lap_ms":90000,`
  + `"fuel_per_lap_ml":2000,"supplies":{"fuel_ml":100000,"tire_laps":60},"settings":[`
  + `{"name":"camber","value":-3,"min":-4,"max":-2,"step":0.25,"change_minutes":15},`
  + `{"name":"wing","value":5,"min":0,"max":9,"step":1,"change_minutes":4}]}`

// The wing can go up one step, and there's nothing else to try.
pub const wing_day = `{"name":"Spa","closes_at":"2100-01-01T17:00:00Z","lap_ms":90000,`
  + `"fuel_per_lap_ml":2000,"supplies":{"fuel_ml":200000,"tire_laps":100},"settings":[`
  + `{"name":"wing","value":5,"min":5,"max":6,"step":1,"change_minutes":4}]}`

// These two are edits to a day's body: a part of it, and what takes its place.
pub const with_bar = (
  `"change_minutes":4}`,
  `"change_minutes":4},{"name":"bar","value":2,"min":2,"max":3,"step":1,"change_minutes":10}`,
)

pub const on_worn_tires = (`"tire_laps":100`, `"tire_laps":14`)

// The wing and the bar can each go up one step.
pub const two_step_day = wing_day.replace(with_bar.0, with_bar.1)

pub const refuel_to_load = `"refuel":{"to_ml":20000,"minutes":3}`

// The wing can go up one step, and the car starts with the load, which lasts ten laps.
pub const refuel_day = `{"name":"Spa","closes_at":"2100-01-01T17:00:00Z","lap_ms":90000,`
  + `"fuel_per_lap_ml":2000,"supplies":{"fuel_ml":20000,"tire_laps":100},"settings":[`
  + `{"name":"wing","value":5,"min":5,"max":6,"step":1,"change_minutes":4}],`
  + refuel_to_load
  + "}"

// ## Bodies and replies

pub fn assignment(name: Str, role: Str) -> Text {
  json.object().put("name", name).put("role", role).finish()
}

pub fn time_sheet(step: Int, laps: Laps) -> Text {
  json.object().put("step", step).put("laps", laps).finish()
}

pub fn obstruction(run: Int, lap: Int, obstructed: Bool = true) -> Text {
  json.object().put("run", run).put("lap", lap).put("obstructed", obstructed).finish()
}

pub fn closing(closes_at: Str) -> Text { json.object().put("closes_at", closes_at).finish() }

pub fn figures(to_ml: Int, minutes: Int) -> Text {
  json.object().put("to_ml", to_ml).put("minutes", minutes).finish()
}

pub fn step_of(reply: Reply) -> (Int, Text) { (reply.int_at("step"), reply.text_at("action")) }

pub fn fueling(reply: Reply) -> (Int, Int, Int) {
  (reply.int_at("to_ml"), reply.int_at("add_ml"), reply.int_at("minutes"))
}

pub fn is_conflict(reply: Reply, code: Str) -> Bool {
  reply.status() == 409 and reply.text_at("error") == code
}

// ## The crew

// The path of a day, and its crew.
pub data Team { path: Text, engineer: TestClient, mechanic: TestClient, timekeeper: TestClient }

pub fn start_day(name: Str, body: Str = new_day) -> Team {
  engineer = sign_up(name)
  path = "/days/" + engineer.post("/days", body.replace("Spa", "{name} at Spa")).text_at("id")
  (mechanic, timekeeper) = (sign_up("{name}-mo"), sign_up("{name}-tim"))
  expect engineer.post("{path}/crew", assignment("{name}-mo", "mechanic")).status() == 200
  expect engineer.post("{path}/crew", assignment("{name}-tim", "timekeeper")).status() == 200
  Team { path, engineer, mechanic, timekeeper }
}

// A crew that refuels, on a day whose body has those parts replaced.
pub fn start_refuel_day(edits: [(Str, Str)] = []) -> Team {
  var body: Text = refuel_day
  for (usual, wanted) in edits { body = body.replace(usual, wanted) }
  start_day("ann", body)
}

// ## One request each, from whoever has that job

pub fn Team.next(self) -> Reply { @engineer.get("{@path}/next") }

pub fn Team.report(self) -> Reply { @mechanic.get("{@path}/report") }

pub fn Team.runs(self) -> Reply { @engineer.get("{@path}/runs") }

pub fn Team.confirm(self, step: Int) -> Reply {
  @mechanic.post("{@path}/changes", json.object().put("step", step).finish())
}

pub fn Team.refuel(self, step: Int) -> Reply {
  @mechanic.post("{@path}/refuels", json.object().put("step", step).finish())
}

pub fn Team.report_stop(
  self,
  step: Int,
  fuel_ml: Int,
  withdraw_run: Bool? = none,
  tire_laps: Int = 100,
) -> Reply {
  var report = json.object()
    .put("step", step)
    .object("supplies", json.object().put("fuel_ml", fuel_ml).put("tire_laps", tire_laps))
  if withdraw_run is some(flag) { report = report.put("withdraw_run", flag) }
  @mechanic.post("{@path}/stops", report.finish())
}

pub fn Team.submit_laps(self, step: Int, laps: Laps) -> Reply {
  @timekeeper.post("{@path}/runs", time_sheet(step, laps))
}

pub fn Team.submit(self, step: Int, time_ms: LapMs) -> Reply {
  @submit_laps(step, even_laps(time_ms))
}

pub fn Team.mark(self, run: Int, lap: Int, obstructed: Bool = true) -> Reply {
  @timekeeper.post("{@path}/marks", obstruction(run, lap, obstructed))
}

pub fn Team.close_at(self, closes_at: Str) -> Reply {
  @engineer.put("{@path}/closing", closing(closes_at))
}

pub fn Team.set_load(self, to_ml: Int, minutes: Int) -> Reply {
  @engineer.put("{@path}/load", figures(to_ml, minutes))
}

// ## Several steps

// Confirms the changes and the refuel that the next run needs, and returns that run.
pub fn Team.prepare(self) -> Reply {
  var next = @next()
  while next.text_at("action") == "change" { next = @confirm(next.int_at("step")) }
  if next.text_at("action") == "refuel" { @refuel(next.int_at("step")) } else { next }
}

// Does a run of five even laps at each of those times, and returns the last reply.
pub fn Team.drive_evenly(self, times_ms: [LapMs]) -> Reply {
  replies = times_ms.map(time_ms => @submit(@prepare().int_at("step"), time_ms))
  expect replies.all(reply => reply.status() == 200)
  replies.last() else panic("there's a run")
}

// Does the next run. Each lap gains 10 ms for each lap of the day, and 60 for each since the
// refuel. It gains 200 with the bar at 3, and 240 from a load of 12000 ml.
pub fn Team.drive(self, wing_gain_ms: Int = 300, timed_laps: Int? = none) -> Reply {
  run = @prepare()
  earlier = @runs()
  var driven = 0
  for at in 0..earlier.int_at("runs.size") { driven += earlier.int_at("runs.{at}.laps.size") + 2 }
  var gain_ms = if run.json_at("car.wing") == "6.000" { wing_gain_ms } else { 0 }
  if run.json_at("car").contains(`"bar":3.000`) { gain_ms += 200 }
  if run.int_at("supplies.fuel_ml") == 12_000 { gain_ms += 240 }
  laps = List.filled_by(timed_laps else run.int_at("timed_laps"), at => {
    Lap { time_ms: 90_000 - 10 * (driven + at + 1) - 60 * (at + 1) - gain_ms }
  })

  @submit_laps(run.int_at("step"), laps)
}

// Does steps 1 to 5, in which more wing gains 300 ms on a track that's getting faster.
pub fn Team.compare_wing(self) -> Reply {
  expect @submit(1, 90_100).status() == 200 and @confirm(2).status() == 200
  expect @submit(3, 89_700).status() == 200 and @confirm(4).status() == 200
  @submit(5, 89_900)
}

// The wing has had its trial, and step 5 is the closing baseline run.
pub fn team_on_closing_run() -> Team {
  team = start_day("ann", two_step_day)
  expect team.submit(1, 90_000).status() == 200 and team.confirm(2).status() == 200
  expect team.submit(3, 89_700).status() == 200 and team.confirm(4).status() == 200
  team
}

// Marks a run's first three laps, and returns the last reply.
pub fn Team.spoil(self, run: Int) -> Reply {
  for lap in 1..=2 { expect @mark(run, lap).status() == 200 }
  @mark(run, 3)
}

// ## What the day shows

// Each change's verdict, gain and margin.
pub fn Team.lines(self) -> List<(Text, Int, Int)> {
  report = @report()
  List.filled_by(report.int_at("changes.size"), at => {
    line = "changes.{at}"
    (
      report.text_at("{line}.verdict"),
      report.int_at("{line}.gain_ms"),
      report.int_at("{line}.margin_ms"),
    )
  })
}

pub fn Team.shown_load(self) -> Text { @engineer.get(@path).json_at("refuel") }

pub fn Team.bodies(self, routes: [Str]) -> List<Text> {
  routes.map(route => @engineer.get(@path + route).body)
}

pub fn Team.is_first_lap_obstructed(self) -> Bool {
  json.decode<Bool>(@runs().json_at("runs.0.laps.0.obstructed"))
}
