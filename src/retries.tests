// Requests that are sent again with their idempotency keys, through the real server.
import random
import server/scenarios { Reply, TestClient, kill, move_clock, power_loss, start, stored_rows }
import ./driving { even_laps }
import ./team {
  Team, assignment, closing, figures, is_conflict, new_day, obstruction, on_worn_tires, sign_up,
  start_day, start_refuel_day, step_of, time_sheet, two_step_day, wing_day, with_bar, with_server,
}

with scenarios

// ## The first was taken

test "a day is saved once for each idempotency key, and survives a crash" {
  with_server(() => {
    ann = sign_up("ann").with_header("idempotency-key", "k")
    id = ann.post("/days", new_day).text_at("id")
    kill()
    start([])
    expect ann.post("/days", new_day).text_at("id") == id
    expect stored_rows("days").size == 1
  })
}

test "a retry with its idempotency key doesn't undo a later mark or closing time" {
  with_server(() => {
    team = start_day("ann")
    Team { path, engineer, timekeeper, .. } = team
    expect team.submit(1, 90_000).status() == 200
    (marks, early) = ("{path}/marks", closing("2027-03-01T16:00:00Z"))
    (tim, ann) = (
      timekeeper.with_header("idempotency-key", "mark"),
      engineer.with_header("idempotency-key", "closing"),
    )

    expect tim.post(marks, obstruction(1, 1)).status() == 200
    expect ann.put("{path}/closing", early).status() == 200
    expect team.mark(1, 1, obstructed: false).status() == 200
    expect team.close_at("2027-03-01T18:00:00Z").status() == 200

    expect tim.post(marks, obstruction(1, 1)).status() == 200
    expect ann.put("{path}/closing", early).status() == 200
    expect not team.is_first_lap_obstructed()
    expect engineer.get(path).text_at("closes_at").starts_with("2027-03-01T18:00")
  })
}

test "a retry with its idempotency key doesn't undo a later load" {
  with_server(() => {
    team = start_refuel_day([on_worn_tires])
    ann = team.engineer.with_header("idempotency-key", "load")
    expect ann.put("{team.path}/load", figures(12_000, 2)).status() == 200
    expect team.set_load(30_000, 5).status() == 200
    expect ann.put("{team.path}/load", figures(12_000, 2)).status() == 200
    expect team.shown_load() == figures(30_000, 5)
  })
}

// ## The first was refused

test "the retry of a refused load is refused again, even after a restart" {
  with_server(() => {
    team = start_refuel_day()
    (route, light) = ("{team.path}/load", figures(12_000, 2))
    first = team.engineer.with_header("idempotency-key", "A")
    expect is_conflict(first.put(route, light), "run_pending")
    expect team.submit(1, 90_000).status() == 200
    correction = team.engineer.with_header("idempotency-key", "B").put(route, figures(20_000, 5))
    expect correction.status() == 200
    expect team.drive_evenly([89_700]).status() == 200

    power_loss()
    start([])
    expect is_conflict(first.put(route, light), "run_pending")
    expect team.shown_load() == figures(20_000, 5)
    refuel = team.confirm(5)
    expect step_of(refuel) == (6, "refuel") and refuel.int_at("to_ml") == 20_000
    expect refuel.text_at("purpose") == "closing_baseline"
    expect team.engineer.with_header("idempotency-key", "new").put(route, light).status() == 200
  })
}

test "the retry of a mark that came before its run is refused again" {
  with_server(() => {
    team = start_day("ann", two_step_day)
    (route, tim) = ("{team.path}/marks", team.timekeeper.with_header("idempotency-key", "C"))
    expect tim.post(route, obstruction(1, 1)).status() == 404
    expect team.submit(1, 90_000).status() == 200
    expect tim.post(route, obstruction(1, 1)).status() == 404
    expect not team.is_first_lap_obstructed()
    expect team.mark(1, 1).status() == 200 and team.is_first_lap_obstructed()
  })
}

test "a mark that wasn't the sender's job is refused again, even once they've been given it" {
  with_server(() => {
    team = start_day("ann", wing_day)
    (route, mark) = ("{team.path}/marks", obstruction(1, 1))
    first = team.mechanic.with_header("idempotency-key", "A")
    expect team.submit(1, 90_000).status() == 200 and first.post(route, mark).status() == 403
    expect team.engineer.post("{team.path}/crew", assignment("ann-mo", "timekeeper")).status()
      == 200

    expect first.post(route, mark).status() == 403 and not team.is_first_lap_obstructed()
    expect team.mechanic.with_header("idempotency-key", "B").post(route, mark).status() == 200
    expect team.is_first_lap_obstructed()
  })
}

// ## Either

// A mark, a load or a report of a step, which may be too early, too late or just right.
fn random_request(edit rng: random.Rng, step: Int) -> (Text, Text, Text) {
  match rng.below(5) {
    0..=1 => ("POST", "/marks", obstruction(rng.between(1, 4), 1, rng.below(2) == 0))
    2..=3 => ("PUT", "/load", figures(if rng.below(2) == 0 { 12_000 } else { 20_000 }, 3))
    else => ("POST", "/runs", time_sheet(step + rng.below(3), even_laps(90_000)))
  }
}

test "for 24 hours, any retry gets its first reply and changes nothing" (seed: u64) {
  with_server(() => {
    team = start_refuel_day([with_bar])
    var rng = random.new(seed), sent = List<(TestClient, (Text, Text, Text), Reply)>()
    for round in 0..6 {
      for i in 0..3 {
        sender = team.engineer.with_header("idempotency-key", "{round}.{i}")
        request = random_request(edit rng, team.next().int_at("step"))
        sent.push((sender, request, sender.call(request.0, team.path + request.1, request.2)))
      }

      if team.prepare().text_at("action") == "run" and rng.below(2) == 0 {
        expect team.drive().status() == 200
      }

      if rng.below(3) == 0 {
        power_loss()
        start([])
      }

      move_clock(3h + 59m)
      before = team.bodies(["", "/next", "/runs"])
      for (sender, (method, route, body), first) in sent {
        retry = sender.call(method, team.path + route, body)
        expect retry.status() == first.status() and retry.body == first.body
      }

      expect team.bodies(["", "/next", "/runs"]) == before
    }
  })
}
