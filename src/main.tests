// These tests run the real server on a simulated network, disk and clock.
import json
import random
import tasks
import server/access_test { Customer }
import server/request_search
import server/scenarios {
  Reply, TestClient, anonymous, day, kill, move_clock, power_loss, start, stored_rows, wait,
}
import server/two_worlds
import ./driving { even_laps, uneven_laps }
import ./runs { Lap }
import ./team {
  Team, assignment, closing, figures, fueling, is_conflict, log_in, new_day, obstruction,
  on_worn_tires, refuel_day, refuel_to_load, sign_up, start_day, start_refuel_day, step_of,
  team_on_closing_run, time_sheet, two_step_day, with_bar, with_server,
}

test "a day is saved once for each idempotency key, and survives a crash" with scenarios {
  with_server(() => {
    ann = sign_up("ann").with_header("idempotency-key", "k")
    id = ann.post("/days", new_day).text_at("id")
    kill()
    start([])
    expect ann.post("/days", new_day).text_at("id") == id
    expect stored_rows("days").size == 1
  })
}

test "a day that makes no sense is refused" with scenarios {
  with_server(() => {
    ann = sign_up("ann")
    mistakes = [
      (`"value":5`, `"value":10`),
      (`"step":1`, `"step":0`),
      (`"camber"`, `"wing"`),
      (`"Spa"`, `" "`),
      (`"change_minutes":4`, `"change_minutes":-1`),
      (`"fuel_per_lap_ml":2000`, `"fuel_per_lap_ml":0`),
      (`"lap_ms"`, `"timed_laps":2,"lap_ms"`),
      (`"lap_ms"`, `"min_gain":20,"lap_ms"`),
    ]

    for (right, wrong) in mistakes {
      expect ann.post("/days", new_day.replace(right, wrong)).status() == 400
    }
  })
}

test "the engineer chooses the crew, and only they can see the day" with scenarios {
  with_server(() => {
    Team { path, engineer, mechanic, timekeeper } = start_day("ann")
    bo = sign_up("bo")
    expect mechanic.get(path).text_at("settings.1.name") == "wing"
    expect timekeeper.get("/days").text_at("days.0.role") == "timekeeper"
    expect bo.get(path).status() == 404 and bo.get("/days").int_at("days.size") == 0

    expect mechanic.post("{path}/crew", assignment("bo", "mechanic")).status() == 403
    expect engineer.post("{path}/crew", assignment("bo", "engineer")).status() == 400
    expect engineer.post("{path}/crew", assignment("ann", "mechanic")).status() == 409
    expect engineer.post("{path}/crew", assignment("nobody", "mechanic")).status() == 422

    bo_id = engineer.post("{path}/crew", assignment("bo", "mechanic")).text_at("id")
    expect bo.get("{path}/crew").int_at("crew.size") == 4
    expect mechanic.delete("{path}/crew/{bo_id}").status() == 403
    expect bo.delete("{path}/crew/{bo_id}").status() == 204
    expect bo.get(path).status() == 404

    expect mechanic.delete(path).status() == 403
    expect engineer.delete(path).status() == 204
    expect mechanic.get("/days").int_at("days.size") == 0
  })
}

test "the crew is led through a comparison, and on from a gain" with scenarios {
  with_server(() => {
    team = start_day("ann")
    expect team.next().body
      == `{"action":"run","step":1,"purpose":"opening_baseline",`
        + `"testing":{"decision":"new_setting","setting":"wing","from":5.000,"to":6.000},`
        + `"car":{"camber":-3.000,"wing":5.000},"supplies":{"fuel_ml":100000,"tire_laps":60},`
        + `"laps_left":50,"laps":7,"timed_laps":5}`

    next = team.compare_wing()
    expect next.text_at("action") == "change" and next.int_at("minutes") == 4
    expect next.json_at("adjustments") == `[{"setting":"wing","from":5.000,"to":6.000}]`
    expect next.json_at("testing")
      == `{"decision":"continue","setting":"wing","from":6.000,"to":7.000}`
    expect next.int_at("laps_left") == 29
  })
}

test "the report gives each change's worth, and the runs that it rests on" with scenarios {
  with_server(() => {
    team = start_day("ann")
    _ = team.compare_wing()
    expect team.confirm(6).status() == 200 and team.submit(7, 89_500).status() == 200
    expect team.confirm(8).status() == 200 and team.submit(9, 89_600).status() == 200
    expect team.confirm(10).status() == 200 and team.submit(11, 89_500).status() == 200

    // The first margin isn't 0, since each run's laps are level while the baselines drift.
    expect team.report().body
      == `{"best_setup":{"camber":-3.000,"wing":6.000},"total_gain_ms":300,"changes":[`
        + `{"setting":"wing","from":5.000,"to":6.000,"verdict":"accepted","kept":true,`
        + `"gain_ms":300,"margin_ms":31,`
        + `"comparisons":[{"runs":[1,2,3],"gain_ms":300,"margin_ms":31}]},`
        + `{"setting":"wing","from":6.000,"to":7.000,"verdict":"rejected","kept":false,`
        + `"gain_ms":-100,"margin_ms":0,`
        + `"comparisons":[{"runs":[4,5,6],"gain_ms":-100,"margin_ms":0}]}]}`

    page = team.mechanic.get("{team.path}/runs?from=2&limit=2")
    expect page.int_at("runs.size") == 2 and page.int_at("next") == 4
    expect page.int_at("runs.0.run") == 2 and page.text_at("runs.0.testing.setting") == "wing"
    expect page.int_at("runs.1.laps.4.time_ms") == 89_900
    expect team.mechanic.get("{team.path}/runs?from=9").body == `{"runs":[]}`
  })
}

test "a lap that's marked as obstructed afterward drops out of the estimate" with scenarios {
  with_server(() => {
    team = start_day("ann")
    Team { path, mechanic, timekeeper, .. } = team
    expect team.submit(1, 90_000).status() == 200 and team.confirm(2).status() == 200
    blocked = `{"step":3,"laps":[{"time_ms":89800},{"time_ms":94800},{"time_ms":89800},`
      + `{"time_ms":89800},{"time_ms":99999,"obstructed":true}]}`
    expect timekeeper.post("{path}/runs", blocked).status() == 200
    expect team.confirm(4).status() == 200 and team.submit(5, 90_000).status() == 200
    expect team.report().int_at("changes.0.gain_ms") == -1_050

    expect mechanic.post("{path}/marks", obstruction(2, 2)).status() == 403
    for (run, lap) in [(0, 1), (4, 1), (2, 0), (2, 6)] {
      expect team.mark(run, lap).status() == 404
    }

    expect team.mark(2, 2).status() == 200
    report = team.report()
    expect report.int_at("changes.0.gain_ms") == 200
    expect report.text_at("changes.0.verdict") == "accepted"
  })
}

test "only the changes that lead to the best setup are kept, and count in the total"
    with scenarios {
  with_server(() => {
    team = start_day("ann")
    expect team.submit(1, 90_000).status() == 200 and team.confirm(2).status() == 200
    expect team.submit_laps(3, uneven_laps()).status() == 200
    for (step, time_ms) in [(4, 90_000), (6, 89_400), (8, 90_000)] {
      expect team.confirm(step).status() == 200 and team.submit(step + 1, time_ms).status() == 200
    }

    expect team.mark(2, 5).status() == 200
    expect team.report().body
      == `{"best_setup":{"camber":-2.750,"wing":5.000},"total_gain_ms":600,"changes":[`
        + `{"setting":"wing","from":5.000,"to":6.000,"verdict":"accepted","kept":false,`
        + `"gain_ms":100,"margin_ms":0,`
        + `"comparisons":[{"runs":[1,2,3],"gain_ms":100,"margin_ms":0}]},`
        + `{"setting":"camber","from":-3.000,"to":-2.750,"verdict":"accepted","kept":true,`
        + `"gain_ms":600,"margin_ms":0,`
        + `"comparisons":[{"runs":[3,4,5],"gain_ms":600,"margin_ms":0}]}]}`
  })
}

test "mechanics confirm changes and timekeepers submit laps, or the engineer does" with scenarios {
  with_server(() => {
    Team { path, engineer, mechanic, timekeeper } = start_day("ann")
    expect mechanic.post("{path}/runs", time_sheet(1, even_laps(90_000))).status() == 403
    expect engineer.post("{path}/runs", time_sheet(1, even_laps(90_000))).status() == 200
    expect timekeeper.post("{path}/changes", `{"step":2}`).status() == 403
    expect engineer.post("{path}/changes", `{"step":2}`).status() == 200
  })
}

const withdrawal = `{"step":5,"supplies":{"fuel_ml":90000,"tire_laps":50},"withdraw_run":true}`

// Whether a mechanic and a timekeeper may send each request. The engineer may send them all.
const requests: List<(Text, Text, Text, Bool, Bool)> = [
  ("GET", "", "", true, true),
  ("GET", "/crew", "", true, true),
  ("GET", "/next", "", true, true),
  ("GET", "/runs", "", true, true),
  ("GET", "/report", "", true, true),
  ("POST", "/changes", `{"step":2}`, true, false),
  ("POST", "/refuels", `{"step":3}`, true, false),
  ("POST", "/runs", `{"step":4,"laps":[]}`, false, true),
  ("POST", "/stops", withdrawal, true, false),
  ("POST", "/marks", `{"run":1,"lap":1,"obstructed":true}`, false, true),
  ("PUT", "/closing", `{"closes_at":"2027-03-01T18:00:00Z"}`, false, false),
  ("PUT", "/load", `{"to_ml":12000,"minutes":2}`, false, false),
  ("POST", "/crew", `{"name":"bo","role":"mechanic"}`, false, false),
  ("DELETE", "", "", false, false),
]

test "each route serves just the roles whose job it is, and hides the day from anyone else"
    with scenarios {
  role = each(state.Role.all)
  with_server(() => {
    team = start_day("ann", refuel_day)
    (outsider, _) = (sign_up("cy"), sign_up("bo"))
    expect team.submit(1, 90_000).status() == 200
    for (method, route, body, for_mechanic, for_timekeeper) in requests {
      path = team.path + route
      refusal = outsider.call(method, path, body)
      expect refusal.status() == 404
      expect refusal.body == outsider.call(method, "/days/nothing{route}", body).body

      (client, is_allowed) = match role {
        :engineer => (copy team.engineer, true)
        :mechanic => (copy team.mechanic, for_mechanic)
        :timekeeper => (copy team.timekeeper, for_timekeeper)
      }

      if not is_allowed {
        expect client.call(method, path, body).text_at("error") == "not_your_job"
      }

      sender = if is_allowed { client } else { copy team.engineer }
      expect sender.call(method, path, body).status() == if method == "DELETE" { 204 } else { 200 }
    }
  })
}

test "someone who was taken off the crew can't replay a reply" with scenarios {
  with_server(() => {
    Team { path, engineer, timekeeper, .. } = start_day("ann")
    tim = timekeeper.with_header("idempotency-key", "k")
    for _ in 0..2 {
      expect tim.post("{path}/runs", time_sheet(1, even_laps(90_000))).contains("wing")
    }

    tim_id = engineer.post("{path}/crew", assignment("ann-tim", "timekeeper")).text_at("id")
    expect engineer.delete("{path}/crew/{tim_id}").status() == 204
    expect not tim.post("{path}/runs", time_sheet(1, even_laps(90_000))).contains("wing")
  })
}

test "a retry with its idempotency key doesn't undo a later mark or closing time" with scenarios {
  with_server(() => {
    team = start_day("ann")
    Team { path, engineer, timekeeper, .. } = team
    expect team.submit(1, 90_000).status() == 200
    (marks, early) = ("{path}/marks", closing("2027-03-01T16:00:00Z"))
    (tim, ann) = (
      timekeeper.with_header("idempotency-key", "mark"),
      engineer.with_header("idempotency-key", "closing"),
    )

    expect tim.post(marks, obstruction(1, 1)).status() == 200
    expect ann.put("{path}/closing", early).status() == 200
    expect team.mark(1, 1, obstructed: false).status() == 200
    expect team.close_at("2027-03-01T18:00:00Z").status() == 200

    expect tim.post(marks, obstruction(1, 1)).status() == 200
    expect ann.put("{path}/closing", early).status() == 200
    expect not team.is_first_lap_obstructed()
    expect engineer.get(path).text_at("closes_at").starts_with("2027-03-01T18:00")
  })
}

test "a stop is asked for when fuel is short, and a mechanic reports it" with scenarios {
  with_server(() => {
    team = start_day("ann")
    Team { path, mechanic, timekeeper, .. } = team
    low = `{"step":1,"supplies":{"fuel_ml":29999,"tire_laps":60},"withdraw_run":true}`
    expect timekeeper.post("{path}/stops", low).status() == 403
    next = mechanic.post("{path}/stops", low)
    expect next.text_at("action") == "stop" and next.int_at("min_fuel_ml") == 30_000
    expect is_conflict(mechanic.post("{path}/stops", low), "stale_step")
    expect team.report_stop(2, 30_000, tire_laps: 60).int_at("laps") == 5
  })
}

test "a stop that's reported before the laps is refused, and the comparison is kept"
    with scenarios {
  with_server(() => {
    team = team_on_closing_run()
    before = team.next()
    expect before.int_at("step") == 5 and before.int_at("laps_left") == 86
    for refusal in [team.report_stop(5, 100_000), team.report_stop(5, 100_000, false)] {
      expect is_conflict(refusal, "run_pending")
      expect refusal.contains("submit its laps first") and refusal.contains("withdraw_run")
    }

    expect is_conflict(team.report_stop(4, 100_000), "stale_step")
    expect team.next().body == before.body

    expect team.submit(5, 90_000).text_at("action") == "change"
    report = team.report()
    expect report.text_at("changes.0.verdict") == "accepted"
    expect report.int_at("changes.0.gain_ms") == 300

    late = team.report_stop(5, 100_000)
    expect is_conflict(late, "stale_step")
    expect team.report_stop(6, 100_000).int_at("laps_left") == 50
  })
}

test "a stop that says the run wasn't driven withdraws it" with scenarios {
  with_server(() => {
    team = team_on_closing_run()
    next = team.report_stop(5, 100_000, withdraw_run: true)
    expect next.status() == 200 and next.int_at("step") == 6 and next.int_at("laps_left") == 50
    expect next.text_at("action") == "run" and next.text_at("purpose") == "opening_baseline"

    late = team.submit(5, 90_000)
    expect is_conflict(late, "stale_step")
  })
}

test "a delayed copy of a fuel reading doesn't replace a newer one, even after a restart"
    with scenarios {
  restarts = each(false, true)
  with_server(() => {
    team = start_day("ann", two_step_day)
    change = team.submit(1, 90_000)
    expect change.json_at("adjustments") == `[{"setting":"wing","from":5.000,"to":6.000}]`
    for (step, fuel_ml, laps_left) in [(2, 100_000, 50), (3, 8_000, 4)] {
      next = team.report_stop(step, fuel_ml)
      expect next.int_at("step") == step + 1 and next.int_at("laps_left") == laps_left
      for field in ["action", "adjustments", "purpose", "testing"] {
        expect next.json_at(field) == change.json_at(field)
      }
    }

    if restarts {
      kill()
      start([])
    }

    for late in [team.report_stop(2, 100_000), team.confirm(2)] {
      expect is_conflict(late, "stale_step")
    }

    back = team.confirm(4)
    expect back.int_at("step") == 5 and back.int_at("laps_left") == 4
    expect back.json_at("adjustments") == `[{"setting":"wing","from":6.000,"to":5.000}]`
    stop = team.confirm(5)
    expect stop.int_at("step") == 6 and stop.text_at("action") == "stop"
  })
}

test "the day finishes when the track closes, unless the engineer extends it" with scenarios {
  with_server(() => {
    team = start_day("ann")
    move_clock(7h + 40m)
    expect team.submit(1, 90_000).text_at("reason") == "out_of_time"

    later = "2027-03-01T18:00:00Z"
    expect team.mechanic.put("{team.path}/closing", closing(later)).status() == 403
    expect team.close_at(later).text_at("purpose") == "trial"

    // The change that's under way is finished, and then undone.
    expect team.close_at("0001-01-01T00:00:00Z").int_at("step") == 3
    expect team.confirm(3).json_at("adjustments") == `[{"setting":"wing","from":6.000,"to":5.000}]`
    expect team.confirm(4).text_at("reason") == "out_of_time"
    expect team.close_at("9999-12-31T23:59:59Z").text_at("purpose") == "trial"
  })
}

test "when several people report a step at once, it's recorded once" with scenarios {
  with_server(() => {
    team = start_day("ann")
    replies = simulate(only: [], () => tasks.map_index(3, _ => team.submit(1, 90_000)))
    expect replies.map(reply => reply.status()).sorted() == [200, 409, 409]
    expect team.next().int_at("laps_left") == 43
  })
}

test "of several readings that are sent at once during a change, one is taken" with scenarios {
  with_server(() => {
    team = start_day("ann")
    expect team.submit(1, 90_000).text_at("action") == "change"
    replies = simulate(only: [], () => tasks.map_index(3, i => team.report_stop(2, 8_000 * i)))
    expect replies.map(reply => reply.status()).sorted() == [200, 409, 409]
    expect team.next().body == replies.first_where(reply => reply.status() == 200)?.body
  })
}

test "laps are taken whether a stop is reported just before them or just after" with scenarios {
  with_server(() => {
    team = team_on_closing_run()
    replies = simulate(only: [], () => tasks.map_index(2, i => {
      if i == 0 { team.report_stop(5, 100_000) } else { team.submit(5, 90_000) }
    }))

    expect replies.map(reply => reply.status()) == [409, 200]
    expect team.next().int_at("step") == 6 and team.next().int_at("laps_left") == 79
  })
}

test "a run and marks that are sent at once are all kept, and outlast a power failure"
    with scenarios {
  with_server(() => {
    team = start_day("ann")
    expect team.compare_wing().status() == 200 and team.confirm(6).status() == 200
    replies = simulate(only: [], () => tasks.map_index(3, i => match i {
      0 => team.submit(7, 89_500)
      1 => team.mark(2, 1)
      else => team.engineer.post("{team.path}/marks", obstruction(2, 4))
    }))

    expect replies.all(reply => reply.status() == 200)
    power_loss()
    start([])
    listed = team.runs()
    expect listed.int_at("runs.size") == 4 and listed.int_at("runs.3.laps.0.time_ms") == 89_500
    expect listed.json_at("runs.1.laps")
      == json.encode(List.filled_by(5, i => Lap { time_ms: 89_700, obstructed: i == 0 or i == 3 }))
  })
}

test "whatever fails, acknowledged steps are kept and retries aren't recorded twice"
    with scenarios {
  with_server(() => {
    team = start_day("ann")
    replies = simulate(() => [team.submit(1, 90_000), team.confirm(2), team.submit(3, 89_000)])
    reached = team.next().int_at("step")
    for i, reply in replies {
      if reply.end is :status(200) { expect reached > i + 1 }
    }

    retries = [team.submit(1, 90_000), team.confirm(2), team.submit(3, 89_000)]
    for i, reply in retries {
      expect reply.status() == if reached > i + 1 { 409 } else { 200 }
    }

    expect team.next().int_at("step") == 4 and team.next().int_at("laps_left") == 36
  })
}

// ## Days that refuel

test "a day shows its refuel, whose load has to cover five laps" with scenarios {
  with_server(() => {
    ann = sign_up("ann")
    for refuel in [`{"to_ml":10000,"minutes":0}`, `{"to_ml":1000000,"minutes":1440}`] {
      made = ann.post("/days", refuel_day.replace(refuel_to_load, `"refuel":` + refuel))
      expect made.status() == 201
      expect ann.get("/days/" + made.text_at("id")).json_at("refuel") == refuel
    }

    mistakes = [
      `{"to_ml":9999,"minutes":3}`,
      `{"to_ml":1000001,"minutes":3}`,
      `{"to_ml":20000,"minutes":-1}`,
      `{"to_ml":20000,"minutes":1441}`,
      `{"to_ml":20000,"minutes":2.5}`,
      `{"to_ml":20000,"minutes":3,"add_ml":1}`,
      `{"to_ml":20000}`,
      `{"minutes":3}`,
      "null",
    ]

    for refuel in mistakes {
      body = refuel_day.replace(refuel_to_load, `"refuel":` + refuel)
      expect ann.post("/days", body).status() == 400
    }

    expect not ann.get("/days/" + ann.post("/days", new_day).text_at("id")).contains("refuel")
  })
}

test "the car is refueled before each run, after any change, and not for the finish"
    with scenarios {
  with_server(() => {
    team = start_refuel_day()
    expect step_of(team.next()) == (1, "run") and team.next().int_at("laps") == 7
    expect step_of(team.drive()) == (2, "change")
    expect team.confirm(2).body
      == `{"action":"refuel","step":3,"purpose":"trial",`
        + `"testing":{"decision":"new_setting","setting":"wing","from":5.000,"to":6.000},`
        + `"car":{"wing":6.000},"supplies":{"fuel_ml":6000,"tire_laps":93},"laps_left":3,`
        + `"to_ml":20000,"add_ml":14000,"minutes":3}`

    trial = team.refuel(3)
    expect step_of(trial) == (4, "run") and trial.int_at("laps") == 7
    expect trial.json_at("supplies") == `{"fuel_ml":20000,"tire_laps":93}`
    expect step_of(team.drive()) == (5, "change") and step_of(team.confirm(5)) == (6, "refuel")
    expect team.refuel(6).text_at("purpose") == "closing_baseline"
    expect team.drive().json_at("adjustments") == `[{"setting":"wing","from":5.000,"to":6.000}]`
    expect team.lines() == [("accepted", 300, 0)]

    finish = team.confirm(8)
    expect step_of(finish) == (9, "finish") and finish.text_at("reason") == "all_tested"
    expect finish.json_at("supplies") == `{"fuel_ml":6000,"tire_laps":79}`
  })
}

test "runs of different lengths are compared at like fuel" with scenarios {
  with_server(() => {
    team = start_refuel_day()
    for timed_laps in [3, 8] { expect team.drive(300, timed_laps).status() == 200 }
    expect team.confirm(5).int_at("add_ml") == 20_000
    expect team.drive(300, 4).status() == 200 and team.lines() == [("accepted", 300, 0)]
  })
}

test "a slower wing stays rejected when its heavy laps and the baselines' light ones are marked"
    with scenarios {
  with_server(() => {
    team = start_refuel_day()
    for _ in 0..3 { expect team.drive(-30).status() == 200 }
    expect team.lines() == [("rejected", -30, 0)]
    for (run, lap) in [(2, 1), (2, 2), (1, 4), (1, 5), (3, 4), (3, 5)] {
      expect step_of(team.mark(run, lap)) == (8, "finish")
      expect team.lines() == [("rejected", -30, 0)]
    }
  })
}

test "an outright win and a shared baseline run are judged at like fuel too" with scenarios {
  with_server(() => {
    team = start_refuel_day()
    for _ in 0..3 { expect team.drive(55).status() == 200 }
    expect team.lines() == [("undecided", 55, 0)]
    for lap in [1, 2] {
      expect team.mark(2, lap).status() == 200 and team.lines() == [("undecided", 55, 0)]
    }

    for _ in 0..2 { expect team.drive(55).status() == 200 }
    expect team.lines() == [("accepted", 55, 0)]
    for (run, lap) in [(3, 1), (3, 2), (4, 4), (4, 5)] {
      expect team.mark(run, lap).status() == 200 and team.lines() == [("accepted", 55, 0)]
    }
  })
}

test "a car with too much fuel is drained, and each run fits a small load" with scenarios {
  with_server(() => {
    team =
      start_refuel_day([(`"to_ml":20000`, `"to_ml":11000`), (`"fuel_ml":20000`, `"fuel_ml":50000`)])

    expect step_of(team.next()) == (1, "refuel") and team.next().int_at("add_ml") == -39_000
    run = team.refuel(1)
    expect step_of(run) == (2, "run") and run.int_at("laps") == 5 and run.int_at("timed_laps") == 3
    for step in [3, 6] {
      expect step_of(team.drive()) == (step, "change")
      expect team.confirm(step).int_at("add_ml") == 10_000
    }

    expect team.drive().int_at("step") == 9
    expect team.lines() == [("accepted", 300, 0)]
  })
}

test "on a day that refuels, a stop is only for tires" with scenarios {
  fuel_ml = each(5_000, 20_000)
  with_server(() => {
    team = start_refuel_day([on_worn_tires])
    stop = team.next()
    expect step_of(stop) == (1, "stop")
    expect stop.int_at("min_tire_laps") == 15 and stop.int_at("min_fuel_ml") == 0

    var next = team.report_stop(1, fuel_ml, tire_laps: 18)
    if fuel_ml == 5_000 {
      expect step_of(next) == (2, "refuel") and next.int_at("add_ml") == 15_000
      next = team.refuel(2)
    }

    expect step_of(next) == (if fuel_ml == 5_000 { 3 } else { 2 }, "run")
      and next.int_at("laps") == 6
  })
}

test "a refuel stands until a mechanic confirms it, and is taken once" with scenarios {
  with_server(() => {
    team = start_refuel_day()
    expect team.drive().status() == 200
    refuel = team.confirm(2)
    expect team.timekeeper.post("{team.path}/refuels", `{"step":3}`).status() == 403
    expect is_conflict(team.confirm(3), "wrong_step")
    expect is_conflict(team.submit(3, 90_000), "wrong_step")
    expect team.mark(1, 1).body == refuel.body
    for closes_at in ["2000-01-01T00:00:00Z", "2100-01-01T17:00:00Z"] {
      expect team.close_at(closes_at).body == refuel.body
    }

    expect step_of(team.refuel(3)) == (4, "run")
    power_loss()
    start([])
    expect is_conflict(team.refuel(3), "stale_step") and is_conflict(team.refuel(4), "wrong_step")
    expect is_conflict(start_day("bo").refuel(1), "wrong_step")
  })
}

test "a stop that's reported on a refuel is taken, and breaks the comparison" with scenarios {
  with_server(() => {
    team = start_refuel_day()
    expect team.drive().status() == 200 and team.drive().status() == 200
    expect step_of(team.confirm(5)) == (6, "refuel")
    next = team.report_stop(6, 20_000)
    expect step_of(next) == (7, "run") and next.text_at("purpose") == "opening_baseline"
    expect team.drive().status() == 200
    expect team.lines().is_empty()
  })
}

test "a run that's withdrawn with less than the load is refueled again" with scenarios {
  with_server(() => {
    team = start_refuel_day()
    expect team.drive().status() == 200 and step_of(team.prepare()) == (4, "run")
    expect is_conflict(team.report_stop(4, 19_000, tire_laps: 93), "run_pending")
    back = team.report_stop(4, 19_000, withdraw_run: true, tire_laps: 93)
    expect back.json_at("adjustments") == `[{"setting":"wing","from":6.000,"to":5.000}]`
    refuel = team.confirm(5)
    expect step_of(refuel) == (6, "refuel") and refuel.int_at("add_ml") == 1_000
    expect refuel.text_at("purpose") == "opening_baseline"
  })
}

test "of refuels and a stop that are reported at once, one is taken" with scenarios {
  with_server(() => {
    team = start_refuel_day([(`"fuel_ml":20000`, `"fuel_ml":0`)])
    replies = simulate(only: [], () => tasks.map_index(3, i => {
      if i == 0 { team.report_stop(1, 8_000) } else { team.refuel(1) }
    }))

    expect replies.map(reply => reply.status()).sorted() == [200, 409, 409]
    expect team.next().body == replies.first_where(reply => reply.status() == 200)?.body
  })
}

// ## Changing the load

test "the search goes on from the best setup on a lighter load, and the results stand"
    with scenarios {
  with_server(() => {
    team = start_refuel_day([with_bar])
    for _ in 0..3 { expect team.drive().status() == 200 }
    expect team.lines() == [("accepted", 300, 0)]
    before = team.bodies(["/next", "/report", "/runs"])
    change = team.set_load(12_000, 2)
    expect step_of(change) == (8, "change") and change.body == before[0]
    expect change.json_at("supplies") == `{"fuel_ml":6000,"tire_laps":79}`
    expect team.bodies(["/next", "/report", "/runs"]) == before
    expect team.shown_load() == figures(12_000, 2)

    refuel = team.confirm(8)
    expect step_of(refuel) == (9, "refuel") and refuel.text_at("purpose") == "opening_baseline"
    expect fueling(refuel) == (12_000, 6_000, 2)
    expect team.set_load(12_000, 2).body == refuel.body

    run = team.refuel(9)
    expect step_of(run) == (10, "run") and run.int_at("laps") == 6 and run.int_at("timed_laps") == 4
    for step in [11, 14] {
      expect step_of(team.drive()) == (step, "change")
      expect fueling(team.confirm(step)) == (12_000, 12_000, 2)
    }

    expect step_of(team.drive()) == (17, "change")
    expect team.lines() == [("accepted", 300, 0), ("accepted", 200, 0)]
    report = team.report()
    expect report.json_at("changes.0.kept") == "true" and report.json_at("changes.1.kept") == "true"
    expect report.int_at("total_gain_ms") == 500

    finish = team.confirm(17)
    expect step_of(finish) == (18, "finish") and finish.text_at("reason") == "all_tested"
    expect finish.json_at("supplies") == `{"fuel_ml":0,"tire_laps":61}`
  })
}

test "a new load leaves a stop as it is, and outlasts a restart" with scenarios {
  fuel_ml = each(20_000, 30_000)
  with_server(() => {
    team = start_refuel_day([with_bar, on_worn_tires])
    expect step_of(team.set_load(30_000, 5)) == (1, "stop")
    power_loss()
    start([])
    expect team.shown_load() == figures(30_000, 5)

    next = team.report_stop(1, fuel_ml)
    if fuel_ml == 20_000 {
      expect step_of(next) == (2, "refuel") and fueling(next) == (30_000, 10_000, 5)
    } else {
      expect step_of(next) == (2, "run") and next.int_at("laps") == 7
    }
  })
}

test "a quicker refuel reopens a day that was out of time" with scenarios {
  is_lighter = each(false, true)
  with_server(() => {
    team = start_refuel_day([with_bar, ("2100-01-01T17:00", "2027-03-01T09:36")])
    finish = team.next()
    expect step_of(finish) == (1, "finish") and finish.text_at("reason") == "out_of_time"
    if is_lighter {
      refuel = team.set_load(12_000, 1)
      expect step_of(refuel) == (2, "refuel") and fueling(refuel) == (12_000, -8_000, 1)
    } else {
      expect team.set_load(30_000, 2).body == finish.body
      run = team.set_load(20_000, 1)
      expect step_of(run) == (2, "run") and run.int_at("laps") == 5
    }
  })
}

test "a day that has tested everything stays finished on a new load" with scenarios {
  with_server(() => {
    team = start_refuel_day()
    for _ in 0..3 { expect team.drive().status() == 200 }
    expect team.confirm(8).text_at("reason") == "all_tested"
    before = team.bodies(["/next", "/report"])
    expect step_of(team.set_load(12_000, 2)) == (9, "finish")
    expect team.bodies(["/next", "/report"]) == before
  })
}

test "a load that's out of its limits, or isn't the engineer's, changes nothing" with scenarios {
  with_server(() => {
    team = start_refuel_day([with_bar, on_worn_tires])
    (route, before) = ("{team.path}/load", team.bodies(["", "/next"]))
    mistakes = [
      figures(9_999, 3),
      figures(1_000_001, 3),
      figures(20_000, -1),
      figures(20_000, 1_441),
      `{"to_ml":12000}`,
      `{"minutes":2}`,
      `{"to_ml":12000,"minutes":2.5}`,
      `{"to_ml":12000,"minutes":2,"step":1}`,
      "null",
    ]

    for body in mistakes { expect team.engineer.put(route, body).status() == 400 }
    expect team.mechanic.put(route, figures(12_000, 2)).status() == 403
    expect team.timekeeper.put(route, figures(12_000, 2)).status() == 403
    expect sign_up("cy").put(route, figures(12_000, 2)).status() == 404
    expect team.bodies(["", "/next"]) == before and team.shown_load() == figures(20_000, 3)

    for (to_ml, minutes) in [(10_000, 0), (1_000_000, 1_440)] {
      expect team.set_load(to_ml, minutes).status() == 200
      expect team.shown_load() == figures(to_ml, minutes)
    }
  })
}

test "a day that doesn't refuel can't be given a load" with scenarios {
  with_server(() => {
    team = start_refuel_day([with_bar, on_worn_tires, ("," + refuel_to_load, "")])
    expect is_conflict(team.set_load(12_000, 2), "no_refuel")
    expect not team.engineer.get(team.path).contains("refuel")
  })
}

test "a proposed run holds up another load until its laps are in, but not new minutes"
    with scenarios {
  with_server(() => {
    team = start_refuel_day()
    before = team.bodies(["", "/next"])
    expect is_conflict(team.set_load(12_000, 2), "run_pending")
    expect team.bodies(["", "/next"]) == before
    expect team.set_load(20_000, 2).body == before[1] and team.shown_load() == figures(20_000, 2)
    expect team.drive().status() == 200 and step_of(team.set_load(12_000, 2)) == (2, "change")
  })
}

test "a refuel that's under way outlasts a new load and a restart" with scenarios {
  with_server(() => {
    team = start_refuel_day()
    expect team.drive().status() == 200
    refuel = team.confirm(2)
    expect team.set_load(12_000, 2).body == refuel.body
    power_loss()
    start([])
    expect team.next().body == refuel.body and team.shown_load() == figures(12_000, 2)
    expect team.refuel(3).int_at("supplies.fuel_ml") == 20_000
    expect fueling(team.confirm(4)) == (12_000, -8_000, 2)

    // The lighter car is faster, but the wing isn't.
    for _ in 0..3 { expect team.drive(-30).status() == 200 }
    expect team.lines() == [("rejected", -30, 0)]
  })
}

test "a refuel and a new load that are sent at once never leave a run on the wrong fuel"
    with scenarios {
  with_server(() => {
    team = start_refuel_day([(`"fuel_ml":20000`, `"fuel_ml":0`)])
    replies = simulate(only: [], () => tasks.map_index(2, i => {
      if i == 0 { team.refuel(1) } else { team.set_load(12_000, 2) }
    }))

    next = team.next()
    expect replies[0].status() == 200 and next.int_at("supplies.fuel_ml") == 20_000
    if replies[1].status() == 200 {
      expect step_of(next) == (2, "refuel") and fueling(next) == (12_000, -8_000, 2)
    } else {
      expect is_conflict(replies[1], "run_pending") and step_of(next) == (2, "run")
      expect team.shown_load() == figures(20_000, 3)
    }
  })
}

test "a retry with its idempotency key doesn't undo a later load" with scenarios {
  with_server(() => {
    team = start_refuel_day([on_worn_tires])
    ann = team.engineer.with_header("idempotency-key", "load")
    expect ann.put("{team.path}/load", figures(12_000, 2)).status() == 200
    expect team.set_load(30_000, 5).status() == 200
    expect ann.put("{team.path}/load", figures(12_000, 2)).status() == 200
    expect team.shown_load() == figures(30_000, 5)
  })
}

// ## Late marks and delayed requests

test "a stop that's under way outlasts a mark and a new closing time" with scenarios {
  with_server(() => {
    team = start_day("ann", two_step_day.replace("200000", "60000"))
    stop = team.drive_evenly([90_000, 90_100, 90_000])
    expect step_of(stop) == (6, "stop")
    expect team.spoil(3).body == stop.body and team.lines().is_empty()
    expect team.close_at("2100-01-02T17:00:00Z").body == stop.body

    run = team.report_stop(6, 60_000)
    expect step_of(run) == (7, "run") and run.text_at("purpose") == "opening_baseline"
    expect run.json_at("testing")
      == `{"decision":"new_setting","setting":"wing","from":5.000,"to":6.000}`
  })
}

test "a mark still plans a finish again" with scenarios {
  with_server(() => {
    team = start_day("ann", two_step_day.replace(with_bar.1, with_bar.0))
    expect step_of(team.drive_evenly([90_000, 90_100, 90_000])) == (6, "finish")
    run = team.spoil(3)
    expect step_of(run) == (7, "run") and run.text_at("purpose") == "closing_baseline"
  })
}

test "late marks don't let a comparison span two pauses, even after a restart" with scenarios {
  with_server(() => {
    team = start_refuel_day([(`"lap_ms":90000`, `"lap_ms":1000`)])
    expect team.submit(1, 90_000).status() == 200 and team.spoil(1).status() == 200
    expect team.prepare().text_at("purpose") == "opening_baseline"
    for _ in 0..2 {
      move_clock(21m)
      expect team.drive().status() == 200
    }

    expect team.drive().status() == 200 and team.lines() == [("accepted", 300, 0)]
    kill()
    start([])
    expect team.mark(1, 1, obstructed: false).status() == 200
    expect team.spoil(2).status() == 200 and team.lines().is_empty()
  })
}

test "the retry of a refused load is refused again, even after a restart" with scenarios {
  with_server(() => {
    team = start_refuel_day()
    (route, light) = ("{team.path}/load", figures(12_000, 2))
    first = team.engineer.with_header("idempotency-key", "A")
    expect is_conflict(first.put(route, light), "run_pending")
    expect team.submit(1, 90_000).status() == 200
    correction = team.engineer.with_header("idempotency-key", "B").put(route, figures(20_000, 5))
    expect correction.status() == 200
    expect team.drive_evenly([89_700]).status() == 200

    power_loss()
    start([])
    expect is_conflict(first.put(route, light), "run_pending")
    expect team.shown_load() == figures(20_000, 5)
    refuel = team.confirm(5)
    expect step_of(refuel) == (6, "refuel") and refuel.int_at("to_ml") == 20_000
    expect refuel.text_at("purpose") == "closing_baseline"
    expect team.engineer.with_header("idempotency-key", "new").put(route, light).status() == 200
  })
}

test "the retry of a mark that came before its run is refused again" with scenarios {
  with_server(() => {
    team = start_day("ann", two_step_day)
    (route, tim) = ("{team.path}/marks", team.timekeeper.with_header("idempotency-key", "C"))
    expect tim.post(route, obstruction(1, 1)).status() == 404
    expect team.submit(1, 90_000).status() == 200
    expect tim.post(route, obstruction(1, 1)).status() == 404
    expect not team.is_first_lap_obstructed()
    expect team.mark(1, 1).status() == 200 and team.is_first_lap_obstructed()
  })
}

// A mark, a load or a report of a step, which may be too early, too late or just right.
fn random_request(edit rng: random.Rng, step: Int) -> (Text, Text, Text) {
  match rng.below(5) {
    0..=1 => ("POST", "/marks", obstruction(rng.between(1, 4), 1, rng.below(2) == 0))
    2..=3 => ("PUT", "/load", figures(if rng.below(2) == 0 { 12_000 } else { 20_000 }, 3))
    else => ("POST", "/runs", time_sheet(step + rng.below(3), even_laps(90_000)))
  }
}

test "for 24 hours, any retry gets its first reply and changes nothing" (seed: u64) with scenarios {
  with_server(() => {
    team = start_refuel_day([with_bar])
    var rng = random.new(seed), sent = List<(TestClient, (Text, Text, Text), Reply)>()
    for round in 0..6 {
      for i in 0..3 {
        sender = team.engineer.with_header("idempotency-key", "{round}.{i}")
        request = random_request(edit rng, team.next().int_at("step"))
        sent.push((sender, request, sender.call(request.0, team.path + request.1, request.2)))
      }

      if team.prepare().text_at("action") == "run" and rng.below(2) == 0 {
        expect team.drive().status() == 200
      }

      if rng.below(3) == 0 {
        power_loss()
        start([])
      }

      move_clock(3h + 59m)
      before = team.bodies(["", "/next", "/runs"])
      for (sender, (method, route, body), first) in sent {
        retry = sender.call(method, team.path + route, body)
        expect retry.status() == first.status() and retry.body == first.body
      }

      expect team.bodies(["", "/next", "/runs"]) == before
    }
  })
}

// ## Every route

// The next two tests find each route by themselves, and start from these requests.
fn set_up_customer(name: Str) -> Customer {
  team = start_day(name)
  _ = team.compare_wing()
  expect team.mark(1, 1).status() == 200
  expect team.report_stop(6, 90_000, tire_laps: 39).status() == 200
  Team { path, engineer, mechanic, timekeeper } = team
  dry_day = refuel_day.replace(`"fuel_ml":20000`, `"fuel_ml":0`)
  dry_id = engineer.post("/days", dry_day).text_at("id")
  expect engineer.put("/days/{dry_id}/load", figures(12_000, 2)).status() == 200
  expect engineer.post("/days/{dry_id}/refuels", `{"step":1}`).status() == 200
  (session, spare) = (log_in(name), sign_up("{name}-spare"))
  spare_id = engineer.post("{path}/crew", assignment("{name}-spare", "mechanic")).text_at("id")
  Customer {
    people: [engineer, mechanic, timekeeper],
    leavers: [
      (session, session.new_request("POST", "/logout", "")),
      (spare, engineer.new_request("DELETE", "{path}/crew/{spare_id}", "")),
    ],
  }
}

test "each route keeps teams apart" with scenarios {
  set_time_limit(5m)

  // Anyone can be put on a crew by name, since a timekeeper may work for several teams.
  access_test.run(with_server, set_up_customer, [:shared_input("POST /days/:id/crew", "name")])
}

// This sends thousands of generated requests, and fails if one breaks a rule in state.stet, causes
// a panic or gets a 500.
test "no sequence of requests breaks a rule" (seed: request_search.Seed) with scenarios {
  set_time_limit(5m)
  request_search.run(with_server, seed, set_up_customer)
}

test "nobody else can tell that Ann has a day" with scenarios {
  set_time_limit(5m)
  two_worlds.run(with_server, worlds => {
    (ann, bo) = (sign_up("ann"), set_up_customer("bo").people[0])
    _ = worlds.secretly(owner: ann, outsiders: [bo, anonymous()], () => ann.post("/days", new_day))
  })
}

test "an old session needs the password to delete the account" with scenarios {
  with_server(() => {
    ann = sign_up("ann")
    wait(day)
    expect ann.delete("/me").status() == 403
    expect ann.call("DELETE", "/me", `{"password":"ann password"}`).status() == 204
  })
}
