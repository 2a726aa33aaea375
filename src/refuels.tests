// The steps of a day that refuels, through the real server.
import tasks
import server/scenarios { power_loss, start }
import ./team { is_conflict, on_worn_tires, start_day, start_refuel_day, step_of, with_server }

with scenarios

test "the car is refueled before each run, after any change, and not for the finish" {
  with_server(() => {
    team = start_refuel_day()
    expect step_of(team.next()) == (1, "run") and team.next().int_at("laps") == 7
    expect step_of(team.drive()) == (2, "change")
    expect team.confirm(2).body
      == `{"action":"refuel","step":3,"purpose":"trial",`
        + `"testing":{"decision":"new_setting","setting":"wing","from":5.000,"to":6.000},`
        + `"car":{"wing":6.000},"supplies":{"fuel_ml":6000,"tire_laps":93},"laps_left":3,`
        + `"to_ml":20000,"add_ml":14000,"minutes":3}`

    trial = team.refuel(3)
    expect step_of(trial) == (4, "run") and trial.int_at("laps") == 7
    expect trial.json_at("supplies") == `{"fuel_ml":20000,"tire_laps":93}`
    expect step_of(team.drive()) == (5, "change") and step_of(team.confirm(5)) == (6, "refuel")
    expect team.refuel(6).text_at("purpose") == "closing_baseline"
    expect team.drive().json_at("adjustments") == `[{"setting":"wing","from":5.000,"to":6.000}]`
    expect team.lines() == [("accepted", 300, 0)]

    finish = team.confirm(8)
    expect step_of(finish) == (9, "finish") and finish.text_at("reason") == "all_tested"
    expect finish.json_at("supplies") == `{"fuel_ml":6000,"tire_laps":79}`
  })
}

test "a car with too much fuel is drained, and each run fits a small load" {
  with_server(() => {
    team =
      start_refuel_day([(`"to_ml":20000`, `"to_ml":11000`), (`"fuel_ml":20000`, `"fuel_ml":50000`)])

    expect step_of(team.next()) == (1, "refuel") and team.next().int_at("add_ml") == -39_000
    run = team.refuel(1)
    expect step_of(run) == (2, "run") and run.int_at("laps") == 5 and run.int_at("timed_laps") == 3
    for step in [3, 6] {
      expect step_of(team.drive()) == (step, "change")
      expect team.confirm(step).int_at("add_ml") == 10_000
    }

    expect team.drive().int_at("step") == 9
    expect team.lines() == [("accepted", 300, 0)]
  })
}

test "on a day that refuels, a stop is only for tires" {
  fuel_ml = each(5_000, 20_000)
  with_server(() => {
    team = start_refuel_day([on_worn_tires])
    stop = team.next()
    expect step_of(stop) == (1, "stop")
    expect stop.int_at("min_tire_laps") == 15 and stop.int_at("min_fuel_ml") == 0

    var next = team.report_stop(1, fuel_ml, tire_laps: 18)
    if fuel_ml == 5_000 {
      expect step_of(next) == (2, "refuel") and next.int_at("add_ml") == 15_000
      next = team.refuel(2)
    }

    expect step_of(next) == (if fuel_ml == 5_000 { 3 } else { 2 }, "run")
      and next.int_at("laps") == 6
  })
}

test "a refuel stands until a mechanic confirms it, and is taken once" {
  with_server(() => {
    team = start_refuel_day()
    expect team.drive().status() == 200
    refuel = team.confirm(2)
    expect team.timekeeper.post("{team.path}/refuels", `{"step":3}`).status() == 403
    expect is_conflict(team.confirm(3), "wrong_step")
    expect is_conflict(team.submit(3, 90_000), "wrong_step")
    expect team.mark(1, 1).body == refuel.body
    for closes_at in ["2000-01-01T00:00:00Z", "2100-01-01T17:00:00Z"] {
      expect team.close_at(closes_at).body == refuel.body
    }

    expect step_of(team.refuel(3)) == (4, "run")
    power_loss()
    start([])
    expect is_conflict(team.refuel(3), "stale_step") and is_conflict(team.refuel(4), "wrong_step")
    expect is_conflict(start_day("bo").refuel(1), "wrong_step")
  })
}

test "a stop that's reported on a refuel is taken, and breaks the comparison" {
  with_server(() => {
    team = start_refuel_day()
    expect team.drive().status() == 200 and team.drive().status() == 200
    expect step_of(team.confirm(5)) == (6, "refuel")
    next = team.report_stop(6, 20_000)
    expect step_of(next) == (7, "run") and next.text_at("purpose") == "opening_baseline"
    expect team.drive().status() == 200
    expect team.lines().is_empty()
  })
}

test "a run that's withdrawn with less than the load is refueled again" {
  with_server(() => {
    team = start_refuel_day()
    expect team.drive().status() == 200 and step_of(team.prepare()) == (4, "run")
    expect is_conflict(team.report_stop(4, 19_000, tire_laps: 93), "run_pending")
    back = team.report_stop(4, 19_000, withdraw_run: true, tire_laps: 93)
    expect back.json_at("adjustments") == `[{"setting":"wing","from":6.000,"to":5.000}]`
    refuel = team.confirm(5)
    expect step_of(refuel) == (6, "refuel") and refuel.int_at("add_ml") == 1_000
    expect refuel.text_at("purpose") == "opening_baseline"
  })
}

test "of refuels and a stop that are reported at once, one is taken" {
  with_server(() => {
    team = start_refuel_day([(`"fuel_ml":20000`, `"fuel_ml":0`)])
    replies = simulate(only: [], () => tasks.map_index(3, i => {
      if i == 0 { team.report_stop(1, 8_000) } else { team.refuel(1) }
    }))

    expect replies.map(reply => reply.status()).sorted() == [200, 409, 409]
    expect team.next().body == replies.first_where(reply => reply.status() == 200)?.body
  })
}
