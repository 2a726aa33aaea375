// Changing the load, through the real server.
import tasks
import server/scenarios { power_loss, start }
import ./team {
  figures, fueling, is_conflict, on_worn_tires, refuel_to_load, sign_up, start_refuel_day, step_of,
  with_bar, with_server,
}

with scenarios

// ## A new load and the plan

test "the search goes on from the best setup on a lighter load, and the results stand" {
  with_server(() => {
    team = start_refuel_day([with_bar])
    for _ in 0..3 { expect team.drive().status() == 200 }
    expect team.lines() == [("accepted", 300, 0)]
    before = team.bodies(["/next", "/report", "/runs"])
    change = team.set_load(12_000, 2)
    expect step_of(change) == (8, "change") and change.body == before[0]
    expect change.json_at("supplies") == `{"fuel_ml":6000,"tire_laps":79}`
    expect team.bodies(["/next", "/report", "/runs"]) == before
    expect team.shown_load() == figures(12_000, 2)

    refuel = team.confirm(8)
    expect step_of(refuel) == (9, "refuel") and refuel.text_at("purpose") == "opening_baseline"
    expect fueling(refuel) == (12_000, 6_000, 2)
    expect team.set_load(12_000, 2).body == refuel.body

    run = team.refuel(9)
    expect step_of(run) == (10, "run") and run.int_at("laps") == 6 and run.int_at("timed_laps") == 4
    for step in [11, 14] {
      expect step_of(team.drive()) == (step, "change")
      expect fueling(team.confirm(step)) == (12_000, 12_000, 2)
    }

    expect step_of(team.drive()) == (17, "change")
    expect team.lines() == [("accepted", 300, 0), ("accepted", 200, 0)]
    report = team.report()
    expect report.json_at("changes.0.kept") == "true" and report.json_at("changes.1.kept") == "true"
    expect report.int_at("total_gain_ms") == 500

    finish = team.confirm(17)
    expect step_of(finish) == (18, "finish") and finish.text_at("reason") == "all_tested"
    expect finish.json_at("supplies") == `{"fuel_ml":0,"tire_laps":61}`
  })
}

test "a new load leaves a stop as it is, and outlasts a restart" {
  fuel_ml = each(20_000, 30_000)
  with_server(() => {
    team = start_refuel_day([with_bar, on_worn_tires])
    expect step_of(team.set_load(30_000, 5)) == (1, "stop")
    power_loss()
    start([])
    expect team.shown_load() == figures(30_000, 5)

    next = team.report_stop(1, fuel_ml)
    if fuel_ml == 20_000 {
      expect step_of(next) == (2, "refuel") and fueling(next) == (30_000, 10_000, 5)
    } else {
      expect step_of(next) == (2, "run") and next.int_at("laps") == 7
    }
  })
}

test "a quicker refuel reopens a day that was out of time" {
  is_lighter = each(false, true)
  with_server(() => {
    team = start_refuel_day([with_bar, ("2100-01-01T17:00", "2027-03-01T09:36")])
    finish = team.next()
    expect step_of(finish) == (1, "finish") and finish.text_at("reason") == "out_of_time"
    if is_lighter {
      refuel = team.set_load(12_000, 1)
      expect step_of(refuel) == (2, "refuel") and fueling(refuel) == (12_000, -8_000, 1)
    } else {
      expect team.set_load(30_000, 2).body == finish.body
      run = team.set_load(20_000, 1)
      expect step_of(run) == (2, "run") and run.int_at("laps") == 5
    }
  })
}

test "a day that has tested everything stays finished on a new load" {
  with_server(() => {
    team = start_refuel_day()
    for _ in 0..3 { expect team.drive().status() == 200 }
    expect team.confirm(8).text_at("reason") == "all_tested"
    before = team.bodies(["/next", "/report"])
    expect step_of(team.set_load(12_000, 2)) == (9, "finish")
    expect team.bodies(["/next", "/report"]) == before
  })
}

test "a refuel that's under way outlasts a new load and a restart" {
  with_server(() => {
    team = start_refuel_day()
    expect team.drive().status() == 200
    refuel = team.confirm(2)
    expect team.set_load(12_000, 2).body == refuel.body
    power_loss()
    start([])
    expect team.next().body == refuel.body and team.shown_load() == figures(12_000, 2)
    expect team.refuel(3).int_at("supplies.fuel_ml") == 20_000
    expect fueling(team.confirm(4)) == (12_000, -8_000, 2)

    // The lighter car is faster, but the wing isn't.
    for _ in 0..3 { expect team.drive(-30).status() == 200 }
    expect team.lines() == [("rejected", -30, 0)]
  })
}

test "a refuel and a new load that are sent at once never leave a run on the wrong fuel" {
  with_server(() => {
    team = start_refuel_day([(`"fuel_ml":20000`, `"fuel_ml":0`)])
    replies = simulate(only: [], () => tasks.map_index(2, i => {
      if i == 0 { team.refuel(1) } else { team.set_load(12_000, 2) }
    }))

    next = team.next()
    expect replies[0].status() == 200 and next.int_at("supplies.fuel_ml") == 20_000
    if replies[1].status() == 200 {
      expect step_of(next) == (2, "refuel") and fueling(next) == (12_000, -8_000, 2)
    } else {
      expect is_conflict(replies[1], "run_pending") and step_of(next) == (2, "run")
      expect team.shown_load() == figures(20_000, 3)
    }
  })
}

test "another load or a stop starts a new stint, and new minutes alone don't" {
  with_server(() => {
    team = start_refuel_day()
    for to_ml in [20_000, 14_000] {
      _ = team.drive_evenly([90_000])
      expect team.set_load(to_ml, 5).status() == 200
    }

    expect team.report_stop(team.drive_evenly([90_000]).int_at("step"), 14_000).status() == 200
    _ = team.drive_evenly([90_000])
    listed = team.runs()
    stints = List.filled_by(listed.int_at("runs.size"), at => listed.int_at("runs.{at}.stint"))
    expect stints == [1, 1, 2, 3] and team.lines().is_empty()
  })
}

// ## Refusals

test "a load that's out of its limits, or isn't the engineer's, changes nothing" {
  with_server(() => {
    team = start_refuel_day([with_bar, on_worn_tires])
    (route, before) = ("{team.path}/load", team.bodies(["", "/next"]))
    mistakes = [
      figures(9_999, 3),
      figures(1_000_001, 3),
      figures(20_000, -1),
      figures(20_000, 1_441),
      `{"to_ml":12000}`,
      `{"minutes":2}`,
      `{"to_ml":12000,"minutes":2.5}`,
      `{"to_ml":12000,"minutes":2,"step":1}`,
      "null",
    ]

    for body in mistakes { expect team.engineer.put(route, body).status() == 400 }
    expect team.mechanic.put(route, figures(12_000, 2)).status() == 403
    expect team.timekeeper.put(route, figures(12_000, 2)).status() == 403
    expect sign_up("cy").put(route, figures(12_000, 2)).status() == 404
    expect team.bodies(["", "/next"]) == before and team.shown_load() == figures(20_000, 3)

    for (to_ml, minutes) in [(10_000, 0), (1_000_000, 1_440)] {
      expect team.set_load(to_ml, minutes).status() == 200
      expect team.shown_load() == figures(to_ml, minutes)
    }
  })
}

test "a day that doesn't refuel can't be given a load" {
  with_server(() => {
    team = start_refuel_day([with_bar, on_worn_tires, ("," + refuel_to_load, "")])
    expect is_conflict(team.set_load(12_000, 2), "no_refuel")
    expect not team.engineer.get(team.path).contains("refuel")
  })
}

test "a proposed run holds up another load until its laps are in, but not new minutes" {
  with_server(() => {
    team = start_refuel_day()
    before = team.bodies(["", "/next"])
    expect is_conflict(team.set_load(12_000, 2), "run_pending")
    expect team.bodies(["", "/next"]) == before
    expect team.set_load(20_000, 2).body == before[1] and team.shown_load() == figures(20_000, 2)
    expect team.drive().status() == 200 and step_of(team.set_load(12_000, 2)) == (2, "change")
  })
}
