import server/scenarios { kill, move_clock, start }
import ./driving { uneven_laps }
import ./team { Team, obstruction, start_day, start_refuel_day, step_of, wing_day, with_server }

with scenarios

test "the report gives each change's worth, and the runs that it rests on" {
  with_server(() => {
    team = start_day("ann")
    _ = team.compare_wing()
    expect team.confirm(6).status() == 200 and team.submit(7, 89_500).status() == 200
    expect team.confirm(8).status() == 200 and team.submit(9, 89_600).status() == 200
    expect team.confirm(10).status() == 200 and team.submit(11, 89_500).status() == 200

    // The first margin isn't 0, since each run's laps are level while the baselines drift.
    expect team.report().body
      == `{"best_setup":{"camber":-3.000,"wing":6.000},"total_gain_ms":300,"changes":[`
        + `{"setting":"wing","from":5.000,"to":6.000,"verdict":"accepted","kept":true,`
        + `"gain_ms":300,"margin_ms":31,`
        + `"comparisons":[{"runs":[1,2,3],"gain_ms":300,"margin_ms":31}]},`
        + `{"setting":"wing","from":6.000,"to":7.000,"verdict":"rejected","kept":false,`
        + `"gain_ms":-100,"margin_ms":0,`
        + `"comparisons":[{"runs":[4,5,6],"gain_ms":-100,"margin_ms":0}]}]}`

    page = team.mechanic.get("{team.path}/runs?from=2&limit=2")
    expect page.int_at("runs.size") == 2 and page.int_at("next") == 4
    expect page.int_at("runs.0.run") == 2 and page.text_at("runs.0.testing.setting") == "wing"
    expect page.int_at("runs.1.laps.4.time_ms") == 89_900
    expect team.mechanic.get("{team.path}/runs?from=9").body == `{"runs":[]}`
  })
}

test "only the changes that lead to the best setup are kept, and count in the total" {
  with_server(() => {
    team = start_day("ann")
    expect team.submit(1, 90_000).status() == 200 and team.confirm(2).status() == 200
    expect team.submit_laps(3, uneven_laps()).status() == 200
    for (step, time_ms) in [(4, 90_000), (6, 89_400), (8, 90_000)] {
      expect team.confirm(step).status() == 200 and team.submit(step + 1, time_ms).status() == 200
    }

    expect team.mark(2, 5).status() == 200
    expect team.report().body
      == `{"best_setup":{"camber":-2.750,"wing":5.000},"total_gain_ms":600,"changes":[`
        + `{"setting":"wing","from":5.000,"to":6.000,"verdict":"accepted","kept":false,`
        + `"gain_ms":100,"margin_ms":0,`
        + `"comparisons":[{"runs":[1,2,3],"gain_ms":100,"margin_ms":0}]},`
        + `{"setting":"camber","from":-3.000,"to":-2.750,"verdict":"accepted","kept":true,`
        + `"gain_ms":600,"margin_ms":0,`
        + `"comparisons":[{"runs":[3,4,5],"gain_ms":600,"margin_ms":0}]}]}`
  })
}

test "a gain has to reach the day's min_gain_ms" {
  (gain_ms, verdict, total_ms) = each((199, "rejected", 0), (200, "accepted", 200))
  with_server(() => {
    team = start_day("ann", wing_day.replace(`"lap_ms"`, `"min_gain_ms":200,"lap_ms"`))
    _ = team.drive_evenly([90_000, 90_000 - gain_ms, 90_000])
    expect team.lines() == [(verdict, gain_ms, 0)]
    expect team.report().int_at("total_gain_ms") == total_ms
  })
}

// ## After late marks

test "a lap that's marked as obstructed afterward drops out of the estimate" {
  with_server(() => {
    team = start_day("ann")
    Team { path, mechanic, timekeeper, .. } = team
    expect team.submit(1, 90_000).status() == 200 and team.confirm(2).status() == 200
    blocked = `{"step":3,"laps":[{"time_ms":89800},{"time_ms":94800},{"time_ms":89800},`
      + `{"time_ms":89800},{"time_ms":99999,"obstructed":true}]}`
    expect timekeeper.post("{path}/runs", blocked).status() == 200
    expect team.confirm(4).status() == 200 and team.submit(5, 90_000).status() == 200
    expect team.report().int_at("changes.0.gain_ms") == -1_050

    expect mechanic.post("{path}/marks", obstruction(2, 2)).status() == 403
    for (run, lap) in [(0, 1), (4, 1), (2, 0), (2, 6)] {
      expect team.mark(run, lap).status() == 404
    }

    expect team.mark(2, 2).status() == 200
    report = team.report()
    expect report.int_at("changes.0.gain_ms") == 200
    expect report.text_at("changes.0.verdict") == "accepted"
  })
}

test "late marks don't let a comparison span two pauses, even after a restart" {
  with_server(() => {
    team = start_refuel_day([(`"lap_ms":90000`, `"lap_ms":1000`)])
    expect team.submit(1, 90_000).status() == 200 and team.spoil(1).status() == 200
    expect team.prepare().text_at("purpose") == "opening_baseline"
    for _ in 0..2 {
      move_clock(21m)
      expect team.drive().status() == 200
    }

    expect team.drive().status() == 200 and team.lines() == [("accepted", 300, 0)]
    kill()
    start([])
    expect team.mark(1, 1, obstructed: false).status() == 200
    expect team.spoil(2).status() == 200 and team.lines().is_empty()
  })
}

// ## At like fuel

test "runs of different lengths are compared at like fuel" {
  with_server(() => {
    team = start_refuel_day()
    for timed_laps in [3, 8] { expect team.drive(300, timed_laps).status() == 200 }
    expect team.confirm(5).int_at("add_ml") == 20_000
    expect team.drive(300, 4).status() == 200 and team.lines() == [("accepted", 300, 0)]
  })
}

test "a slower wing stays rejected when its heavy laps and the baselines' light ones are marked" {
  with_server(() => {
    team = start_refuel_day()
    for _ in 0..3 { expect team.drive(-30).status() == 200 }
    expect team.lines() == [("rejected", -30, 0)]
    for (run, lap) in [(2, 1), (2, 2), (1, 4), (1, 5), (3, 4), (3, 5)] {
      expect step_of(team.mark(run, lap)) == (8, "finish")
      expect team.lines() == [("rejected", -30, 0)]
    }
  })
}

test "an outright win and a shared baseline run are judged at like fuel too" {
  with_server(() => {
    team = start_refuel_day()
    for _ in 0..3 { expect team.drive(55).status() == 200 }
    expect team.lines() == [("undecided", 55, 0)]
    for lap in [1, 2] {
      expect team.mark(2, lap).status() == 200 and team.lines() == [("undecided", 55, 0)]
    }

    for _ in 0..2 { expect team.drive(55).status() == 200 }
    expect team.lines() == [("accepted", 55, 0)]
    for (run, lap) in [(3, 1), (3, 2), (4, 4), (4, 5)] {
      expect team.mark(run, lap).status() == 200 and team.lines() == [("accepted", 55, 0)]
    }
  })
}
