import json
import tasks
import server/scenarios { kill, move_clock, power_loss, start }
import ./driving { even_laps }
import ./runs { Lap }
import ./team {
  Team, closing, is_conflict, obstruction, start_day, step_of, team_on_closing_run, two_step_day,
  wing_day, with_server,
}

with scenarios

test "the crew is led through a comparison, and on from a gain" {
  with_server(() => {
    team = start_day("ann")
    expect team.next().body
      == `{"action":"run","step":1,"purpose":"opening_baseline",`
        + `"testing":{"decision":"new_setting","setting":"wing","from":5.000,"to":6.000},`
        + `"car":{"camber":-3.000,"wing":5.000},"supplies":{"fuel_ml":100000,"tire_laps":60},`
        + `"laps_left":50,"laps":7,"timed_laps":5}`

    next = team.compare_wing()
    expect next.text_at("action") == "change" and next.int_at("minutes") == 4
    expect next.json_at("adjustments") == `[{"setting":"wing","from":5.000,"to":6.000}]`
    expect next.json_at("testing")
      == `{"decision":"continue","setting":"wing","from":6.000,"to":7.000}`
    expect next.int_at("laps_left") == 29
  })
}

test "a day's try_first and timed_laps set the first direction and the length of the runs" {
  with_server(() => {
    body = wing_day
      .replace(`"min":5,"max":6`, `"min":0,"max":9,"try_first":"down"`)
      .replace(`"lap_ms"`, `"timed_laps":3,"lap_ms"`)
    team = start_day("ann", body)
    run = team.next()
    expect step_of(run) == (1, "run") and run.int_at("laps") == 5 and run.int_at("timed_laps") == 3
    expect run.json_at("testing")
      == `{"decision":"new_setting","setting":"wing","from":5.000,"to":4.000}`

    for time_ms in [90_000, 90_050, 90_000] {
      expect team.submit_laps(team.prepare().int_at("step"), even_laps(time_ms, 3)).status() == 200
    }

    expect team.lines() == [("rejected", -50, 0)] and step_of(team.next()) == (6, "change")
    expect team.next().json_at("testing")
      == `{"decision":"reverse","setting":"wing","from":5.000,"to":6.000}`
  })
}

// ## Stops

test "a stop is asked for when fuel is short, and a mechanic reports it" {
  with_server(() => {
    team = start_day("ann")
    Team { path, mechanic, timekeeper, .. } = team
    low = `{"step":1,"supplies":{"fuel_ml":29999,"tire_laps":60},"withdraw_run":true}`
    expect timekeeper.post("{path}/stops", low).status() == 403
    next = mechanic.post("{path}/stops", low)
    expect next.text_at("action") == "stop" and next.int_at("min_fuel_ml") == 30_000
    expect is_conflict(mechanic.post("{path}/stops", low), "stale_step")
    expect team.report_stop(2, 30_000, tire_laps: 60).int_at("laps") == 5
  })
}

test "a stop that's reported before the laps is refused, and the comparison is kept" {
  with_server(() => {
    team = team_on_closing_run()
    before = team.next()
    expect before.int_at("step") == 5 and before.int_at("laps_left") == 86
    for refusal in [team.report_stop(5, 100_000), team.report_stop(5, 100_000, false)] {
      expect is_conflict(refusal, "run_pending")
      expect refusal.contains("submit its laps first") and refusal.contains("withdraw_run")
    }

    expect is_conflict(team.report_stop(4, 100_000), "stale_step")
    expect team.next().body == before.body

    expect team.submit(5, 90_000).text_at("action") == "change"
    report = team.report()
    expect report.text_at("changes.0.verdict") == "accepted"
    expect report.int_at("changes.0.gain_ms") == 300

    late = team.report_stop(5, 100_000)
    expect is_conflict(late, "stale_step")
    expect team.report_stop(6, 100_000).int_at("laps_left") == 50
  })
}

test "a stop that says the run wasn't driven withdraws it" {
  with_server(() => {
    team = team_on_closing_run()
    next = team.report_stop(5, 100_000, withdraw_run: true)
    expect next.status() == 200 and next.int_at("step") == 6 and next.int_at("laps_left") == 50
    expect next.text_at("action") == "run" and next.text_at("purpose") == "opening_baseline"

    late = team.submit(5, 90_000)
    expect is_conflict(late, "stale_step")
  })
}

test "a delayed copy of a fuel reading doesn't replace a newer one, even after a restart" {
  restarts = each(false, true)
  with_server(() => {
    team = start_day("ann", two_step_day)
    change = team.submit(1, 90_000)
    expect change.json_at("adjustments") == `[{"setting":"wing","from":5.000,"to":6.000}]`
    for (step, fuel_ml, laps_left) in [(2, 100_000, 50), (3, 8_000, 4)] {
      next = team.report_stop(step, fuel_ml)
      expect next.int_at("step") == step + 1 and next.int_at("laps_left") == laps_left
      for field in ["action", "adjustments", "purpose", "testing"] {
        expect next.json_at(field) == change.json_at(field)
      }
    }

    if restarts {
      kill()
      start([])
    }

    for late in [team.report_stop(2, 100_000), team.confirm(2)] {
      expect is_conflict(late, "stale_step")
    }

    back = team.confirm(4)
    expect back.int_at("step") == 5 and back.int_at("laps_left") == 4
    expect back.json_at("adjustments") == `[{"setting":"wing","from":6.000,"to":5.000}]`
    stop = team.confirm(5)
    expect stop.int_at("step") == 6 and stop.text_at("action") == "stop"
  })
}

test "a stop that's under way outlasts a mark and a new closing time" {
  with_server(() => {
    team = start_day("ann", two_step_day.replace("200000", "60000"))
    stop = team.drive_evenly([90_000, 90_100, 90_000])
    expect step_of(stop) == (6, "stop")
    expect team.spoil(3).body == stop.body and team.lines().is_empty()
    expect team.close_at("2100-01-02T17:00:00Z").body == stop.body

    run = team.report_stop(6, 60_000)
    expect step_of(run) == (7, "run") and run.text_at("purpose") == "opening_baseline"
    expect run.json_at("testing")
      == `{"decision":"new_setting","setting":"wing","from":5.000,"to":6.000}`
  })
}

// ## The finish

test "the day finishes when the track closes, unless the engineer extends it" {
  with_server(() => {
    team = start_day("ann")
    move_clock(7h + 40m)
    expect team.submit(1, 90_000).text_at("reason") == "out_of_time"

    later = "2027-03-01T18:00:00Z"
    expect team.mechanic.put("{team.path}/closing", closing(later)).status() == 403
    expect team.close_at(later).text_at("purpose") == "trial"

    // The change that's under way is finished, and then undone.
    expect team.close_at("0001-01-01T00:00:00Z").int_at("step") == 3
    expect team.confirm(3).json_at("adjustments") == `[{"setting":"wing","from":6.000,"to":5.000}]`
    expect team.confirm(4).text_at("reason") == "out_of_time"
    expect team.close_at("9999-12-31T23:59:59Z").text_at("purpose") == "trial"
  })
}

test "a mark plans a finish again" {
  with_server(() => {
    team = start_day("ann", wing_day)
    expect step_of(team.drive_evenly([90_000, 90_100, 90_000])) == (6, "finish")
    run = team.spoil(3)
    expect step_of(run) == (7, "run") and run.text_at("purpose") == "closing_baseline"
  })
}

// ## Reports that are sent at once

test "when several people report a step at once, it's recorded once" {
  with_server(() => {
    team = start_day("ann")
    replies = simulate(only: [], () => tasks.map_index(3, _ => team.submit(1, 90_000)))
    expect replies.map(reply => reply.status()).sorted() == [200, 409, 409]
    expect team.next().int_at("laps_left") == 43
  })
}

test "of several readings that are sent at once during a change, one is taken" {
  with_server(() => {
    team = start_day("ann")
    expect team.submit(1, 90_000).text_at("action") == "change"
    replies = simulate(only: [], () => tasks.map_index(3, i => team.report_stop(2, 8_000 * i)))
    expect replies.map(reply => reply.status()).sorted() == [200, 409, 409]
    expect team.next().body == replies.first_where(reply => reply.status() == 200)?.body
  })
}

test "laps are taken whether a stop is reported just before them or just after" {
  with_server(() => {
    team = team_on_closing_run()
    replies = simulate(only: [], () => tasks.map_index(2, i => {
      if i == 0 { team.report_stop(5, 100_000) } else { team.submit(5, 90_000) }
    }))

    expect replies.map(reply => reply.status()) == [409, 200]
    expect team.next().int_at("step") == 6 and team.next().int_at("laps_left") == 79
  })
}

test "a run and marks that are sent at once are all kept, and outlast a power failure" {
  with_server(() => {
    team = start_day("ann")
    expect team.compare_wing().status() == 200 and team.confirm(6).status() == 200
    replies = simulate(only: [], () => tasks.map_index(3, i => match i {
      0 => team.submit(7, 89_500)
      1 => team.mark(2, 1)
      else => team.engineer.post("{team.path}/marks", obstruction(2, 4))
    }))

    expect replies.all(reply => reply.status() == 200)
    power_loss()
    start([])
    listed = team.runs()
    expect listed.int_at("runs.size") == 4 and listed.int_at("runs.3.laps.0.time_ms") == 89_500
    expect listed.json_at("runs.1.laps")
      == json.encode(List.filled_by(5, i => Lap { time_ms: 89_700, obstructed: i == 0 or i == 3 }))
  })
}
