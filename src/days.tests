import server/scenarios { Reply }
import ./team {
  new_day, refuel_day, refuel_to_load, sign_up, start_day, step_of, wing_day, with_server,
}

with scenarios

test "a day that makes no sense is refused" {
  with_server(() => {
    ann = sign_up("ann")
    mistakes = [
      (`"value":5`, `"value":10`),
      (`"step":1`, `"step":0`),
      (`"camber"`, `"wing"`),
      (`"Spa"`, `" "`),
      (`"change_minutes":4`, `"change_minutes":-1`),
      (`"fuel_per_lap_ml":2000`, `"fuel_per_lap_ml":0`),
      (`"lap_ms"`, `"timed_laps":2,"lap_ms"`),
      (`"lap_ms"`, `"min_gain":20,"lap_ms"`),
    ]

    for (right, wrong) in mistakes {
      expect ann.post("/days", new_day.replace(right, wrong)).status() == 400
    }
  })
}

test "a day shows its refuel, whose load has to cover five laps" {
  with_server(() => {
    ann = sign_up("ann")
    for refuel in [`{"to_ml":10000,"minutes":0}`, `{"to_ml":1000000,"minutes":1440}`] {
      made = ann.post("/days", refuel_day.replace(refuel_to_load, `"refuel":` + refuel))
      expect made.status() == 201
      expect ann.get("/days/" + made.text_at("id")).json_at("refuel") == refuel
    }

    mistakes = [
      `{"to_ml":9999,"minutes":3}`,
      `{"to_ml":1000001,"minutes":3}`,
      `{"to_ml":20000,"minutes":-1}`,
      `{"to_ml":20000,"minutes":1441}`,
      `{"to_ml":20000,"minutes":2.5}`,
      `{"to_ml":20000,"minutes":3,"add_ml":1}`,
      `{"to_ml":20000}`,
      `{"minutes":3}`,
      "null",
    ]

    for refuel in mistakes {
      body = refuel_day.replace(refuel_to_load, `"refuel":` + refuel)
      expect ann.post("/days", body).status() == 400
    }

    expect not ann.get("/days/" + ann.post("/days", new_day).text_at("id")).contains("refuel")
  })
}

test "a setting's values have at most three decimals, and a step that doesn't fit isn't tried" {
  with_server(() => {
    toe_day =
      wing_day.replace(`"wing","value":5,"min":5,"max":6`, `"toe","value":0.5,"min":0,"max":1`)
    finish = start_day("ann", toe_day).next()
    expect step_of(finish) == (1, "finish") and finish.text_at("reason") == "all_tested"

    run = start_day("bo", toe_day.replace(`"step":1`, `"step":0.125`)).next()
    expect step_of(run) == (1, "run")
    expect run.json_at("testing")
      == `{"decision":"new_setting","setting":"toe","from":0.500,"to":0.625}`

    expect sign_up("cy").post("/days", toe_day.replace(`"step":1`, `"step":0.0625`)).status() == 400
  })
}

fn names_in(page: Reply) -> List<Text> {
  List.filled_by(page.int_at("days.size"), at => page.text_at("days.{at}.name"))
}

test "days are listed newest first, in pages" {
  with_server(() => {
    ann = sign_up("ann")
    for name in ["A", "B", "C"] {
      expect ann.post("/days", wing_day.replace("Spa", name)).status() == 201
    }

    first = ann.get("/days?limit=2")
    expect names_in(first) == ["C", "B"]
    rest = ann.get("/days?limit=2&from=" + first.text_at("next"))
    expect names_in(rest) == ["A"] and not rest.body.contains(`"next"`)
  })
}
