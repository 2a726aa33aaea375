import server/scenarios
import ./driving { even_laps }
import ./team { Team, assignment, sign_up, start_day, time_sheet, with_server }

with scenarios

test "the engineer chooses the crew, and only they can see the day" {
  with_server(() => {
    Team { path, engineer, mechanic, timekeeper } = start_day("ann")
    bo = sign_up("bo")
    expect mechanic.get(path).text_at("settings.1.name") == "wing"
    expect timekeeper.get("/days").text_at("days.0.role") == "timekeeper"
    expect bo.get(path).status() == 404 and bo.get("/days").int_at("days.size") == 0

    expect mechanic.post("{path}/crew", assignment("bo", "mechanic")).status() == 403
    expect engineer.post("{path}/crew", assignment("bo", "engineer")).status() == 400
    expect engineer.post("{path}/crew", assignment("ann", "mechanic")).status() == 409
    expect engineer.post("{path}/crew", assignment("nobody", "mechanic")).status() == 422

    bo_id = engineer.post("{path}/crew", assignment("bo", "mechanic")).text_at("id")
    expect bo.get("{path}/crew").int_at("crew.size") == 4
    expect mechanic.delete("{path}/crew/{bo_id}").status() == 403
    expect bo.delete("{path}/crew/{bo_id}").status() == 204
    expect bo.get(path).status() == 404

    expect mechanic.delete(path).status() == 403
    expect engineer.delete(path).status() == 204
    expect mechanic.get("/days").int_at("days.size") == 0
  })
}

test "mechanics confirm changes and timekeepers submit laps, or the engineer does" {
  with_server(() => {
    Team { path, engineer, mechanic, timekeeper } = start_day("ann")
    expect mechanic.post("{path}/runs", time_sheet(1, even_laps(90_000))).status() == 403
    expect engineer.post("{path}/runs", time_sheet(1, even_laps(90_000))).status() == 200
    expect timekeeper.post("{path}/changes", `{"step":2}`).status() == 403
    expect engineer.post("{path}/changes", `{"step":2}`).status() == 200
  })
}

test "someone who was taken off the crew can't replay a reply" {
  with_server(() => {
    Team { path, engineer, timekeeper, .. } = start_day("ann")
    tim = timekeeper.with_header("idempotency-key", "k")
    for _ in 0..2 {
      expect tim.post("{path}/runs", time_sheet(1, even_laps(90_000))).contains("wing")
    }

    tim_id = engineer.post("{path}/crew", assignment("ann-tim", "timekeeper")).text_at("id")
    expect engineer.delete("{path}/crew/{tim_id}").status() == 204
    expect not tim.post("{path}/runs", time_sheet(1, even_laps(90_000))).contains("wing")
  })
}
