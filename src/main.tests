// These tests run the real server on a simulated network, disk and clock.
import server/access_test { Customer }
import server/request_search
import server/scenarios { TestClient, anonymous, as_user, day, kill, start, stored_rows, wait }

fn with_server(scenario: fn()) { scenarios.run(main, scenario) }

fn sign_up(name: Str) -> TestClient {
  as_user(name).with_login(anonymous().post("/join", "name={name}&password={name}+password", :form))
}

fn log_in(name: Str) -> TestClient {
  as_user(name)
    .with_login(anonymous().post("/login", "name={name}&password={name}+password", :form))
}

// A scene starts just after 09:00 on the day that this closes.
const new_day = `{"name":"Spa","closes_at":"2027-03-01T17:00:00Z","lap_ms":90000,`
  + `"fuel_per_lap_ml":2000,"supplies":{"fuel_ml":100000,"tire_laps":60},"settings":[`
  + `{"name":"camber","value":-3,"min":-4,"max":-2,"step":0.25,"change_minutes":15},`
  + `{"name":"wing","value":5,"min":0,"max":9,"step":1,"change_minutes":4}]}`

test "a day is saved once for each idempotency key, and survives a crash" with scenarios {
  with_server(() => {
    ann = sign_up("ann").with_header("idempotency-key", "k")
    id = ann.post("/days", new_day).text_at("id")
    kill()
    start([])
    expect ann.post("/days", new_day).text_at("id") == id
    expect stored_rows("days").size == 1
  })
}

test "a day that makes no sense is refused" with scenarios {
  with_server(() => {
    ann = sign_up("ann")
    mistakes = [
      (`"value":5`, `"value":10`),
      (`"step":1`, `"step":0`),
      (`"camber"`, `"wing"`),
      (`"Spa"`, `" "`),
      (`"change_minutes":4`, `"change_minutes":-1`),
      (`"fuel_per_lap_ml":2000`, `"fuel_per_lap_ml":0`),
      (`"lap_ms"`, `"timed_laps":2,"lap_ms"`),
      (`"lap_ms"`, `"min_gain":20,"lap_ms"`),
    ]

    for (right, wrong) in mistakes {
      expect ann.post("/days", new_day.replace(right, wrong)).status() == 400
    }
  })
}

// The next two tests find each route by themselves, and start from these requests.
fn set_up_customer(name: Str) -> Customer {
  (engineer, spare) = (sign_up(name), log_in(name))
  expect engineer.post("/days", new_day.replace("Spa", "{name} at Spa")).status() == 201
  Customer { people: [engineer], leavers: [(spare, spare.new_request("POST", "/logout", ""))] }
}

test "each route keeps teams apart" with scenarios {
  set_time_limit(5m)
  access_test.run(with_server, set_up_customer)
}

// This sends thousands of generated requests, and fails if one breaks a rule in state.stet, causes
// a panic or gets a 500.
test "no sequence of requests breaks a rule" (seed: request_search.Seed) with scenarios {
  request_search.run(with_server, seed, set_up_customer)
}

test "an old session needs the password to delete the account" with scenarios {
  with_server(() => {
    ann = sign_up("ann")
    wait(day)
    expect ann.delete("/me").status() == 403
    expect ann.call("DELETE", "/me", `{"password":"ann password"}`).status() == 204
  })
}
