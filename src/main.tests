// What has to hold for the whole server. The tests of one subject are beside its routes.
import server/access_test { Customer }
import server/request_search
import server/scenarios { anonymous }
import server/two_worlds
import ./team {
  Team, assignment, figures, log_in, new_day, refuel_day, sign_up, start_day, with_server,
}

with scenarios

// ## Crashes and failing disks

test "whatever fails, acknowledged steps are kept and retries aren't recorded twice" {
  with_server(() => {
    team = start_day("ann")
    replies = simulate(() => [team.submit(1, 90_000), team.confirm(2), team.submit(3, 89_000)])
    reached = team.next().int_at("step")
    for i, reply in replies {
      if reply.end is :status(200) { expect reached > i + 1 }
    }

    retries = [team.submit(1, 90_000), team.confirm(2), team.submit(3, 89_000)]
    for i, reply in retries {
      expect reply.status() == if reached > i + 1 { 409 } else { 200 }
    }

    expect team.next().int_at("step") == 4 and team.next().int_at("laps_left") == 36
  })
}

// ## Who may send each request

const withdrawal = `{"step":5,"supplies":{"fuel_ml":90000,"tire_laps":50},"withdraw_run":true}`

// Whether a mechanic and a timekeeper may send each request. The engineer may send them all.
const requests: List<(Text, Text, Text, Bool, Bool)> = [
  ("GET", "", "", true, true),
  ("GET", "/crew", "", true, true),
  ("GET", "/next", "", true, true),
  ("GET", "/runs", "", true, true),
  ("GET", "/report", "", true, true),
  ("POST", "/changes", `{"step":2}`, true, false),
  ("POST", "/refuels", `{"step":3}`, true, false),
  ("POST", "/runs", `{"step":4,"laps":[]}`, false, true),
  ("POST", "/stops", withdrawal, true, false),
  ("POST", "/marks", `{"run":1,"lap":1,"obstructed":true}`, false, true),
  ("PUT", "/closing", `{"closes_at":"2027-03-01T18:00:00Z"}`, false, false),
  ("PUT", "/load", `{"to_ml":12000,"minutes":2}`, false, false),
  ("POST", "/crew", `{"name":"bo","role":"mechanic"}`, false, false),
  ("DELETE", "", "", false, false),
]

test "each route serves just the roles whose job it is, and hides the day from anyone else" {
  role = each(state.Role.all)
  with_server(() => {
    team = start_day("ann", refuel_day)
    (outsider, _) = (sign_up("cy"), sign_up("bo"))
    expect team.submit(1, 90_000).status() == 200
    for (method, route, body, for_mechanic, for_timekeeper) in requests {
      path = team.path + route
      refusal = outsider.call(method, path, body)
      expect refusal.status() == 404
      expect refusal.body == outsider.call(method, "/days/nothing{route}", body).body

      (client, is_allowed) = match role {
        :engineer => (copy team.engineer, true)
        :mechanic => (copy team.mechanic, for_mechanic)
        :timekeeper => (copy team.timekeeper, for_timekeeper)
      }

      if not is_allowed {
        expect client.call(method, path, body).text_at("error") == "not_your_job"
      }

      sender = if is_allowed { client } else { copy team.engineer }
      expect sender.call(method, path, body).status() == if method == "DELETE" { 204 } else { 200 }
    }
  })
}

// ## Every route

// The next two tests find each route by themselves, and start from these requests.
fn set_up_customer(name: Str) -> Customer {
  team = start_day(name)
  _ = team.compare_wing()
  expect team.mark(1, 1).status() == 200
  expect team.report_stop(6, 90_000, tire_laps: 39).status() == 200
  Team { path, engineer, mechanic, timekeeper } = team
  dry_day = refuel_day.replace(`"fuel_ml":20000`, `"fuel_ml":0`)
  dry_id = engineer.post("/days", dry_day).text_at("id")
  expect engineer.put("/days/{dry_id}/load", figures(12_000, 2)).status() == 200
  expect engineer.post("/days/{dry_id}/refuels", `{"step":1}`).status() == 200
  (session, spare) = (log_in(name), sign_up("{name}-spare"))
  spare_id = engineer.post("{path}/crew", assignment("{name}-spare", "mechanic")).text_at("id")
  Customer {
    people: [engineer, mechanic, timekeeper],
    leavers: [
      (session, session.new_request("POST", "/logout", "")),
      (spare, engineer.new_request("DELETE", "{path}/crew/{spare_id}", "")),
    ],
  }
}

test "each route keeps teams apart" {
  set_time_limit(5m)

  // Anyone can be put on a crew by name, since a timekeeper may work for several teams.
  access_test.run(with_server, set_up_customer, [:shared_input("POST /days/:id/crew", "name")])
}

// This sends thousands of generated requests, and fails if one breaks a rule in state.stet, causes
// a panic or gets a 500.
test "no sequence of requests breaks a rule" (seed: request_search.Seed) {
  set_time_limit(5m)
  request_search.run(with_server, seed, set_up_customer)
}

test "nobody else can tell that Ann has a day" {
  set_time_limit(5m)
  two_worlds.run(with_server, worlds => {
    (ann, bo) = (sign_up("ann"), set_up_customer("bo").people[0])
    _ = worlds.secretly(owner: ann, outsiders: [bo, anonymous()], () => ann.post("/days", new_day))
  })
}
