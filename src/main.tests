// These tests find each route by themselves, including any that's added later.
import server/access_test { Customer }
import server/request_search
import server/scenarios
import ./scenes {
  add_member, add_satellite, Desk, member, put_shifts, roll_out, signed_in, with_server,
}

with scenarios

const every_kind_of_branch = `
  {"title":"Check the battery","steps":[
    {"name":"volts","instruction":"Read it.","duration_seconds":5,"reading":{"type":"number",
      "if_below":{"limit":24,"next":"mode"},"if_above":{"limit":30,"next":"end"}}},
    {"name":"warm","instruction":"Is it?","duration_seconds":5,"next":"mode",
      "reading":{"type":"yes_no","if_no":"end"}},
    {"name":"mode","instruction":"Which?","duration_seconds":5,
      "reading":{"type":"choice","options":[{"value":"sun","next":"end"}]}}]}
  `

// Takes a satellite through each kind of action, in a pass that's in progress.
fn set_up_team(name: Str) -> Customer {
  admin = member("{name}-admin", "admin")
  engineer = member("{name}-engineer", "engineer")
  operator = member("{name}-operator", "operator")
  observer = member("{name}-observer", "observer")
  spare_id = add_member("{name}-spare", "engineer")

  expect engineer.post("/procedures", every_kind_of_branch).status() == 201
  expect put_shifts(engineer, [(-7200, 7200)], seats: 10).status() == 200
  satellites: List<Text> = ["{name}-1", "{name}-2", "{name}-3"]
  for satellite in satellites { add_satellite(engineer, satellite, [("Troll", -7200, 7200)]) }
  started = roll_out(engineer, satellites)
  desks = [0, 1, 2].map(i => Desk { client: operator, run: started.text_at("runs.{i}.id") })
  for desk in desks[..2] { expect desk.send("begin", "heat").status() == 200 }
  expect desks[0].send("confirm", "heat").status() == 200
  for change in ["lost", "regained"] {
    expect operator.post("/satellites/{name}-2/contact/{change}", "").status() == 200
  }

  scenarios.move_clock(30s)  // The step's stated time has to be up.
  expect desks[1].send("verify", "heat", `,"done":false`).status() == 200
  expect engineer.post("/runs/{desks[2].run}/cancel", `{"reason":"Not needed."}`).status() == 200

  rollout = "/rollouts/{started.text_at("id")}"
  expect operator.post("{rollout}/pause", "").status() == 200
  expect engineer.post("{rollout}/resume", "").status() == 200

  own_account = "/login /logout /me/password"
  Customer {
    people: [admin, engineer, operator, observer],
    refused: [
      (observer, "POST PUT DELETE /* except {own_account}"),
      (
        operator,
        "POST PUT DELETE /* except {own_account} /runs/:id/begin /runs/:id/confirm /runs/:id/verify /rollouts/:id/pause /satellites/:name/contact/*",
      ),
      (engineer, "/members/*"),
    ],
    leavers: [(signed_in("{name}-spare"), admin.new_request("DELETE", "/members/{spare_id}", ""))],
  }
}

test "each route is only for the team, and for the roles that it names" {
  set_time_limit(5m)
  access_test.run(with_server, set_up_team, [:shared("/*")])
}

test "no sequence of requests breaks a rule or gets a 500" (seed: request_search.Seed) {
  set_time_limit(3m)
  request_search.run(with_server, seed, set_up_team)
}
