// Helpers for the tests that run the real server on a simulated network, disk and clock.
import json
import time
import server/scenarios { Reply, TestClient, anonymous, as_user, move_clock }
import ./main
import ./samples { venting }
import ./steps { Step }
import ./timetable { Pass }

pub fn with_server(scene: fn()) {
  scenarios.run(main.main, settings: ["ADMIN_NAME=root", "ADMIN_PASSWORD=root password"], scene)
}

pub fn signed_in(name: Str) -> TestClient {
  as_user(name)
    .with_login(anonymous().post("/login", "name={name}&password={name}+password", :form))
}

// Adds a member, and returns their id.
pub fn add_member(name: Str, role: Str) -> Text {
  body = json.object().put("name", name).put("password", "{name} password").put("role", role)
  signed_in("root").post("/members", body.finish()).text_at("id")
}

pub fn member(name: Str, role: Str) -> TestClient {
  _ = add_member(name, role)
  signed_in(name)
}

pub fn procedure_json(steps: List<Step>) -> Text {
  json.object().put("title", "Vent the tank").put("steps", steps).finish()
}

// A scene's times are in seconds from 10:00, which is about an hour after it starts.
pub fn moment(seconds: Int) -> Moment {
  (time.parse("2027-03-01T10:00:00Z") else panic("that's a time")) + seconds * 1s
}

// Requests take time, so this rounds down.
pub fn second_at(reply: Reply, path: Str) -> Int? {
  json.decode<Moment?>(reply.json_at(path)).map(when => (when - moment(0)).seconds())
}

pub fn jump_to(when: Moment) { move_clock(when - Moment.from_ms(scenarios.checkpoint().at)) }

pub fn put_passes(client: TestClient, satellite: Str, passes: List<Pass>) -> Reply {
  client.put("/satellites/{satellite}/passes", json.object().put("passes", passes).finish())
}

// Uploads a timetable, and checks that it's read back. Each pass is its station, start and end.
pub fn set_passes(engineer: TestClient, satellite: Str, listed: [(Str, Int, Int)]) {
  passes =
    listed.map(((station, from, to)) => Pass { station, start: moment(from), end: moment(to) })
  expect put_passes(engineer, satellite, passes).status() == 200
  expect engineer.get("/satellites/{satellite}/passes").json_at("passes")
    == json.encode(passes.sorted_by(pass => pass.start))
}

pub fn add_satellite(engineer: TestClient, name: Str, listed: [(Str, Int, Int)]) {
  expect engineer.post("/satellites", json.object().put("name", name).finish()).status() == 201
  set_passes(engineer, name, listed)
}

// The shifts needn't be valid.
pub fn shifts_json(spans: [(Int, Int)], seats: Int = 1) -> Text {
  shifts = spans.map(((start, end)) => {
    json.object().put("start", moment(start)).put("end", moment(end)).put("seats", seats).finish()
  })

  "[{shifts.join(",")}]"
}

pub fn put_shifts(client: TestClient, spans: [(Int, Int)], seats: Int = 1) -> Reply {
  client.put("/roster", "\{\"shifts\":{shifts_json(spans, seats)}}")
}

// Returns the procedure's id.
pub fn add_procedure(engineer: TestClient, steps: List<Step>) -> Text {
  engineer.post("/procedures", procedure_json(steps)).text_at("id")
}

pub fn start_rollout(engineer: TestClient, procedure: Str, satellites: List<Text>) -> Reply {
  body = json.object().put("procedure", procedure).put("satellites", satellites).finish()
  engineer.post("/rollouts", body)
}

// Rolls the sample procedure out.
pub fn roll_out(engineer: TestClient, satellites: List<Text>) -> Reply {
  start_rollout(engineer, add_procedure(engineer, venting()), satellites)
}

// An operator's desk for one run.
pub data Desk { client: TestClient, run: Text }

// Starts the sample procedure on a satellite named aurora, with passes over Troll, and moves the
// clock to 0.
pub fn open_desk(engineer: TestClient, spans: [(Int, Int)]) -> Desk {
  add_satellite(engineer, "aurora", spans.map(((from, to)) => ("Troll", from, to)))
  run = roll_out(engineer, ["aurora"]).text_at("runs.0.id")
  client = member("bo", "operator")
  jump_to(moment(0))
  Desk { client, run }
}

pub fn Desk.show(self) -> Reply { @client.get("/runs/{@run}") }

pub fn Desk.log(self) -> Reply { @client.get("/runs/{@run}/log") }

// `more` is any other fields of the body, each after a comma.
pub fn Desk.send(self, action: Str, step: Str, more: Str = "") -> Reply {
  @client.post("/runs/{@run}/{action}", "\{\"step\":\"{step}\"{more}}")
}
