// Helpers for scenes that follow runs second by second. They build on those in scenes.tests, and
// know each run by its satellite's name.
import json
import server/scenarios { Reply, TestClient }
import ./samples { valve }
import ./scenes {
  add_procedure, add_satellite, Desk, jump_to, member, moment, put_shifts, second_at, start_rollout,
  with_server,
}
import ./steps { Step }

pub data Team { engineer: TestClient, rollouts: List<Text> }

// Each of `rollouts` names its satellites, with spaces between them. A scene starts at 0, with a
// pass over Svalbard until 600 for each satellite, and no roster.
pub fn with_procedure(steps: List<Step>, rollouts: [Str], scene: fn(Team)) {
  with_server(() => {
    ann = member("ann", "engineer")
    procedure = add_procedure(ann, steps)
    ids = rollouts.map(listed => {
      names = listed.words().map(name => Text(name))
      for name in names { add_satellite(ann, name, [("Svalbard", 0, 600)]) }
      start_rollout(ann, procedure, names).text_at("id")
    })

    scene(Team { engineer: ann, rollouts: ids }.at(0))
  })
}

// The same, with one seat until 9000.
pub fn with_one_seat(steps: List<Step>, rollouts: [Str], scene: fn(Team)) {
  with_procedure(steps, rollouts, team => {
    team.set_shifts([(0, 9000)])
    scene(team)
  })
}

// The valve's procedure on one satellite, "a", with these passes and no roster.
pub fn with_passes(listed: [(Str, Int, Int)], scene: fn(Team)) {
  with_procedure(valve(), ["a"], team => {
    team.set_passes("a", listed)
    scene(team)
  })
}

// Moves the clock on to that second, unless it's there already.
pub fn Team.at(self, now: Int) -> Team {
  if Moment.from_ms(scenarios.checkpoint().at) < moment(now) { jump_to(moment(now)) }
  self
}

// Requests take time, so a wait ends a little after its whole second.
pub fn Team.after_wait(self, satellite: Str, second: Int) -> Team {
  shown = @desk(satellite).show()
  expect second_at(shown, "advice.until") == second
  jump_to(json.decode<Moment>(shown.json_at("advice.until")))
  self
}

pub fn Team.set_passes(self, satellite: Str, listed: [(Str, Int, Int)]) {
  scenes.set_passes(@engineer, satellite, listed)
}

pub fn Team.set_shifts(self, spans: [(Int, Int)], seats: Int = 1) {
  expect put_shifts(@engineer, spans, seats).status() == 200
}

pub fn Team.delete_roster(self) { expect @engineer.delete("/roster").status() == 204 }

// The desk for the satellite's run that isn't over.
pub fn Team.desk(self, satellite: Str) -> Desk {
  Desk { client: @engineer, run: @engineer.get("/satellites/{satellite}").text_at("run") }
}

pub fn Team.act(self, satellite: Str, action: Str, name: Str, more: Str = "") {
  expect @desk(satellite).send(action, name, more).status() == 200
}

// `news` is "lost" or "regained".
pub fn Team.report(self, satellite: Str, news: Str, body: Str = "") {
  expect @engineer.post("/satellites/{satellite}/contact/{news}", body).status() == 200
}

pub fn Team.cancel(self, satellite: Str, made_safe: Bool = false) {
  body = json.object().put("reason", "No need.").put("made_safe", made_safe).finish()
  expect @engineer.post("/runs/{@desk(satellite).run}/cancel", body).status() == 200
}

// The whole of the satellite's advice, in JSON.
pub fn Team.advice(self, satellite: Str) -> Text { @desk(satellite).show().json_at("advice") }

pub fn Team.action(self, satellite: Str) -> Text {
  @desk(satellite).show().text_at("advice.action")
}

// The satellite's advice, as its action, its `contact_ends` and its time of this name.
pub fn Team.due(self, satellite: Str, name: Str) -> (Text, Int?, Int?) {
  shown = @desk(satellite).show()
  contact_ends = second_at(shown, "advice.contact_ends")
  (shown.text_at("advice.action"), contact_ends, second_at(shown, "advice.{name}"))
}

// The reason for the satellite's hold, and its `until`.
pub fn Team.hold(self, satellite: Str) -> (Text, Int?) {
  shown = @desk(satellite).show()
  (shown.text_at("advice.reason"), second_at(shown, "advice.until"))
}

pub fn Team.show_rollout(self, position: Size = 0) -> Reply {
  @engineer.get("/rollouts/{@rollouts[position]}")
}

// The forecast's `earliest`, `latest` and `exact`. `path` is where the reply has it.
pub fn forecast_in(reply: Reply, path: Str = "forecast") -> (Int?, Int?, Bool) {
  exact = json.decode<Bool>(reply.json_at("{path}.exact"))
  (second_at(reply, "{path}.earliest"), second_at(reply, "{path}.latest"), exact)
}

// The forecast for the satellite's run. This also checks that its rollout lists the same one, and
// has that as its own if there's no other run.
pub fn Team.forecast(self, satellite: Str) -> (Int?, Int?, Bool) {
  run = @desk(satellite).show()
  rollout = @engineer.get("/rollouts/{run.text_at("rollout")}")
  ids = List.filled_by(rollout.int_at("runs.size"), i => rollout.text_at("runs.{i}.id"))
  position = ids.find(run.text_at("id")) else panic("a rollout lists its runs")

  shown = forecast_in(run)
  expect forecast_in(rollout, "runs.{position}.forecast") == shown
  if ids.size == 1 { expect forecast_in(rollout) == shown }
  shown
}

// Each stretch in words, and then each rollout's finish.
pub fn planned(team: Team, query: Str = "") -> (List<Text>, List<Int?>) {
  reply = team.engineer.get("/plan{query}")
  stretches = List.filled_by(reply.int_at("stretches.size"), i => {
    names = ["satellite", "step", "station"].map(field => reply.text_at("stretches.{i}.{field}"))
    times =
      ["start", "safe_point_by"].filter_map(field => second_at(reply, "stretches.{i}.{field}"))
    "{names.join(" ")} {times[0]}-{times[1]}"
  })

  (
    stretches,
    List.filled_by(reply.int_at("rollouts.size"), i => second_at(reply, "rollouts.{i}.finish")),
  )
}
