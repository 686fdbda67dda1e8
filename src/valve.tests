// Scenes of the shortest stretch that can be left unsafe: a valve is opened and then closed, in
// 30 s each. Each scene starts with one pass, over Svalbard from 0 to 600.
import json
import server/scenarios { power_loss, Reply, start }
import ./samples { step }
import ./scenes { Desk, jump_to, member, moment, procedure_json, second_at, with_server }
import ./timetable { Pass }

with scenarios

data Valve { desk: Desk, rollout: Text }

fn with_valve(scene: fn(Valve)) {
  with_server(() => {
    ann = member("ann", "engineer")
    expect ann.post("/satellites", `{"name":"aurora"}`).status() == 201
    steps = procedure_json([step("open", 30), step("close", 30)])
    id = ann.post("/procedures", steps).text_at("id")
    started = ann.post("/rollouts", "\{\"procedure\":\"{id}\",\"satellites\":[\"aurora\"]}")
    desk = Desk { client: ann, run: started.text_at("runs.0.id") }
    valve = Valve { desk, rollout: started.text_at("id") }
    valve.upload(0, [("Svalbard", 0, 600)])
    scene(valve)
  })
}

// Moves the clock on to that second, unless it's there already.
fn Valve.at(self, now: Int) -> Desk {
  if Moment.from_ms(scenarios.checkpoint().at) < moment(now) { jump_to(moment(now)) }
  @desk
}

fn Valve.act(self, now: Int, action: Str, name: Str) {
  expect @at(now).send(action, name).status() == 200
}

fn Valve.upload(self, now: Int, listed: [(Str, Int, Int)]) {
  passes =
    listed.map(((station, from, to)) => Pass { station, start: moment(from), end: moment(to) })
  (client, body) = (@at(now).client, json.object().put("passes", passes).finish())
  expect client.put("/satellites/aurora/passes", body).status() == 200
  expect client.get("/satellites/aurora/passes").json_at("passes") == json.encode(passes)
}

// `news` is "lost" or "regained".
fn Valve.report(self, now: Int, news: Str) {
  expect @at(now).client.post("/satellites/aurora/contact/{news}", "").status() == 200
}

fn Valve.advice(self, now: Int) -> Text { @at(now).show().json_at("advice") }

fn Valve.show_rollout(self) -> Reply { @desk.client.get("/rollouts/{@rollout}") }

fn Valve.expect_forecast(self, now: Int, earliest: Int?, latest: Int?, exact: Bool) {
  (run, rollout) = (@at(now).show(), @show_rollout())
  for (reply, path) in [(run, "forecast"), (rollout, "forecast"), (rollout, "runs.0.forecast")] {
    expect second_at(reply, "{path}.earliest") == earliest
    expect second_at(reply, "{path}.latest") == latest
    expect reply.json_at("{path}.exact") == "{exact}"
  }
}

// The advice to confirm `open`.
fn to_confirm(contact_ends: Int) -> Text {
  advice = json.object().put("action", "confirm").put("contact_ends", moment(contact_ends))
  advice.put("confirm_before", moment(contact_ends - 30)).finish()
}

// The advice to verify `open`. Requests take time, so only the log says just when that began.
fn Valve.to_verify(self, contact_ends: Int) -> Text {
  began_at = json.decode<Moment>(@desk.client.get("/runs/{@desk.run}/log").json_at("items.0.at"))
  advice = json.object().put("action", "verify").put("contact_ends", moment(contact_ends))
  advice.put("not_done_from", began_at + 30s).finish()
}

fn unconfirmed(until: Int?) -> Text {
  hold = json.object().put("action", "hold").put("reason", "unconfirmed")
  hold.put("until", until.map(moment)).finish()
}

test "a step's contact lasts through restarts and timetables that list what's left of its pass" {
  with_valve(valve => {
    valve.act(100, "begin", "open")
    valve.upload(110, [("Svalbard", 110, 700)])
    expect valve.advice(110) == to_confirm(700)
    power_loss()
    start([])
    valve.upload(120, [("Svalbard", 120, 500)])
    expect valve.advice(120) == to_confirm(500)
    valve.act(130, "confirm", "open")
  })
}

test "a stretch that has fallen behind goes on through a fresh prediction of its pass" {
  with_valve(valve => {
    valve.act(500, "begin", "open")
    valve.act(575, "confirm", "open")
    valve.upload(580, [("Svalbard", 580, 600)])
    shown = valve.at(580).show()
    expect shown.text_at("advice.action") == "begin" and shown.json_at("advice.at_risk") == "true"
    expect second_at(shown, "advice.contact_ends") == 600
    expect second_at(shown, "advice.safe_point_by") == 610
    valve.act(580, "begin", "close")
    expect valve.at(595).send("confirm", "close").text_at("advice.action") == "finished"
  })
}

test "a pass that started after the step did doesn't take over its contact" {
  with_valve(valve => {
    valve.upload(0, [("Svalbard", 0, 600), ("Troll", 105, 900)])
    valve.act(100, "begin", "open")
    valve.upload(110, [("Svalbard", 110, 600), ("Troll", 110, 900)])
    expect valve.advice(110) == to_confirm(600)
    valve.upload(120, [("Troll", 120, 900)])
    expect valve.advice(120) == valve.to_verify(900)
  })
}

test "a timetable in which the pass has yet to start ends the contact" {
  with_valve(valve => {
    valve.act(100, "begin", "open")
    valve.upload(110, [("Svalbard", 115, 600)])
    expect valve.advice(110) == unconfirmed(115)
    expect valve.advice(115) == valve.to_verify(600)
  })
}

test "a fresh prediction doesn't bring back a contact that was reported lost" {
  with_valve(valve => {
    valve.act(100, "begin", "open")
    valve.report(105, "lost")
    valve.upload(110, [("Svalbard", 110, 600)])
    expect valve.advice(110) == unconfirmed(none)
    valve.report(120, "regained")
    expect valve.advice(120) == valve.to_verify(600)
    expect valve.at(120).send("confirm", "open").text_at("error") == "unconfirmed"
  })
}

test "a fresh prediction doesn't bring back a contact that has just ended" {
  with_valve(valve => {
    valve.act(500, "begin", "open")
    valve.upload(600, [("Svalbard", 600, 900)])
    expect valve.advice(600) == valve.to_verify(900)
  })
}

test "a new timetable moves the end of a step's contact, but can't undo it" {
  with_valve(valve => {
    valve.upload(0, [("Svalbard", 0, 100)])
    valve.act(0, "begin", "open")
    valve.upload(0, [("Svalbard", 0, 300), ("Troll", 150, 900)])
    expect valve.advice(200) == to_confirm(300)

    // The second pass is in progress, but the step didn't begin in it.
    valve.upload(200, [("Svalbard", 0, 190), ("Troll", 150, 900)])
    expect valve.advice(200) == valve.to_verify(900)
    valve.upload(200, [("Svalbard", 0, 900)])
    expect valve.advice(200) == valve.to_verify(900)
  })
}

test "a second pass over the same station carries the contact on after a new timetable" {
  with_valve(valve => {
    valve.act(0, "begin", "open")
    valve.upload(0, [("Svalbard", 0, 300), ("Svalbard", 150, 900)])
    expect valve.advice(200) == to_confirm(300)
    valve.upload(200, [("Svalbard", 0, 190), ("Svalbard", 150, 900)])
    expect valve.advice(200) == to_confirm(900)
  })
}

test "a station whose pass has ended no longer carries the contact" {
  with_valve(valve => {
    valve.upload(0, [("Svalbard", 0, 600), ("Troll", 50, 110)])
    valve.act(100, "begin", "open")
    valve.upload(110, [("Svalbard", 110, 600), ("Troll", 110, 900)])
    expect valve.advice(110) == to_confirm(600)
  })
}

test "a pass that was down when the step began doesn't carry its contact on being regained" {
  with_valve(valve => {
    valve.upload(0, [("Svalbard", 0, 600), ("Troll", 60, 300)])
    valve.report(50, "lost")
    valve.act(100, "begin", "open")
    valve.upload(110, [("Svalbard", 0, 600), ("Troll", 110, 300)])
    valve.report(120, "regained")
    expect valve.advice(120) == to_confirm(300)
    expect valve.advice(300) == valve.to_verify(600)
  })
}

test "a forecast says that it isn't exact for as long as its stretch is behind" {
  with_valve(valve => {
    valve.act(500, "begin", "open")
    valve.expect_forecast(510, 560, 560, exact: true)
    valve.act(575, "confirm", "open")
    valve.expect_forecast(580, 610, none, exact: false)
    valve.expect_forecast(600, none, none, exact: true)
  })
}

test "a forecast stays true if the clock is set back to before a refreshed pass starts" {
  with_valve(valve => {
    valve.act(100, "begin", "open")
    valve.upload(110, [("Svalbard", 110, 600)])
    jump_to(moment(109))
    valve.expect_forecast(109, 160, 160, exact: true)
    expect valve.advice(110) == to_confirm(600)
    valve.expect_forecast(110, 160, 160, exact: true)
  })
}

test "a run that's canceled as made safe is shown as safe" {
  with_valve(valve => {
    valve.act(100, "begin", "open")
    valve.act(130, "confirm", "open")
    (ann, path) = (valve.desk.client, "/runs/{valve.desk.run}")
    expect ann.post("{path}/cancel", `{"reason":"Leak."}`).text_at("error") == "not_safe"
    expect ann.get(path).json_at("safe") == "false"

    expect ann.post("{path}/cancel", `{"reason":"Closed.","made_safe":true}`).status() == 200
    expect ann.get("{path}/log").text_at("items.2.event") == "canceled_as_made_safe"
    for (reply, run) in [(ann.get(path), ""), (valve.show_rollout(), "runs.0.")] {
      expect reply.json_at("{run}safe") == "true" and reply.json_at("forecast") == "null"
    }
  })
}
