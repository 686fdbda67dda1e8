// Scenes in which a rollout is paused.
import tasks
import server/scenarios { power_loss, Reply, start, TestClient }
import ./samples { step, valve }
import ./scenes { member }
import ./steps { Step }
import ./team { forecast_in, planned, Team, with_passes, with_one_seat, with_procedure }

with scenarios

// A patch is loaded, and after a safe wait of 100 s it's switched to.
fn with_patch(rollouts: [Str], scene: fn(Team)) {
  steps: List<Step> = [
    step("load", 30),
    Step { ..step("switch", 30), safe_before: true, wait_before_seconds: 100 },
  ]

  with_procedure(steps, rollouts, team => { scene(team) })
}

// Pauses or resumes the first rollout.
fn ask(client: TestClient, action: Str, team: Team) -> Reply {
  client.post("/rollouts/{team.rollouts[0]}/{action}", "")
}

fn Team.pause(self) { expect ask(@engineer, "pause", self).status() == 200 }

fn Team.resume(self) { expect ask(@engineer, "resume", self).status() == 200 }

fn expect_paused(team: Team, paused: Bool) {
  expect team.show_rollout().json_at("paused") == "{paused}"
  expect team.engineer.get("/rollouts").json_at("items.0.paused") == "{paused}"
}

fn expect_sets(reply: Reply, team: Team, paused: Bool) {
  expect reply.status() == 200
  expect reply.body == "\{\"id\":\"{team.rollouts[0]}\",\"paused\":{paused}}"
  expect_paused(team, paused)
}

test "an operator may pause a rollout, and only an engineer may resume it" {
  with_patch(["a b"], team => {
    (observer, operator) = (member("cy", "observer"), member("bo", "operator"))
    expect_paused(team, false)
    expect_sets(ask(team.engineer, "resume", team), team, false)
    expect ask(observer, "pause", team).status() == 403
    for _ in 0..2 { expect_sets(ask(operator, "pause", team), team, true) }
    expect ask(operator, "resume", team).status() == 403
    expect_paused(team, true)
    expect_sets(ask(team.engineer, "resume", team), team, false)
    expect operator.post("/rollouts/unknown/pause", "").status() == 404
    expect team.engineer.post("/rollouts/unknown/resume", "").status() == 404
  })
}

test "a rollout whose runs are all over may still be paused and resumed" {
  with_patch(["a"], team => {
    team.cancel("a")
    expect_sets(ask(team.engineer, "pause", team), team, true)
    expect_sets(ask(team.engineer, "resume", team), team, false)
  })
}

test "a pause holds every waiting run until it's lifted, even after a restart" {
  with_patch(["a b"], team => {
    team.at(10).pause()
    for _ in 0..2 {
      for name in ["a", "b"] {
        expect team.at(20).hold(name) == ("paused", none)
        expect team.forecast(name) == (none, none, true)
        refused = team.desk(name).send("begin", "load")
        expect refused.status() == 409 and refused.text_at("error") == "paused"
      }

      power_loss()
      start([])
    }

    team.at(50).resume()
    for name in ["a", "b"] {
      expect team.action(name) == "begin" and team.forecast(name) == (210, 210, true)
    }
  })
}

test "a step is confirmed and a wait counts during a pause, which isn't logged" {
  with_patch(["a b"], team => {
    team.at(10).act("a", "begin", "load")
    team.at(20).pause()
    expect team.forecast("a") == (none, none, true)
    team.at(40).act("a", "confirm", "load")
    expect team.hold("a") == ("paused", none)
    team.at(100).resume()
    expect team.hold("a") == ("required_wait", 140) and team.forecast("a") == (170, 170, true)
    expect team.desk("a").log().int_at("items.size") == 2
  })
}

test "a step that's left unconfirmed is verified during a pause" {
  with_patch(["a b"], team => {
    team.set_passes("a", [("Svalbard", 0, 100), ("Svalbard", 200, 600)])
    team.at(10).act("a", "begin", "load")
    team.at(20).pause()
    expect team.at(150).hold("a") == ("unconfirmed", 200)
    team.at(200).act("a", "verify", "load", `,"done":false`)
    expect team.hold("a") == ("paused", none) and team.desk("a").show().int_at("attempt") == 2
  })
}

test "a paused rollout leaves the seat and the plan to another" {
  with_patch(["a", "b"], team => {
    team.set_shifts([(0, 9000)])
    team.at(5).pause()
    expect team.at(10).action("b") == "begin"
    expect planned(team) == (["b load Svalbard 10-40", "b switch Svalbard 140-170"], [none, 170])
    expect team.engineer.get("/plan").int_at("total") == 2

    // The paused run still counts as one that may want the seat.
    expect team.forecast("a") == (none, none, false) and team.forecast("b") == (170, none, false)

    team.at(20).resume()
    (stretches, finishes) = planned(team)
    expect stretches == [
      "a load Svalbard 20-50",
      "b load Svalbard 50-80",
      "a switch Svalbard 150-180",
      "b switch Svalbard 180-210",
    ]
    expect finishes == [180, 210]
  })
}

test "a run finishes its last step, or is canceled, during a pause" {
  with_patch(["a b"], team => {
    team.at(10).act("a", "begin", "load")
    team.at(40).act("a", "confirm", "load")
    team.after_wait("a", 140).act("a", "begin", "switch")
    team.at(150).pause()
    expect team.forecast("a") == (170, 170, true)
    expect forecast_in(team.show_rollout()) == (none, none, true)
    expect team.at(170).desk("a").send("confirm", "switch").text_at("advice.action") == "finished"
    team.cancel("b")
    expect planned(team) == ([], [])
  })
}

test "a stretch that's under way goes on to its safe point during a pause, and frees its seat" {
  steps: List<Step> = [
    step("open", 30),
    Step { ..step("close", 30), wait_before_seconds: 20 },
    Step { ..step("report", 10), safe_before: true },
  ]

  with_one_seat(steps, ["a", "b"], team => {
    team.at(10).act("a", "begin", "open")
    team.at(20).pause()
    team.at(40).act("a", "confirm", "open")
    expect team.hold("a") == ("required_wait", 60) and team.hold("b") == ("no_seat", 90)
    expect planned(team) == (["b open Svalbard 90-170", "b report Svalbard 170-180"], [none, 180])
    team.after_wait("a", 60).act("a", "begin", "close")
    team.at(90).act("a", "confirm", "close")
    expect team.hold("a") == ("paused", none) and team.action("b") == "begin"
  })
}

test "a paused rollout has a finish if all that's left is a stretch that's under way" {
  with_one_seat(valve(), ["a"], team => {
    team.at(10).act("a", "begin", "open")
    team.pause()
    expect team.forecast("a") == (70, 70, true) and planned(team) == ([], [70])
  })
}

test "a stretch whose contact ends during a pause is taken up again in the next pass" {
  steps: List<Step> = [step("open", 30), Step { ..step("close", 30), wait_before_seconds: 20 }]
  with_one_seat(steps, ["a"], team => {
    team.set_passes("a", [("Svalbard", 0, 100), ("Svalbard", 200, 600)])
    team.at(10).act("a", "begin", "open")
    team.pause()
    team.at(90).act("a", "confirm", "open")
    expect team.hold("a") == ("required_wait", 200) and team.forecast("a") == (230, 230, true)
    expect team.at(100).hold("a") == ("required_wait", 200)
    expect team.at(200).desk("a").show().json_at("safe") == "false"
    expect planned(team) == (["a close Svalbard 200-230"], [230])
    team.act("a", "begin", "close")
  })
}

// The valve is opened in the first pass, and the rollout is paused before it's closed. The second
// pass is too short to close it. `rest` is the steps after that.
fn with_valve_left_open(rest: List<Step>, scene: fn(Team)) {
  with_procedure(valve() + rest, ["a"], team => {
    team.set_passes("a", [("Svalbard", 0, 100), ("Svalbard", 200, 220), ("Svalbard", 300, 600)])
    team.at(10).act("a", "begin", "open")
    team.at(40).act("a", "confirm", "open")
    team.at(50).pause()
    scene(team)
  })
}

test "a valve that was left open is closed in a later pass, in spite of a pause" {
  with_valve_left_open([], team => {
    expect team.at(150).hold("a") == ("no_contact", 300)
    expect team.forecast("a") == (330, 330, true)
    expect planned(team) == (["a close Svalbard 300-330"], [330])
    expect team.at(200).hold("a") == ("too_little_time", 300)
    team.at(300).act("a", "begin", "close")
  })
}

test "a pause holds a run that was left unsafe as soon as it's safe" {
  with_valve_left_open([Step { ..step("report", 30), safe_before: true }], team => {
    expect team.at(150).hold("a") == ("no_contact", 300)
    expect team.forecast("a") == (none, none, true)
    expect planned(team) == (["a close Svalbard 300-330"], [none])
    expect team.at(200).hold("a") == ("too_little_time", 300)
    team.at(300).act("a", "begin", "close")
    team.at(330).act("a", "confirm", "close")
    expect team.hold("a") == ("paused", none) and team.desk("a").show().json_at("safe") == "true"
  })
}

test "a pause holds a stretch that was cut off in its first step only if that wasn't done" {
  with_passes([("Svalbard", 0, 100), ("Svalbard", 200, 600)], team => {
    team.at(10).act("a", "begin", "open")
    team.at(20).pause()
    expect team.at(150).forecast("a") == (230, none, true) and planned(team) == ([], [none])

    done = each(true, false)
    verified = team.at(200).desk("a").send("verify", "open", ",\"done\":{done}")
    if done {
      expect team.action("a") == "begin" and verified.text_at("step.name") == "close"
    } else {
      expect team.hold("a") == ("paused", none)
      expect verified.json_at("safe") == "true" and verified.int_at("attempt") == 2
    }
  })
}

test "a pause doesn't change the forecast of a last stretch whose first step is overdue" {
  with_passes([("Svalbard", 0, 100), ("Svalbard", 200, 600)], team => {
    team.at(10).act("a", "begin", "open")
    expect team.at(90).forecast("a") == (120, 260, false)
    team.pause()
    expect team.forecast("a") == (120, 260, false)
  })
}

test "an operator who begins just as another pauses is either refused or has a step to confirm" {
  with_patch(["a b"], team => {
    desks = ["a", "b"].map(name => team.desk(name))
    (a, b, shown) = simulate(
      only: [],
      () => tasks.all(
        () => desks[0].send("begin", "load").status(),
        () => desks[1].send("begin", "load").status(),
        () => {
          team.pause()
          team.show_rollout()
        },
      ),
    )

    // Nothing begins after the pause is acknowledged.
    for who, status in [a, b] {
      expect (status, shown.text_at("runs.{who}.advice.action")[..]) is (200, "confirm")
        | (409, "hold")
    }
  })
}
