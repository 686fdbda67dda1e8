// Scenes in which a rollout is paused.
import server/scenarios { Reply, TestClient }
import ./samples { step }
import ./scenes { member }
import ./steps { Step }
import ./team { Team, with_procedure }

with scenarios

// A patch is loaded, and after a safe wait of 100 s it's switched to. There's no roster.
fn with_patch(rollouts: [Str], scene: fn(Team)) {
  steps: List<Step> = [
    step("load", 30),
    Step { ..step("switch", 30), safe_before: true, wait_before_seconds: 100 },
  ]

  with_procedure(steps, rollouts, team => {
    team.delete_roster()
    scene(team)
  })
}

// Pauses or resumes the first rollout.
fn ask(client: TestClient, action: Str, team: Team) -> Reply {
  client.post("/rollouts/{team.rollouts[0]}/{action}", "")
}

fn expect_paused(team: Team, paused: Bool) {
  expect team.show_rollout().json_at("paused") == "{paused}"
  expect team.engineer.get("/rollouts").json_at("items.0.paused") == "{paused}"
}

fn expect_sets(reply: Reply, team: Team, paused: Bool) {
  expect reply.status() == 200
  expect reply.body == "\{\"id\":\"{team.rollouts[0]}\",\"paused\":{paused}}"
  expect_paused(team, paused)
}

test "an operator may pause a rollout, and only an engineer may resume it" {
  with_patch(["a b"], team => {
    (observer, operator) = (member("cy", "observer"), member("bo", "operator"))
    expect_paused(team, false)
    expect_sets(ask(team.engineer, "resume", team), team, false)
    expect ask(observer, "pause", team).status() == 403
    for _ in 0..2 { expect_sets(ask(operator, "pause", team), team, true) }
    expect ask(operator, "resume", team).status() == 403
    expect_paused(team, true)
    expect_sets(ask(team.engineer, "resume", team), team, false)
    expect operator.post("/rollouts/unknown/pause", "").status() == 404
    expect team.engineer.post("/rollouts/unknown/resume", "").status() == 404
  })
}

test "a rollout whose runs are all over may still be paused and resumed" {
  with_patch(["a"], team => {
    team.cancel("a")
    expect_sets(ask(team.engineer, "pause", team), team, true)
    expect_sets(ask(team.engineer, "resume", team), team, false)
  })
}
