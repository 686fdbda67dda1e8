// Scenes about the warnings that an operator is shown.
import server/scenarios
import ./readings { YesNo }
import ./samples { step }
import ./steps { Step }
import ./team { with_passes, with_procedure }

with scenarios

test "the advice to confirm warns of when the rest of the stretch stops fitting" {
  steps: List<Step> = [step("open", 30), Step { ..step("close", 30), wait_before_seconds: 90 }]
  with_procedure(steps, ["a"], team => {
    team.at(400).act("a", "begin", "open")
    for now in [400, 500] {
      expect team.at(now).due("a", "confirm_before") == ("confirm", 600, 480)
    }

    team.act("a", "confirm", "open")
    team.after_wait("a", 590).act("a", "begin", "close")
    expect team.due("a", "confirm_before") == ("confirm", 600, 600)
  })
}

test "the time to confirm allows for the longest branch, but not for a wait at a safe point" {
  steps: List<Step> = [
    Step { ..step("check", 20), reading: :yes_no(YesNo { if_yes: "report" }) },
    step("heat", 200),
    Step { ..step("report", 30), safe_before: true, wait_before_seconds: 300 },
  ]

  with_procedure(steps, ["a"], team => {
    team.at(10).act("a", "begin", "check")
    expect team.due("a", "confirm_before") == ("confirm", 600, 400)
    team.at(15).set_passes("a", [("Svalbard", 15, 500)])
    expect team.due("a", "confirm_before") == ("confirm", 500, 300)
  })
}

test "a forecast says that it isn't exact for as long as its stretch is behind" {
  with_passes([("Svalbard", 0, 600)], team => {
    team.at(500).act("a", "begin", "open")
    expect team.at(510).forecast("a") == (560, 560, true)
    team.at(575).act("a", "confirm", "open")
    expect team.at(580).forecast("a") == (610, none, false)
    expect team.at(600).forecast("a") == (none, none, true)
  })
}

test "a run that's canceled as made safe is shown as safe" {
  with_passes([("Svalbard", 0, 600)], team => {
    team.at(100).act("a", "begin", "open")
    team.at(130).act("a", "confirm", "open")
    (ann, path) = (team.engineer, "/runs/{team.desk("a").run}")
    expect ann.post("{path}/cancel", `{"reason":"Leak."}`).text_at("error") == "not_safe"
    expect ann.get(path).json_at("safe") == "false"

    expect ann.post("{path}/cancel", `{"reason":"Closed.","made_safe":true}`).status() == 200
    expect ann.get("{path}/log").text_at("items.2.event") == "canceled_as_made_safe"
    for (reply, run) in [(ann.get(path), ""), (team.show_rollout(), "runs.0.")] {
      expect reply.json_at("{run}safe") == "true" and reply.json_at("forecast") == "null"
    }
  })
}
