import server/scenarios
import ./readings { YesNo }
import ./samples { step }
import ./steps { Step }
import ./team { with_procedure }

with scenarios

test "the advice to confirm warns of when the rest of the stretch stops fitting" {
  steps: List<Step> = [step("open", 30), Step { ..step("close", 30), wait_before_seconds: 90 }]
  with_procedure(steps, ["a"], team => {
    team.at(400).act("a", "begin", "open")
    for now in [400, 500] {
      expect team.at(now).due("a", "confirm_before") == ("confirm", 600, 480)
    }

    team.act("a", "confirm", "open")
    team.after_wait("a", 590).act("a", "begin", "close")
    expect team.due("a", "confirm_before") == ("confirm", 600, 600)
  })
}

test "the time to confirm allows for the longest branch, but not for a wait at a safe point" {
  steps: List<Step> = [
    Step { ..step("check", 20), reading: :yes_no(YesNo { if_yes: "report" }) },
    step("heat", 200),
    Step { ..step("report", 30), safe_before: true, wait_before_seconds: 300 },
  ]

  with_procedure(steps, ["a"], team => {
    team.at(10).act("a", "begin", "check")
    expect team.due("a", "confirm_before") == ("confirm", 600, 400)
    team.at(15).set_passes("a", [("Svalbard", 15, 500)])
    expect team.due("a", "confirm_before") == ("confirm", 500, 300)
  })
}
