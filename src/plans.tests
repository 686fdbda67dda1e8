import server/scenarios
import ./readings { Gauge, YesNo }
import ./samples { step, valve }
import ./steps { Step }
import ./team { forecast_in, planned, Team, with_one_seat, with_procedure }

with scenarios

test "a stretch that has fallen behind keeps its seat until it's cut off, and resumes at once" {
  with_one_seat(valve(), ["a b c"], team => {
    team.set_passes("a", [("Svalbard", 0, 100), ("Svalbard", 200, 600)])
    team.at(10).act("a", "begin", "open")
    expect planned(team.at(90))
      == (["b open Svalbard 100-160", "c open Svalbard 160-220", "a close Svalbard 200-230"], [230])
  })
}

fn with_three_timetables(scene: fn(Team)) {
  with_one_seat(valve(), ["a b c"], team => {
    team.set_passes("a", [("Svalbard", 100, 600)])
    team.set_passes("b", [("Troll", 100, 300)])
    team.set_passes("c", [("Troll", 110, 200), ("Svalbard", 2000, 2600)])
    scene(team)
  })
}

test "the seat goes to the run whose contact ends soonest" {
  with_three_timetables(team => {
    expect planned(team)
      == (["b open Troll 100-160", "a open Svalbard 160-220", "c open Svalbard 2000-2060"], [2060])
    expect forecast_in(team.show_rollout()) == (170, none, false)
    expect team.engineer.get("/plan").text_at("stretches.0.run") == team.desk("b").run

    // The plan reserves nothing.
    team.at(100).act("a", "begin", "open")
  })
}

test "a limit only shortens the list" {
  with_three_timetables(team => {
    expect planned(team, "?limit=1") == (["b open Troll 100-160"], [2060])
    expect team.engineer.get("/plan?limit=1").int_at("total") == 3
    for limit in [0, 1_001] {
      expect team.engineer.get("/plan?limit={limit}").status() == 400
    }
  })
}

test "a plan shows 100 stretches unless it's asked for more" {
  with_one_seat(
    List.filled_by(101, i => Step { ..step("s{i}", 1), safe_before: true }),
    ["a"],
    team => {
      expect planned(team).0.size == 100 and planned(team, "?limit=1000").0.size == 101
    },
  )
}

test "a rollout has no finish if the shifts run out, and nobody waits without a roster" {
  with_three_timetables(team => {
    team.set_shifts([(0, 2060)])
    expect planned(team) == (["b open Troll 100-160", "a open Svalbard 160-220"], [none])
    team.delete_roster()
    expect planned(team)
      == (["b open Troll 100-160", "a open Svalbard 100-160", "c open Troll 110-170"], [170])
    expect forecast_in(team.show_rollout()) == (170, 170, true)
  })
}

test "two satellites take turns to vent their tanks" {
  gauge = Gauge { unit: "C", if_below: readings.Limit { limit: 5, next: "heat" } }
  steps: List<Step> = [
    Step { ..step("check", 20), reading: :number(gauge), next: "open" },
    step("heat", 120),
    Step { ..step("open", 30), safe_before: true, wait_before_seconds: 600 },
    Step { ..step("close", 30), wait_before_seconds: 90 },
  ]

  with_one_seat(steps, ["a b"], team => {
    for name in ["a", "b"] {
      team.set_passes(name, [
        ("Svalbard", 10, 480),
        ("Troll", 3000, 3300),
        ("Svalbard", 6000, 6600),
      ])
    }

    (stretches, finishes) = planned(team)
    expect stretches == [
      "a check Svalbard 10-150",
      "b check Svalbard 150-290",
      "a open Troll 3000-3150",
      "b open Svalbard 6000-6150",
    ]
    expect finishes == [6150]
  })
}

test "ties go to the first name by bytes and the first step, and the oldest rollout is first" {
  steps: List<Step> = [
    Step {
      ..step("ask", 10),
      reading: :yes_no(YesNo { if_yes: each("end", "log"), if_no: "fix" }),
    },
    Step { ..step("fix", 5), safe_before: true },
    Step { ..step("log", 20), safe_before: true },
  ]

  with_one_seat(steps, ["a", "B"], team => {
    team.set_passes("B", [("Awarua", 0, 500), ("esrange", 0, 600), ("Troll", 0, 600)])
    (stretches, finishes) = planned(team)
    expect stretches[..2] == ["B ask Troll 0-10", "B fix Troll 10-15"] and finishes == [70, 35]

    team.cancel("B")
    expect planned(team).1 == [35]
    expect team.engineer.get("/plan").text_at("rollouts.0.id") == team.rollouts[0]
  })
}
