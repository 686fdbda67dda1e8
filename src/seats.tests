// Scenes in which runs wait for a shift or a seat.
import tasks
import server/scenarios { power_loss, start }
import ./samples { step, valve }
import ./steps { Step }
import ./team { forecast_in, with_one_seat, with_procedure }

with scenarios

test "all rollouts share a seat, which is held until its run is safe" {
  with_one_seat(valve(), ["a", "b"], team => {
    team.at(10).act("a", "begin", "open")
    for _ in 0..2 {
      expect team.at(20).hold("b") == ("no_seat", 70)
      refused = team.desk("b").send("begin", "open")
      expect refused.status() == 409 and refused.text_at("error") == "no_seat"
      power_loss()
      start([])
    }

    expect team.show_rollout(1).text_at("runs.0.advice.reason") == "no_seat"
    team.at(40).act("a", "confirm", "open")
    team.act("a", "begin", "close")
    expect team.at(80).hold("b") == ("no_seat", 80)
    team.at(85).act("a", "confirm", "close")
    expect team.action("b") == "begin"
    expect team.forecast("b") == (145, 145, true)
  })
}

test "a stretch has to fit one shift" {
  with_one_seat(valve(), ["a"], team => {
    team.set_passes("a", [("Svalbard", 0, 600), ("Svalbard", 5000, 5600)])
    team.set_shifts([(0, 100), (100, 160), (5200, 6000)])
    expect team.at(39).action("a") == "begin"
    expect team.at(40).hold("a") == ("no_shift", 5200)
    expect team.forecast("a") == (5260, 5260, true)
    expect team.desk("a").send("begin", "open").text_at("error") == "no_shift"
    expect team.at(550).hold("a") == ("too_little_time", 5200)
    expect team.at(700).hold("a") == ("no_contact", 5200)
  })
}

test "a stretch that's under way goes on with nobody on shift" {
  with_one_seat(valve(), ["a b"], team => {
    team.at(10).act("a", "begin", "open")
    team.at(20).set_shifts([])
    team.at(40).act("a", "confirm", "open")
    team.act("a", "begin", "close")
    expect team.hold("b") == ("no_shift", none)
    team.at(50).delete_roster()
    expect team.action("b") == "begin"
  })
}

test "a seat is freed when contact ends, and an unsafe run takes one even if it's one too many" {
  with_one_seat(valve(), ["a b c"], team => {
    team.set_passes("a", [("Svalbard", 0, 100), ("Svalbard", 200, 600)])
    team.at(10).act("a", "begin", "open")
    expect team.at(90).hold("b") == ("no_seat", 100)
    team.at(190).act("b", "begin", "open")
    team.at(200).act("a", "verify", "open", `,"done":true`)
    team.act("a", "begin", "close")
    expect team.at(210).hold("c") == ("no_seat", 250)
    team.act("b", "confirm", "open")
    for action in ["begin", "confirm"] { team.act("b", action, "close") }
    expect team.hold("c") == ("no_seat", 230)
  })
}

test "a seat is held through a required wait, even if it was taken before there was a roster" {
  steps: List<Step> = [step("open", 30), Step { ..step("close", 30), wait_before_seconds: 100 }]
  with_procedure(steps, ["a b"], team => {
    team.at(10).act("a", "begin", "open")
    team.at(20).act("a", "confirm", "open")
    team.set_shifts([(0, 9000)])
    expect team.at(50).hold("b") == ("no_seat", 150)
    expect team.at(130).hold("b") == ("no_seat", 160)

    team.cancel("a", made_safe: true)
    expect team.action("b") == "begin"
  })
}

test "losing contact frees a seat, and a first step that wasn't done needs one again" {
  with_one_seat(valve(), ["a b"], team => {
    team.at(10).act("a", "begin", "open")
    for news in ["lost", "regained"] { team.report("a", news) }
    team.at(20).act("b", "begin", "open")
    team.at(45).act("a", "verify", "open", `,"done":false`)
    expect team.hold("a") == ("no_seat", 80)
  })
}

test "operators who begin at once take only the seats that there are" {
  with_one_seat(valve(), ["a b", "c d"], team => {
    team.set_shifts([(0, 9000)], seats: 2)
    desks = ["a", "b", "c", "d"].map(name => team.desk(name))
    statuses = simulate(only: [], () => tasks.map(desks, it => it.send("begin", "open").status()))
    expect statuses.sorted() == [200, 200, 409, 409]
  })
}

test "forecasts are only bounds while the runs outnumber the seats of a shift that hasn't ended" {
  with_one_seat(valve(), ["a b", "c"], team => {
    team.set_shifts([(0, 100)])
    for name in ["open", "close"] {
      for action in ["begin", "confirm"] { team.at(10).act("a", action, name) }
    }

    expect forecast_in(team.show_rollout(), "runs.0.forecast") == (10, 10, true)
    expect forecast_in(team.show_rollout()) == (70, none, false)
    expect team.forecast("c") == (70, none, false)
    expect forecast_in(team.at(99).show_rollout()) == (none, none, false)
    expect forecast_in(team.at(100).show_rollout()) == (none, none, true)
    team.set_shifts([(0, 9000)], seats: 2)
    expect forecast_in(team.show_rollout()) == (160, 160, true)
  })
}
