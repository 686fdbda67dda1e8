// Scenes in which contact is lost over one of several stations.
import json
import tasks
import server/scenarios { power_loss, Reply, start }
import ./samples { valve }
import ./scenes { add_procedure, add_satellite, second_at, start_rollout }
import ./team { Team, with_one_seat, with_passes, with_procedure }

with scenarios

fn lose(team: Team, station: Str) {
  team.report("a", "lost", json.object().put("station", station).finish())
}

fn send_loss(team: Team, body: Str) -> Reply {
  team.engineer.post("/satellites/a/contact/lost", body)
}

// The satellite's, whatever its run is doing.
fn contact_ends(team: Team) -> Int? {
  second_at(team.engineer.get("/satellites/a"), "contact_ends")
}

test "a late report of one station's loss doesn't give up the next" {
  with_passes([("Svalbard", 0, 100), ("Troll", 100, 600)], team => {
    team.at(10).act("a", "begin", "open")
    refused = send_loss(team.at(105), `{"station":"Svalbad"}`)
    expect refused.status() == 400 and refused.text_at("error") == "unknown_station"
    expect team.due("a", "not_done_from") == ("verify", 600, 40)
    lose(team, "Svalbard")
    expect team.due("a", "not_done_from") == ("verify", 600, 40)

    team.at(110).report("a", "lost", each("", `{}`, `{"station":null}`, `{"note":"Static."}`))
    expect team.hold("a") == ("unconfirmed", none)
  })
}

test "a station that can't be read or found gives up no pass" {
  with_passes([("Svalbard", 0, 600)], team => {
    for body in [`{"station":""}`, `{"station":"svalbard"}`] {
      expect send_loss(team, body).text_at("error") == "unknown_station"
    }

    for body in [`{"station":1}`, `{"station":"Sval`] {
      expect send_loss(team, body).status() == 400
    }

    expect team.engineer.post("/satellites/b/contact/lost", `{"station":"Troll"}`).status() == 404
    expect contact_ends(team) == 600
  })
}

test "a step's contact goes on over the other station, through a new timetable and a restart" {
  with_passes([("Svalbard", 0, 600), ("Troll", 0, 200)], team => {
    team.at(100).act("a", "begin", "open")
    lose(team.at(105), "Svalbard")
    expect team.due("a", "confirm_before") == ("confirm", 200, 170)
    team.at(110).set_passes("a", [("Svalbard", 110, 600), ("Troll", 110, 200)])
    expect team.due("a", "confirm_before") == ("confirm", 200, 170)
    power_loss()
    start([])

    is_regained = each(false, true)
    if is_regained { team.at(115).report("a", "regained") }
    expect team.due("a", "confirm_before") == ("confirm", 200, 170)
    lose(team.at(120), "Troll")
    if is_regained {
      expect team.due("a", "not_done_from") == ("verify", 600, 130)
    } else {
      expect team.hold("a") == ("unconfirmed", none)
    }
  })
}

test "a pass that didn't carry a step's contact doesn't start to when another station is lost" {
  passes: List<(Str, Int, Int)> = [
    ("Svalbard", 0, 600),
    ("Troll", 0, 200),
    ("Troll", 102, 800),
    ("Awarua", 0, 900),
  ]
  with_passes(passes, team => {
    lose(team.at(50), "Awarua")
    team.at(100).act("a", "begin", "open")
    team.report("a", "regained")
    lose(team.at(105), "Svalbard")
    expect team.due("a", "confirm_before") == ("confirm", 200, 170)
    lose(team, "Troll")
    expect team.due("a", "not_done_from") == ("verify", 900, 130)
  })
}

test "reports of two stations that come at once both stand" {
  with_passes([("Svalbard", 0, 600), ("Troll", 0, 500), ("Awarua", 0, 200)], team => {
    team.at(100).act("a", "begin", "open")
    simulate(only: [], () => { _ = tasks.map(["Svalbard", "Troll"], it => lose(team, it)) })
    expect contact_ends(team) == 200 and team.due("a", "confirm_before") == ("confirm", 200, 170)
  })
}

test "a seat is freed as soon as losing a station ends its run's contact" {
  with_one_seat(valve(), ["a b"], team => {
    team.set_passes("a", [("Svalbard", 0, 600), ("Troll", 0, 50)])
    team.at(10).act("a", "begin", "open")
    expect team.hold("b") == ("no_seat", 70)
    lose(team.at(20), "Svalbard")
    expect team.due("a", "confirm_before") == ("confirm", 50, 20)
    expect team.hold("b") == ("no_seat", 50)
    lose(team.at(30), "Troll")
    expect team.action("b") == "begin" and team.desk("b").show().text_at("step.name") == "open"
  })
}

test "losing a station whose pass has yet to start changes nothing" {
  with_passes([("Svalbard", 0, 100), ("Troll", 200, 600)], team => {
    team.at(10).act("a", "begin", "open")
    lose(team.at(20), "Troll")
    expect team.due("a", "confirm_before") == ("confirm", 100, 70)
    expect team.at(200).due("a", "not_done_from") == ("verify", 600, 40)
  })
}

test "a report has to be an object, and gives up every pass if `station` is misspelled" {
  with_passes([("Svalbard", 0, 600), ("Troll", 0, 200)], team => {
    for body in [`[]`, `"Troll"`] {
      expect send_loss(team, body).status() == 400 and contact_ends(team) == 600
    }

    team.report("a", "lost", `{"staton":"Troll"}`)
    expect contact_ends(team) is none
  })
}

test "a station that was lost before a rollout is lost for its run too" {
  with_procedure(valve(), [], team => {
    ann = team.engineer
    add_satellite(ann, "a", [("Svalbard", 0, 600), ("Troll", 0, 50)])
    lose(team.at(5), "Svalbard")
    expect start_rollout(team.at(10).engineer, add_procedure(ann, valve()), ["a"]).status() == 201
    expect team.hold("a") == ("too_little_time", none)
    team.at(20).report("a", "regained")
    expect team.due("a", "safe_point_by") == ("begin", 600, 80)
    expect team.desk("a").show().text_at("step.name") == "open"
  })
}

test "a pass that's moved to before a report is only lost if the report named no other station" {
  with_passes([("Svalbard", 0, 100), ("Troll", 60, 600)], team => {
    names_station = each(true, false)
    if names_station { lose(team.at(50), "Svalbard") } else { team.at(50).report("a", "lost") }
    team.at(100).act("a", "begin", "open")
    team.at(110).set_passes("a", [("Troll", 40, 600)])
    if names_station {
      expect team.due("a", "confirm_before") == ("confirm", 600, 570)
    } else {
      expect team.hold("a") == ("unconfirmed", none)
    }
  })
}
