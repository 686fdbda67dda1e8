// Scenes in which contact is lost over one of several stations.
import json
import tasks
import server/scenarios { power_loss, Reply, start }
import ./scenes { second_at }
import ./team { Team, with_passes }

with scenarios

fn lose(team: Team, station: Str) {
  team.report("a", "lost", json.object().put("station", station).finish())
}

fn send_loss(team: Team, body: Str) -> Reply {
  team.engineer.post("/satellites/a/contact/lost", body)
}

// The satellite's, whatever its run is doing.
fn contact_ends(team: Team) -> Int? {
  second_at(team.engineer.get("/satellites/a"), "contact_ends")
}

test "a late report of one station's loss doesn't give up the next" {
  with_passes([("Svalbard", 0, 100), ("Troll", 100, 600)], team => {
    team.at(10).act("a", "begin", "open")
    refused = send_loss(team.at(105), `{"station":"Svalbad"}`)
    expect refused.status() == 400 and refused.text_at("error") == "unknown_station"
    expect team.due("a", "not_done_from") == ("verify", 600, 40)
    lose(team, "Svalbard")
    expect team.due("a", "not_done_from") == ("verify", 600, 40)

    team.at(110).report("a", "lost", each("", `{}`, `{"station":null}`, `{"note":"Static."}`))
    expect team.hold("a") == ("unconfirmed", none)
  })
}

test "a station that can't be read or found gives up no pass" {
  with_passes([("Svalbard", 0, 600)], team => {
    for body in [`{"station":""}`, `{"station":"svalbard"}`] {
      expect send_loss(team, body).text_at("error") == "unknown_station"
    }

    for body in [`{"station":1}`, `{"station":"Sval`] {
      expect send_loss(team, body).status() == 400
    }

    expect team.engineer.post("/satellites/b/contact/lost", `{"station":"Troll"}`).status() == 404
    expect contact_ends(team) == 600
  })
}

test "a step's contact goes on over the other station, through a new timetable and a restart" {
  with_passes([("Svalbard", 0, 600), ("Troll", 0, 200)], team => {
    team.at(100).act("a", "begin", "open")
    lose(team.at(105), "Svalbard")
    expect team.due("a", "confirm_before") == ("confirm", 200, 170)
    team.at(110).set_passes("a", [("Svalbard", 110, 600), ("Troll", 110, 200)])
    expect team.due("a", "confirm_before") == ("confirm", 200, 170)
    power_loss()
    start([])

    is_regained = each(false, true)
    if is_regained { team.at(115).report("a", "regained") }
    expect team.due("a", "confirm_before") == ("confirm", 200, 170)
    lose(team.at(120), "Troll")
    if is_regained {
      expect team.due("a", "not_done_from") == ("verify", 600, 130)
    } else {
      expect team.hold("a") == ("unconfirmed", none)
    }
  })
}

test "a pass that didn't carry a step's contact doesn't start to when another station is lost" {
  passes: List<(Str, Int, Int)> = [
    ("Svalbard", 0, 600),
    ("Troll", 0, 200),
    ("Troll", 102, 800),
    ("Awarua", 0, 900),
  ]
  with_passes(passes, team => {
    lose(team.at(50), "Awarua")
    team.at(100).act("a", "begin", "open")
    team.report("a", "regained")
    lose(team.at(105), "Svalbard")
    expect team.due("a", "confirm_before") == ("confirm", 200, 170)
    lose(team, "Troll")
    expect team.due("a", "not_done_from") == ("verify", 900, 130)
  })
}

test "reports of two stations that come at once both stand" {
  with_passes([("Svalbard", 0, 600), ("Troll", 0, 500), ("Awarua", 0, 200)], team => {
    team.at(100).act("a", "begin", "open")
    simulate(only: [], () => { _ = tasks.map(["Svalbard", "Troll"], it => lose(team, it)) })
    expect contact_ends(team) == 200 and team.due("a", "confirm_before") == ("confirm", 200, 170)
  })
}
