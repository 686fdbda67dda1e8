// Scenes in which a new timetable comes during a stretch.
import json
import server/scenarios { power_loss, start }
import ./scenes { jump_to, moment, second_at }
import ./team { Team, with_passes }

with scenarios

// The advice to confirm `open`.
fn to_confirm(contact_ends: Int) -> Text {
  advice = json.object().put("action", "confirm").put("contact_ends", moment(contact_ends))
  advice.put("confirm_before", moment(contact_ends - 30)).finish()
}

// The advice to verify `open`. Requests take time, so only the log says just when that began.
fn to_verify(team: Team, contact_ends: Int) -> Text {
  began_at = json.decode<Moment>(team.desk("a").log().json_at("items.0.at"))
  advice = json.object().put("action", "verify").put("contact_ends", moment(contact_ends))
  advice.put("not_done_from", began_at + 30s).finish()
}

fn unconfirmed(until: Int?) -> Text {
  hold = json.object().put("action", "hold").put("reason", "unconfirmed")
  hold.put("until", until.map(moment)).finish()
}

test "a step's contact lasts through restarts and timetables that list what's left of its pass" {
  with_passes([("Svalbard", 0, 600)], team => {
    team.at(100).act("a", "begin", "open")
    team.at(110).set_passes("a", [("Svalbard", 110, 700)])
    expect team.at(110).advice("a") == to_confirm(700)
    power_loss()
    start([])
    team.at(120).set_passes("a", [("Svalbard", 120, 500)])
    expect team.at(120).advice("a") == to_confirm(500)
    team.at(130).act("a", "confirm", "open")
  })
}

test "a stretch that has fallen behind goes on through a fresh prediction of its pass" {
  with_passes([("Svalbard", 0, 600)], team => {
    team.at(500).act("a", "begin", "open")
    team.at(575).act("a", "confirm", "open")
    team.at(580).set_passes("a", [("Svalbard", 580, 600)])
    shown = team.at(580).desk("a").show()
    expect shown.text_at("advice.action") == "begin" and shown.json_at("advice.at_risk") == "true"
    expect second_at(shown, "advice.contact_ends") == 600
    expect second_at(shown, "advice.safe_point_by") == 610
    team.at(580).act("a", "begin", "close")
    expect team.at(595).desk("a").send("confirm", "close").text_at("advice.action") == "finished"
  })
}

test "a pass that started after the step did doesn't take over its contact" {
  with_passes([("Svalbard", 0, 600), ("Troll", 105, 900)], team => {
    team.at(100).act("a", "begin", "open")
    team.at(110).set_passes("a", [("Svalbard", 110, 600), ("Troll", 110, 900)])
    expect team.at(110).advice("a") == to_confirm(600)
    team.at(120).set_passes("a", [("Troll", 120, 900)])
    expect team.at(120).advice("a") == to_verify(team, 900)
  })
}

test "a timetable in which the pass has yet to start ends the contact" {
  with_passes([("Svalbard", 0, 600)], team => {
    team.at(100).act("a", "begin", "open")
    team.at(110).set_passes("a", [("Svalbard", 115, 600)])
    expect team.at(110).advice("a") == unconfirmed(115)
    expect team.at(115).advice("a") == to_verify(team, 600)
  })
}

test "a fresh prediction doesn't bring back a contact that was reported lost" {
  with_passes([("Svalbard", 0, 600)], team => {
    team.at(100).act("a", "begin", "open")
    team.at(105).report("a", "lost")
    team.at(110).set_passes("a", [("Svalbard", 110, 600)])
    expect team.at(110).advice("a") == unconfirmed(none)
    team.at(120).report("a", "regained")
    expect team.at(120).advice("a") == to_verify(team, 600)
    expect team.at(120).desk("a").send("confirm", "open").text_at("error") == "unconfirmed"
  })
}

test "a fresh prediction doesn't bring back a contact that has just ended" {
  with_passes([("Svalbard", 0, 600)], team => {
    team.at(500).act("a", "begin", "open")
    team.at(600).set_passes("a", [("Svalbard", 600, 900)])
    expect team.at(600).advice("a") == to_verify(team, 900)
  })
}

test "a new timetable moves the end of a step's contact, but can't undo it" {
  with_passes([("Svalbard", 0, 100)], team => {
    team.act("a", "begin", "open")
    team.set_passes("a", [("Svalbard", 0, 300), ("Troll", 150, 900)])
    expect team.at(200).advice("a") == to_confirm(300)

    // The second pass is in progress, but the step didn't begin in it.
    team.at(200).set_passes("a", [("Svalbard", 0, 190), ("Troll", 150, 900)])
    expect team.at(200).advice("a") == to_verify(team, 900)
    team.at(200).set_passes("a", [("Svalbard", 0, 900)])
    expect team.at(200).advice("a") == to_verify(team, 900)
  })
}

test "a second pass over the same station carries the contact on after a new timetable" {
  with_passes([("Svalbard", 0, 600)], team => {
    team.act("a", "begin", "open")
    team.set_passes("a", [("Svalbard", 0, 300), ("Svalbard", 150, 900)])
    expect team.at(200).advice("a") == to_confirm(300)
    team.at(200).set_passes("a", [("Svalbard", 0, 190), ("Svalbard", 150, 900)])
    expect team.at(200).advice("a") == to_confirm(900)
  })
}

test "a station whose pass has ended no longer carries the contact" {
  with_passes([("Svalbard", 0, 600), ("Troll", 50, 110)], team => {
    team.at(100).act("a", "begin", "open")
    team.at(110).set_passes("a", [("Svalbard", 110, 600), ("Troll", 110, 900)])
    expect team.at(110).advice("a") == to_confirm(600)
  })
}

test "a pass that was down when the step began doesn't carry its contact on being regained" {
  with_passes([("Svalbard", 0, 600), ("Troll", 60, 300)], team => {
    team.at(50).report("a", "lost")
    team.at(100).act("a", "begin", "open")
    team.at(110).set_passes("a", [("Svalbard", 0, 600), ("Troll", 110, 300)])
    team.at(120).report("a", "regained")
    expect team.at(120).advice("a") == to_confirm(300)
    expect team.at(300).advice("a") == to_verify(team, 600)
  })
}

test "a forecast stays true if the clock is set back to before a refreshed pass starts" {
  with_passes([("Svalbard", 0, 600)], team => {
    team.at(100).act("a", "begin", "open")
    team.at(110).set_passes("a", [("Svalbard", 110, 600)])
    jump_to(moment(109))
    expect team.at(109).forecast("a") == (160, 160, true)
    expect team.at(110).advice("a") == to_confirm(600)
    expect team.at(110).forecast("a") == (160, 160, true)
  })
}
