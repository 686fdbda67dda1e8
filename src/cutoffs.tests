// Scenes in which a step is cut off, and contact comes back before its stated time is up.
import json
import server/scenarios { power_loss, Reply, start }
import ./scenes { jump_to }
import ./team { planned, Team, with_passes }

with scenarios

// `close` begins at 90, and Troll takes over from Svalbard at 100.
fn with_late_close(troll_ends: Int, scene: fn(Team)) {
  with_passes([("Svalbard", 0, 100), ("Troll", 100, troll_ends)], team => {
    team.at(10).act("a", "begin", "open")
    team.at(90).act("a", "confirm", "open")
    team.act("a", "begin", "close")
    scene(team)
  })
}

test "a step takes its stated time in the forecast and the plan, before and after it's cut off" {
  with_late_close(600, team => {
    for (now, exact) in [(90, false), (100, true)] {
      expect team.at(now).forecast("a") == (120, 150, exact)
      expect planned(team) == (["a close Troll 120-150"], [150])
    }

    expect team.due("a", "not_done_from") == ("verify", 600, 120)
  })
}

test "a step that outlasts the last pass has no finish, before or after it's cut off" {
  with_late_close(120, team => {
    for (now, exact) in [(90, false), (100, true)] {
      expect team.at(now).forecast("a") == (none, none, exact)
      expect planned(team) == ([], [none])
    }
  })
}

fn verify_not_done(team: Team, attempt: Int = 1) -> Reply {
  team.desk("a").send("verify", "open", ",\"attempt\":{attempt},\"done\":false")
}

// `open` begins at 100, and the link is down from 105 to 110.
fn with_dropout(scene: fn(Team)) {
  with_passes([("Svalbard", 0, 600)], team => {
    team.at(100).act("a", "begin", "open")
    expect verify_not_done(team).text_at("error") == "in_progress"
    team.at(105).report("a", "lost")
    expect verify_not_done(team.at(107)).text_at("error") == "unconfirmed"
    team.at(110).report("a", "regained")
    scene(team)
  })
}

test "a step isn't verified as not done until its stated time is up, even after a restart" {
  with_dropout(team => {
    desk = team.desk("a")
    for now in [110, 129] {
      refused = verify_not_done(team.at(now))
      expect refused.status() == 409 and refused.text_at("error") == "too_soon"
      power_loss()
      start([])
    }

    expect desk.show().json_at("safe") == "false"
    expect desk.log().int_at("items.size") == 1

    jump_to(json.decode<Moment>(desk.show().json_at("advice.not_done_from")))
    repeat = verify_not_done(team)
    expect repeat.text_at("advice.action") == "begin" and repeat.int_at("attempt") == 2
  })
}

test "a step that may still be running says until when, and may be verified as done at once" {
  with_dropout(team => {
    expect team.due("a", "not_done_from") == ("verify", 600, 130)
    expect team.forecast("a") == (160, 190, true)
    expect planned(team) == (["a open Svalbard 130-190"], [190])

    passed = team.desk("a").send("verify", "open", `,"done":true`)
    expect passed.text_at("advice.action") == "begin" and passed.text_at("step.name") == "close"
  })
}

test "a wrong step or a reading is refused as that, though it's also too soon" {
  with_dropout(team => {
    desk = team.desk("a")
    expect desk.send("verify", "close", `,"done":false`).text_at("error") == "wrong_step"
    expect desk.send("verify", "open", `,"done":false,"reading":1`).text_at("error")
      == "bad_reading"
  })
}

test "the forecast and the plan skip a contact that ends before a cut-off step's time is up" {
  with_passes([("Svalbard", 0, 100), ("Troll", 105, 110), ("Svalbard", 300, 600)], team => {
    team.at(10).act("a", "begin", "open")
    team.at(90).act("a", "confirm", "open")
    team.act("a", "begin", "close")
    expect team.at(102).hold("a") == ("unconfirmed", 105)
    for now in [102, 105] {
      expect team.at(now).forecast("a") == (300, 330, true)
      expect planned(team) == (["a close Svalbard 300-330"], [330])
    }

    expect team.due("a", "not_done_from") == ("verify", 110, 120)
  })
}

test "a second attempt's stated time counts from when that attempt began" {
  with_passes([("Svalbard", 0, 600)], team => {
    team.at(100).act("a", "begin", "open")
    for news in ["lost", "regained"] { team.at(105).report("a", news) }
    expect verify_not_done(team.at(140)).status() == 200
    team.at(150).act("a", "begin", "open", `,"attempt":2`)
    for news in ["lost", "regained"] { team.at(155).report("a", news) }
    expect team.due("a", "not_done_from") == ("verify", 600, 180)

    refused = verify_not_done(team.at(170), attempt: 2)
    expect refused.status() == 409 and refused.text_at("error") == "too_soon"
    repeat = verify_not_done(team.at(185), attempt: 2)
    expect repeat.text_at("advice.action") == "begin" and repeat.int_at("attempt") == 3
    expect team.desk("a").log().int_at("items.size") == 4
  })
}
