// Scenes in which a step is cut off, and contact comes back before its stated time is up.
import server/scenarios
import ./team { planned, Team, with_passes }

with scenarios

// `close` begins at 90, and Troll takes over from Svalbard at 100.
fn with_late_close(troll_ends: Int, scene: fn(Team)) {
  with_passes([("Svalbard", 0, 100), ("Troll", 100, troll_ends)], team => {
    team.at(10).act("a", "begin", "open")
    team.at(90).act("a", "confirm", "open")
    team.act("a", "begin", "close")
    scene(team)
  })
}

test "a step takes its stated time in the forecast and the plan, before and after it's cut off" {
  with_late_close(600, team => {
    for (now, exact) in [(90, false), (100, true)] {
      expect team.at(now).forecast("a") == (120, 150, exact)
      expect planned(team) == (["a close Troll 120-150"], [150])
    }
  })
}

test "a step that outlasts the last pass has no finish, before or after it's cut off" {
  with_late_close(120, team => {
    for (now, exact) in [(90, false), (100, true)] {
      expect team.at(now).forecast("a") == (none, none, exact)
      expect planned(team) == ([], [none])
    }
  })
}
