// The routes for the team's roster.
import error
import json { Json }
import server/http { Request, Response }
import server/verbs { Verbs }
import ./access { Engineer, Observer }
import ./api { large_body }
import ./roster { Roster, Shift }
import ./state { database }

pub fn add_routes(edit router: http.Router<Text>) {
  router.read("GET /roster", show)
  router.with(large_body, group => group.write("PUT /roster", replace_shifts))
  router.write("DELETE /roster", remove)
}

data RosterView { shifts: List<Shift>? }
RosterView is Json { writes_null = true }

fn show(_: Observer, request: Request) -> RosterView {
  database.read(request, state => RosterView { shifts: state.roster().shifts })
}

type Shifts = List<Shift> where it.size <= 1_000, "may have at most 1,000 shifts"
data NewRoster is Json { shifts: Shifts }

fn replace_shifts(engineer: Engineer, request: Request, new: NewRoster) -> Response {
  roster = Roster.new(new.shifts) catch _ {
    fail error.with_field(error.bad_request("may not overlap"), "shifts")
  }

  database.write(request, engineer.caller, (state, _) => {
    state.set_roster(roster)
    http.json_of(200, RosterView { shifts: roster.shifts })
  })
}

fn remove(engineer: Engineer, request: Request) -> Response {
  database.write(request, engineer.caller, (state, _) => {
    state.set_roster(Roster.unlimited())
    http.empty(204)
  })
}
