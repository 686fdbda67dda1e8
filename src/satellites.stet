// The routes for satellites.
import error
import json { Json }
import server/http { Created, Reply, Request, Response }
import server/verbs { Verbs }
import ./access { Engineer }
import ./names { Name }
import ./state { database, Satellite }

pub fn add_routes(edit router: http.Router<Text>) { router.write("POST /satellites", create) }

data NewSatellite is Json { name: Name }

fn create(engineer: Engineer, request: Request, new: NewSatellite) -> Response {
  database.write(request, engineer.caller, (state, _) => {
    if state.satellites.has(new.name) {
      fail error.conflict("a satellite already has that name", code: "taken")
    }

    state.satellites.insert(new.name, Satellite {})
    Created(new).respond()
  })
}
