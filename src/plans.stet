// The route for the team's plan.
import server/http { Request }
import server/verbs { Verbs }
import ./access { Observer }
import ./api
import ./plan { Plan }
import ./state { database }

pub fn add_routes(edit router: http.Router<Text>) {
  // The largest plans can take a minute. A run's copy takes up to 0.5 MB, if all of its
  // satellite's passes are in progress at once.
  limits = http.Options { time_limit: 2m, memory: 1 << 30 }
  router.with(limits, group => group.read("GET /plan", show))
}

type Limit = Int where 1 <= it <= 1_000
data Asked is http.Query { limit: Limit = 100 }

fn show(_: Observer, request: Request, asked: Asked) -> Plan {
  now = api.now()
  database.read(request, state => plan.of(state, now, asked.limit))
}
