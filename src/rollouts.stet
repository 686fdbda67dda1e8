// The routes for rollouts. A rollout is one procedure on some satellites, each of which has a run.
import error
import json { Json }
import server/http { Created, Reply, Request, Response, SignedIn }
import server/verbs { Verbs }
import ./access { Engineer, Observer, Operator }
import ./api { large_body, Page, Paging }
import ./forecast { Forecast }
import ./guidance { Guidance }
import ./names { Name }
import ./progress { Progress }
import ./state { database, Rollout, Run, State }

pub fn add_routes(edit router: http.Router<Text>) {
  router.with(large_body, group => group.write("POST /rollouts", create))
  router.read("GET /rollouts", list)
  router.write("POST /rollouts/:id/pause", pause)
  router.write("POST /rollouts/:id/resume", resume)

  // The largest forecasts take seconds, and a busy server would otherwise stop them.
  router.with(http.Options { slow: :finish }, group => group.read("GET /rollouts/:id", show))
}

type Satellites = List<Name> where 1 <= it.size <= 1_000, "must name 1 to 1,000 satellites"
data NewRollout is Json { procedure: Text, satellites: Satellites }
data StartedRun { id: Text, satellite: Text }
data Started is Json { id: Text, runs: List<StartedRun> }

fn create(engineer: Engineer, request: Request, new: NewRollout) -> Response {
  database.write(request, engineer.caller, (state, tx) => {
    if not state.procedures.has(new.procedure) {
      fail error.with_field(error.bad_request("doesn't exist", code: "unknown"), "procedure")
    }

    rollout = tx.new_id()
    state.rollouts.insert(rollout, Rollout { procedure: new.procedure, started_at: tx.now })
    var runs = List<StartedRun>()
    spec earlier = state.runs
    for at, satellite in new.satellites {
      invariant every key: Text {
        if earlier.row(key) is some(was) { state.runs.row(key) == was }
      }

      check_is_free(state, satellite) catch e { fail error.with_field(e, "satellites[{at}]") }
      id = tx.new_id()
      progress = Progress.new(tx.now)
      state.runs.insert(id, Run { rollout, procedure: new.procedure, satellite, progress })
      runs.push(StartedRun { id, satellite })
    }

    Created(Started { id: rollout, runs }).respond()
  })
}

fn check_is_free(state: State, satellite: Str) {
  if not state.satellites.has(satellite) {
    fail error.bad_request("doesn't exist", code: "unknown")
  }

  if state.active_run(satellite) is not none {
    fail error.conflict("already has a run that isn't over, or is listed twice", code: "busy")
  }
}

fn pause(operator: Operator, request: Request, id: Str) -> Response {
  set_paused(operator.caller, request, id, paused: true)
}

fn resume(engineer: Engineer, request: Request, id: Str) -> Response {
  set_paused(engineer.caller, request, id, paused: false)
}

data PauseView is Json { id: Text, paused: Bool }

fn set_paused(caller: SignedIn<Text>, request: Request, id: Str, paused: Bool) -> Response {
  database.write(request, caller, (state, _) => {
    rollout = error.found(state.rollouts.get(id))
    state.rollouts.put(id, Rollout { ..rollout, paused })
    http.json_of(200, PauseView { id, paused })
  })
}

data Summary is Json { id: Text, procedure: Text, started_at: Moment, paused: Bool }

// The newest come first.
fn list(_: Observer, request: Request, paging: Paging) -> Page<Summary> {
  database.read(request, state => {
    api.page(state.rollouts.all().reversed().page(paging.from, paging.limit, (id, rollout) => {
      Rollout { procedure, started_at, paused } = rollout
      Summary { id, procedure, started_at, paused }
    }))
  })
}

data Place {
  id: Text,
  satellite: Text,
  step: Text?,
  safe: Bool,
  advice: Guidance,
  forecast: Forecast?,
}

Place is Json { writes_null = true }

// `forecast` is when the last of the runs finishes, leaving out any that were canceled.
data RolloutView {
  id: Text,
  procedure: Text,
  paused: Bool,
  as_of: Moment,
  finished: Int,
  canceled: Int,
  forecast: Forecast?,
  runs: List<Place>,
}

RolloutView is Json { writes_null = true }

fn show(_: Observer, request: Request, id: Str) -> RolloutView {
  now = api.now()
  database.read(request, state => {
    rollout = error.found(state.rollouts.get(id))
    (staffing, active_runs) = (state.staffing(now), state.active_runs())
    runs = state.runs.all_with_key(it => it.rollout, id).map(row => {
      run = row.value()
      state.read_situation(run, staffing, now, situation => Place {
        id: row.key(),
        satellite: run.satellite,
        step: run.progress.step(situation.procedure)?.name,
        safe: run.progress.is_safe(situation.procedure),
        advice: guidance.of(run.progress, situation),
        forecast: forecast.of(run.progress, situation, active_runs),
      })
    })

    RolloutView {
      id,
      procedure: rollout.procedure,
      paused: rollout.paused,
      as_of: now,
      finished: runs.count(run => run.advice is :finished(_)),
      canceled: runs.count(run => run.advice is :canceled(_)),
      forecast: forecast.of_all(runs.filter_map(run => run.forecast)),
      runs,
    }
  })
}
