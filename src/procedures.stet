// The routes for procedures. One can't be edited, since satellites keep their places in it.
import error
import json { Json }
import server/http { Created, Reply, Request, Response }
import server/verbs { Verbs }
import ./access { Engineer, Observer }
import ./api { large_body, Page, Paging }
import ./names { Label }
import ./procedure { Procedure }
import ./state { database }
import ./steps { BadStep, Step, Steps }

pub fn add_routes(edit router: http.Router<Text>) {
  router.with(large_body, group => group.write("POST /procedures", create))
  router.read("GET /procedures", list)
  router.read("GET /procedures/:id", show)
}

// A pass has to be longer than `longest_seconds` for the stretch to begin in it.
data Stretch { first_step: Text, longest_seconds: Int }
data Summary is Json { id: Text, title: Text }
data ProcedureView is Json { id: Text, title: Text, stretches: List<Stretch>, steps: List<Step> }

fn view(id: Str, procedure: Procedure) -> ProcedureView {
  var stretches = List<Stretch>()
  for at, step in procedure.steps {
    if not procedure.is_safe(at) { continue }
    stretches.push(Stretch {
      first_step: step.name,
      longest_seconds: procedure.longest[at].seconds(),
    })
  }

  ProcedureView { id, title: procedure.title, stretches, steps: procedure.steps }
}

data NewProcedure is Json { title: Label, steps: Steps }

fn create(engineer: Engineer, request: Request, new: NewProcedure) -> Response {
  procedure = Procedure.new(new.title, new.steps) catch bad { fail bad_step_error(bad) }
  database.write(request, engineer.caller, (state, tx) => {
    id = tx.new_id()
    state.procedures.insert(id, procedure)
    Created(view(id, procedure)).respond()
  })
}

fn bad_step_error(bad: BadStep) -> error.Error {
  reason: error.Sentence = match bad.flaw {
    :name_taken => "has the same name as an earlier step, or is named end"
    :unknown_next => "leads to a step that doesn't exist"
    :goes_back => "leads to a step that isn't later in the list"
    :impossible_branch => "has a branch that no reading could take"
    :unreachable => "can't be reached from the first step"
  }

  error.with_field(error.bad_request(reason, code: "bad_step"), "steps[{bad.at}]")
}

fn list(_: Observer, request: Request, paging: Paging) -> Page<Summary> {
  database.read(request, state => {
    rows = state.procedures.all()
    api.page(rows.page(paging.from, paging.limit, (id, row) => Summary { id, title: row.title }))
  })
}

fn show(_: Observer, request: Request, id: Str) -> ProcedureView {
  database.read(request, state => view(id, error.found(state.procedures.get(id))))
}
