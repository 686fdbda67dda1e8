// The routes by which an operator takes one satellite through a procedure.
import error
import json { Json }
import server/http { Request, Response }
import server/saved_state { Tx }
import server/verbs { Verbs }
import ./access { Engineer, Observer, Operator }
import ./api { Page, Paging }
import ./forecast { Forecast }
import ./guidance { Guidance }
import ./names { Name, Prose }
import ./progress { Advice, CantCancel, Finding, NotNow, Progress, TooSoon }
import ./readings { BadReading, Reading }
import ./situation { Situation }
import ./state { database, Entry, Event, Run, State }
import ./steps { Step }

pub fn add_routes(edit router: http.Router<Text>) {
  router.read("GET /runs/:id", show)
  router.read("GET /runs/:id/log", show_log)
  router.write("POST /runs/:id/begin", begin)
  router.write("POST /runs/:id/confirm", confirm)
  router.write("POST /runs/:id/verify", verify)
  router.write("POST /runs/:id/cancel", cancel)
}

data RunView {
  id: Text,
  rollout: Text,
  satellite: Text,
  as_of: Moment,
  safe: Bool,
  advice: Guidance,
  step: Step?,
  attempt: Int,
  forecast: Forecast?,
}

RunView is Json { writes_null = true }

fn view(state: State, id: Str, now: Moment) -> RunView {
  run = error.found(state.runs.get(id))
  state.read_situation(run, state.staffing(now), now, situation => RunView {
    id,
    rollout: run.rollout,
    satellite: run.satellite,
    as_of: now,
    safe: run.progress.is_safe(situation.procedure),
    advice: guidance.of(run.progress, situation),
    step: run.progress.step(situation.procedure),
    attempt: run.progress.attempt(),
    forecast: forecast.of(run.progress, situation, state.active_runs()),
  })
}

fn show(_: Observer, request: Request, id: Str) -> RunView {
  now = api.now()
  database.read(request, state => view(state, id, now))
}

fn show_log(_: Observer, request: Request, id: Str, paging: Paging) -> Page<Entry> {
  database.read(request, state => {
    if not state.runs.has(id) { fail error.not_found() }
    api.page(state.log.all().under(id).page(paging.from, paging.limit, (_, entry) => entry))
  })
}

data Begin is Json { step: Name, attempt: Int = 1 }
data Confirm is Json { step: Name, attempt: Int = 1, reading: Reading? = none }
data Verify is Json { step: Name, attempt: Int = 1, done: Bool, reading: Reading? = none }

fn begin(operator: Operator, request: Request, id: Str, sent: Begin) -> Response {
  act(operator, request, id, (sent.step, sent.attempt), :begin)
}

fn confirm(operator: Operator, request: Request, id: Str, sent: Confirm) -> Response {
  act(operator, request, id, (sent.step, sent.attempt), :confirm(sent.reading))
}

fn verify(operator: Operator, request: Request, id: Str, sent: Verify) -> Response {
  if not sent.done and sent.reading is not none { fail bad_reading_error(:not_asked_for) }
  finding: Finding = if sent.done { :done(sent.reading) } else { :not_done }
  act(operator, request, id, (sent.step, sent.attempt), :verify(finding))
}

type Action = begin | confirm(Reading?) | verify(Finding)

fn Action.logged_as(self) -> (Event, Reading?) {
  match self {
    :begin => (:begun, none)
    :confirm(reading) => (:confirmed, reading)
    :verify(:done(reading)) => (:verified_done, reading)
    :verify(:not_done) => (:verified_not_done, none)
  }
}

// Each action names its step and attempt, so that a late or repeated request can't be taken for the
// next one.
fn act(
  operator: Operator,
  request: Request,
  id: Str,
  turn: (Str, Int),
  action: Action,
) -> Response {
  database.write(request, operator.caller, (state, tx) => {
    var run = error.found(state.runs.get(id))
    run.progress = state.read_situation(run, state.staffing(tx.now), tx.now, situation => {
      after_action(run.progress, situation, turn, action)
    })

    state.runs.put(id, run)
    (step, attempt) = turn
    (event, reading) = action.logged_as()
    state.add_to_log(id, Entry { at: tx.now, by: caller_name(tx), step, attempt, event, reading })
    http.json_of(200, view(state, id, tx.now))
  })
}

// Where the run stands after the action. If that's refused, this fails with the reply.
fn after_action(
  take progress: Progress,
  situation: Situation,
  turn: (Str, Int),
  action: Action,
) -> Progress {
  if progress.step(situation.procedure) is some(step)
      and turn != (step.name[..], progress.attempt()) {
    fail error.conflict("the run is at another step or attempt", code: "wrong_step")
  }

  match action {
    :begin => progress.begin(situation)
    :confirm(reading) => progress.confirm(situation, reading)
    :verify(finding) => progress.verify(situation, finding)
  } catch why {
    match why {
      NotNow(not_now) => fail not_now_error(not_now.advice)
      TooSoon(_) => fail error.conflict("the step may still be running", code: "too_soon")
      BadReading(bad) => fail bad_reading_error(bad)
    }
  }

  progress
}

data Cancel is Json { reason: Prose, made_safe: Bool = false }

fn cancel(engineer: Engineer, request: Request, id: Str, sent: Cancel) -> Response {
  database.write(request, engineer.caller, (state, tx) => {
    var run = error.found(state.runs.get(id))
    procedure = state.procedure(run.procedure)
    run.progress.cancel(procedure, tx.now, sent.made_safe) catch why { fail cant_cancel_error(why) }
    state.runs.put(id, run)
    state.add_to_log(id, Entry {
      at: tx.now,
      by: caller_name(tx),
      step: procedure.steps[run.progress.place].name,
      attempt: run.progress.attempt(),
      event: if sent.made_safe { :canceled_as_made_safe } else { :canceled },
      reason: sent.reason,
    })

    http.json_of(200, view(state, id, tx.now))
  })
}

fn caller_name(tx: Tx) -> Text {
  (tx.members.get(tx.user_id) else panic("the caller is a member")).name
}

fn cant_cancel_error(why: CantCancel) -> error.Error {
  match why {
    :is_over => not_now_error(:nothing)
    :step_is_open => error.conflict("confirm or verify the step first", code: "step_open")
    :not_safe => error.conflict("the spacecraft isn't at a safe point", code: "not_safe")
  }
}

fn not_now_error(advice: Advice) -> error.Error {
  match advice {
    :begin(_) => error.conflict("the step hasn't begun", code: "not_begun")
    :confirm(_) => error.conflict("the step is in progress", code: "in_progress")
    :verify(_) => error.conflict("contact was lost, so verify the step", code: "unconfirmed")
    :nothing => error.conflict("the run is over", code: "run_over")
    :hold(hold) => match hold.reason {
      :required_wait => error.conflict("hold: a required wait isn't over", code: "required_wait")
      :no_contact => error.conflict("hold: the satellite is out of contact", code: "no_contact")
      :unconfirmed => error.conflict("hold: verify the step in contact", code: "unconfirmed")
      :paused => error.conflict("hold: the rollout is paused", code: "paused")
      :no_shift => error.conflict("hold: no shift covers the stretch", code: "no_shift")
      :no_seat => error.conflict("hold: every seat is taken", code: "no_seat")
      :too_little_time => error.conflict(
        "hold: contact could end before the next safe point",
        code: "too_little_time",
      )
    }
  }
}

fn bad_reading_error(bad: BadReading) -> error.Error {
  reason: error.Sentence = match bad {
    :missing => "is needed for this step"
    :not_asked_for => "isn't taken by this step"
    :wrong_type => "isn't of the type that this step takes"
    :out_of_range => "is outside this step's min and max"
    :unknown_option => "isn't one of this step's options"
  }

  error.with_field(error.bad_request(reason, code: "bad_reading"), "reading")
}
