// These tests break each rule in `State.rules` on purpose. The routes never do, so nothing else
// would notice if a rule were weakened or removed.
import ./samples { at, step, timetable_of, venting }

// It's past its first step.
fn sample_run() -> Run {
  (procedure, timetable) = (Procedure.new("Vent", venting()), timetable_of([(0, 100)]))
  var progress = Progress.new(at(0))
  progress.begin(procedure, timetable, at(0))
  progress.confirm(procedure, timetable, at(30), none)
  Run { rollout: "rollout", procedure: "vent", satellite: "aurora", progress }
}

fn sample_entry(by: Str) -> Entry {
  Entry { at: at(0), by, step: "heat", attempt: 1, event: :begun, reading: none }
}

fn sample_state() -> State {
  var state = State {}
  state.satellites.insert("aurora", Satellite { timetable: Timetable.new() })
  state.procedures.insert("vent", Procedure.new("Vent", venting()))
  state.runs.insert("run", sample_run())
  state.log.insert(("run", 0), sample_entry("ann"))
  state
}

fn is_allowed<E>(make_edit: fn(edit State) fails E) -> Bool {
  before = sample_state()
  var after = copy before, tx = saved_state.fake_tx("ann", Moment.epoch())
  make_edit(edit after)
  saved_state.run_rules(before, after, edit tx)
  tx.broken_rule is none
}

test "a satellite is never removed" {
  expect is_allowed(state => state.satellites.put("boreal", Satellite {
    timetable: Timetable.new(),
  }))

  expect not is_allowed(state => state.satellites.remove("aurora"))
}

test "a procedure never changes" {
  other = Procedure.new("Vent", [step("heat", 1)])
  expect is_allowed(state => state.procedures.put("other", other))
  expect not is_allowed(state => state.procedures.put("vent", other))
  expect not is_allowed(state => state.procedures.remove("vent"))
}

test "a run keeps its satellite and its procedure, and never goes back" {
  run = sample_run()
  expect not is_allowed(state => state.runs.remove("run"))
  expect not is_allowed(state => state.runs.put("run", Run { ..run, satellite: "boreal" }))
  expect not is_allowed(state => state.runs.put("run", Run { ..run, procedure: "other" }))
  expect not is_allowed(state => state.runs.put("run", Run {
    ..run,
    progress: Progress.new(at(0)),
  }))
}

test "a run's contact ends when its timetable says" {
  shorter = Satellite { timetable: timetable_of([(0, 50)]) }
  expect not is_allowed(state => state.satellites.put("aurora", shorter))
  expect is_allowed(state => state.edit_timetable("aurora", at(0), it => it = shorter.timetable))
}

test "the log is never rewritten" {
  expect is_allowed(state => state.log.put(("run", 1), sample_entry("bo")))
  expect not is_allowed(state => state.log.put(("run", 0), sample_entry("bo")))
  expect not is_allowed(state => state.log.remove(("run", 0)))
}
