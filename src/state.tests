// These tests break each rule in `State.rules` on purpose. The routes never do, so nothing else
// would notice if a rule were weakened or removed.
import system { FakeDisk }
import server/rules
import ./samples { at, roster_of, situation_of, step, timetable_of, venting }
import ./timetable { Pass }

// It's past its first step.
fn sample_run() -> Run {
  (procedure, timetable) = (Procedure.new("Vent", venting()), timetable_of([(0, 100)]))
  var progress = Progress.new(at(0))
  progress.begin(situation_of(procedure, timetable, at(0)))
  progress.confirm(situation_of(procedure, timetable, at(30)), none)
  Run { rollout: "rollout", procedure: "vent", satellite: "aurora", progress }
}

fn new_run() -> Run {
  Run { ..sample_run(), satellite: "boreal", progress: Progress.new(at(0)) }
}

fn sample_entry(by: Str) -> Entry {
  Entry { at: at(0), by, step: "heat", attempt: 1, event: :begun, reading: none }
}

fn sample_state() -> State {
  var state = State {}
  for name in ["aurora", "boreal"] {
    state.satellites.insert(name, Satellite { timetable: Timetable.new() })
  }

  for id in ["vent", "revised"] {
    state.procedures.insert(id, Procedure.new("Vent", venting()))
  }

  state.rollouts.insert("rollout", Rollout { procedure: "vent", started_at: at(0) })
  state.runs.insert("run", sample_run())
  state.log.insert(("run", 0), sample_entry("ann"))
  state
}

// The name of the first rule that this change breaks. Several rules may refuse one change, so the
// tests say which they mean.
fn broken_by<E>(
  make_edit: fn(edit State) fails E,
  before: State = sample_state(),
  now: Int = 0,
  role: Role = :observer,
) -> Text? {
  var after = copy before, tx = saved_state.fake_tx("ann", at(now), Int(role))
  make_edit(edit after)
  saved_state.run_rules(before, after, edit tx)
  tx.broken_rule.map(rule => "{rule}")
}

fn is_allowed<E>(make_edit: fn(edit State) fails E) -> Bool { broken_by(make_edit) is none }

fn breaks<E>(rule: Str, make_edit: fn(edit State) fails E) -> Bool { broken_by(make_edit) == rule }

test "a satellite is never removed" {
  rule = "a satellite is never removed"
  expect is_allowed(state => state.satellites.put("cirrus", Satellite {
    timetable: Timetable.new(),
  }))

  expect breaks(rule, state => state.satellites.remove("aurora"))
}

test "a procedure never changes" {
  rule = "a procedure never changes"
  other = Procedure.new("Vent", [step("heat", 1)])
  expect is_allowed(state => state.procedures.put("other", other))
  expect breaks(rule, state => state.procedures.put("vent", other))
  expect breaks(rule, state => state.procedures.remove("vent"))
}

fn sample_rollout(paused: Bool) -> Rollout {
  Rollout { procedure: "vent", started_at: at(0), paused }
}

test "a rollout only changes by being paused or resumed" {
  rule = "a rollout only changes by being paused or resumed"
  other = Rollout { procedure: "revised", started_at: at(0) }
  expect is_allowed(state => state.rollouts.put("other", other))
  expect breaks(rule, state => state.rollouts.put("rollout", other))
  expect breaks(rule, state => state.rollouts.remove("rollout"))

  paused = sample_rollout(paused: true)
  expect is_allowed(state => state.rollouts.put("rollout", paused))
  expect breaks(rule, state => state.rollouts.put("rollout", Rollout {
    ..paused,
    started_at: at(1),
  }))
}

test "only an engineer lifts a pause" {
  var before = sample_state()
  before.rollouts.put("rollout", sample_rollout(paused: true))
  role = each(Role.all)
  expect broken_by(
    state => state.rollouts.put("rollout", sample_rollout(paused: false)),
    before,
    role: role,
  ) == if role is :engineer | :admin { none } else { "only an engineer lifts a pause" }
}

test "a run starts at the first step of its rollout's procedure" {
  rule = "a run starts at the first step of its rollout's procedure"
  expect is_allowed(state => state.runs.put("new", new_run()))

  bad = each(
    Run { ..new_run(), progress: sample_run().progress },
    Run { ..new_run(), progress: Progress.new(at(-1)) },
    Run { ..new_run(), satellite: "nobody" },
    Run { ..new_run(), procedure: "revised" },
    Run { ..new_run(), rollout: "none" },
  )

  expect breaks(rule, state => state.runs.put("new", bad))
}

test "a satellite has one run at a time" {
  expect not sample_state().runs.has_conflict("new", new_run())
  expect sample_state().runs.has_conflict("new", Run { ..new_run(), satellite: "aurora" })
}

test "a run that's finished or canceled never changes" {
  (procedure, timetable) = (Procedure.new("Heat", [step("heat", 1)]), timetable_of([(0, 100)]))
  var ended = new_run(), before = sample_state()
  if each(true, false) {
    ended.progress.begin(situation_of(procedure, timetable, at(0)))
    ended.progress.confirm(situation_of(procedure, timetable, at(0)), none)
  } else {
    ended.progress.cancel(procedure, at(0), false)
  }

  before.runs.insert("ended", ended)
  restarted = Run { ..ended, progress: each(new_run().progress, sample_run().progress) }
  expect broken_by(state => state.runs.put("ended", restarted), before)
    == "a run that's finished or canceled never changes"
}

test "a run keeps its satellite and its procedure, and never goes back" {
  rule = "a run keeps its satellite and its procedure, and never goes back"
  run = sample_run()
  expect breaks(rule, state => state.runs.remove("run"))
  expect breaks(rule, state => state.runs.put("run", Run { ..run, rollout: "other" }))
  expect breaks(rule, state => state.runs.put("run", Run { ..run, satellite: "boreal" }))
  expect breaks(rule, state => state.runs.put("run", Run { ..run, procedure: "other" }))
  expect breaks(rule, state => state.runs.put("run", Run { ..run, progress: Progress.new(at(0)) }))
}

test "a run's contact ends when its timetable says" {
  rule = "a run's contact ends when its timetable says"
  shorter = Satellite { timetable: timetable_of([(0, 50)]) }
  expect breaks(rule, state => state.satellites.put("aurora", shorter))
  upload = TimetableChange.replace_passes(shorter.timetable.passes)
  expect is_allowed(state => state.change_timetable("aurora", upload, at(0)))

  var lost = Timetable.new()
  lost.lose_contact(at(0))
  expect breaks(rule, state => state.satellites.put("aurora", Satellite { timetable: lost }))
  expect is_allowed(state => state.change_timetable("aurora", :regain_contact, at(0)))
}

test "a run's contact ends when its only station is lost" {
  var before = sample_state(), timetable = timetable_of([(0, 100)])
  before.satellites.put("aurora", Satellite { timetable })
  timetable.lose_station("Svalbard", at(0))
  expect broken_by(state => state.satellites.put("aurora", Satellite { timetable }), before)
    == "a run's contact ends when its timetable says"
  report = TimetableChange.lose_station("Svalbard")
  expect broken_by(state => state.change_timetable("aurora", report, at(0)), before) is none
}

// The sample run's wait ends at 630, and its stretch takes 200 s.
const passes: List<(Int, Int)> = [(0, 100), (600, 1000)]

// The sample run once it has begun "open".
fn begun(time: Int, spans: [(Int, Int)] = passes) -> Progress {
  var progress = sample_run().progress
  (procedure, timetable) = (Procedure.new("Vent", venting()), timetable_of(spans))
  progress.begin(situation_of(procedure, timetable, at(time)))
  progress
}

fn begin_entry(time: Int) -> Entry { Entry { ..sample_entry("bo"), at: at(time), step: "open" } }

fn broken_by_move(
  progress: Progress,
  entry: Entry?,
  now: Int,
  from: Progress = sample_run().progress,
  paused: Bool = false,
) -> Text? {
  var before = sample_state()
  before.rollouts.put("rollout", sample_rollout(paused))
  before.satellites.put("aurora", Satellite { timetable: timetable_of(passes) })
  before.runs.put("run", Run { ..sample_run(), progress: from })
  broken_by(state => {
    state.runs.put("run", Run { ..sample_run(), progress })
    if entry is some(logged) { state.add_to_log("run", logged) }
  }, before, now)
}

test "a run only moves as a new entry in its log says" {
  rule = "a run only moves as a new entry in its log says"
  entry = begin_entry(700)
  expect broken_by_move(begun(700), entry, now: 700) is none
  expect broken_by_move(begun(700), none, now: 700) == rule

  untrue = each(
    Entry { ..entry, step: "heat" },
    Entry { ..entry, attempt: 2 },
    Entry { ..entry, event: :confirmed },
  )

  expect broken_by_move(begun(700), untrue, now: 700) == rule
}

test "a logged move has to be one that the time and the run's own timetable allow" {
  rule = "a run only moves as a new entry in its log says"

  // It's made during the wait, with a later time.
  expect broken_by_move(begun(700), begin_entry(700), now: 629) == rule

  // It would only fit a longer pass.
  expect broken_by_move(begun(800, [(600, 2000)]), begin_entry(800), now: 800) == rule

  // It forgets that the step began, with no verifying.
  forgotten = sample_run().progress
  expect broken_by_move(forgotten, none, now: 1000, from: begun(700)) == rule

  // It ends a contact that goes on.
  var cut_off = begun(700)
  cut_off.follow_timetable(timetable_of(passes), Timetable.new(), at(710))
  expect broken_by_move(cut_off, none, now: 710, from: begun(700)) == rule
}

test "a logged move can't start a stretch in a rollout that's paused" {
  expect broken_by_move(begun(700), begin_entry(700), now: 700, paused: true)
    == "a run only moves as a new entry in its log says"
}

test "a new entry comes next in the log of a run that moved" {
  rule = "a new entry comes next in the log of a run that moved"
  expect breaks(rule, state => state.add_to_log(each("run", "nobody"), sample_entry("bo")))
  expect breaks(rule, state => state.log.put(("run", 2), sample_entry("bo")))
}

test "the log is never rewritten" {
  rule = "the log is never rewritten"
  expect broken_by_move(begun(700), begin_entry(700), now: 700) is none
  expect breaks(rule, state => state.log.put(("run", 0), sample_entry("bo")))
  expect breaks(rule, state => state.log.remove(("run", 0)))
}

// Two runs are at a safe point, and these begin at 700 without looking at the roster.
fn broken_by_starting(ids: [Str], shift: (Int, Int, Int)) -> Text? {
  var before = sample_state()
  before.set_roster(roster_of([shift]))
  before.runs.put("second", Run { ..sample_run(), satellite: "boreal" })
  for name in ["aurora", "boreal"] {
    before.satellites.put(name, Satellite { timetable: timetable_of(passes) })
  }

  broken_by(state => {
    for id in ids {
      _ = state.runs.update(id, run => { run.progress = begun(700) })
      state.add_to_log(id, begin_entry(700))
    }
  }, before, now: 700)
}

test "a stretch starts only in a shift that has a seat for it" {
  expect broken_by_starting(["run"], (0, 901, 1)) is none
  expect broken_by_starting(["run"], (0, 900, 1))
    == "a run only moves as a new entry in its log says"
  expect broken_by_starting(["run", "second"], (0, 901, 2)) is none
  expect broken_by_starting(["run", "second"], (0, 901, 1))
    == "a stretch starts only in a shift that has a seat for it"
}

// What earlier builds saved: a rollout before it could be paused, and a timetable before
// `station_lost_at` had that name.
data OlderRollout { procedure: Text, started_at: Moment }

data OlderTimetable {
  passes: List<Pass> = [],
  lost_at: Moment? = none,
  still_lost_at: Map<Text, Moment> = Map(),
}

data OlderSatellite { timetable: OlderTimetable }

type OlderState {
  satellites: store.Table<Text, OlderSatellite> = store.Table(),
  rollouts: store.Table<Text, OlderRollout> = store.Table(),
}

OlderState is store.Tables

OlderState is saved_state.Stored {
  fn rules(_before: OlderState, _after: OlderState, edit _tx: Tx) {}
}

// Saves a change as an earlier build would have, and returns what this one reads.
fn reopened(change: fn(edit OlderState)) -> State {
  older = saved_state.Database<OlderState>.new()
  with saved_state.Store = older.open_in("data") {
    older.change(rules.no_caller(), (state, _) => change(edit state))
    older.close()
  }

  with saved_state.Store = database.open_in("data") {
    state: State = database.state()
    database.close()
    copy state
  }
}

test "a rollout that was saved before there were pauses isn't paused"
    with Fs, Disk, FileInfo, FileControl = FakeDisk.new() {
  rollout = OlderRollout { procedure: "vent", started_at: at(0) }
  state = reopened(older => older.rollouts.insert("rollout", rollout))
  expect state.rollouts.get("rollout") == sample_rollout(paused: false)
}

test "a station that an earlier build saved as lost is still lost"
    with Fs, Disk, FileInfo, FileControl = FakeDisk.new() {
  var lost = timetable_of([(0, 100)])
  lost.lose_station("Svalbard", at(10))
  timetable = OlderTimetable {
    passes: lost.passes,
    still_lost_at: Map.of_pairs([("Svalbard", at(10))]),
  }

  state = reopened(older => older.satellites.insert("aurora", OlderSatellite { timetable }))
  expect state.timetable("aurora") == lost
}
