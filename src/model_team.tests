// Compares several runs that share seats, and their plan, with the model in model.tests. The
// model's plan asks every run at every second.
import json
import random
import ./forecast { Forecast }
import ./guidance { Guidance }
import ./model { Answer, answers, horizon, Model, Move }
import ./model_draws { draw_move, draw_passes, draw_shifts, draw_steps }
import ./model_translation { make_in_code, written, written_roster }
import ./plan { Finish, Plan, Stretch }
import ./procedure { Procedure }
import ./progress { Progress }
import ./samples { at }
import ./state { Rollout, Run, Satellite, State }
import ./timetable { Timetable }

// Each run's satellite. They're in another order than the runs' ids.
const names: List<Text> = ["b", "a9", "Z", "a10", "c"]

fn rollout_of(who: Size) -> Text { "rollout {who % 2}" }

// When the run should free its seat, if it holds one.
fn seat_of(run: Model) -> Int? {
  contact_ends = try run.carriers.map(pass => pass.end).max()
  if run.can_be_left() { return none }
  step = run.steps[run.place]
  step_ends = if run.is_open {
    max(run.now, run.began_at + step.duration)
  } else {
    max(run.now, run.passed_at + step.wait) + step.duration
  }

  run.branches(run.place).map(length => min(step_ends + length - step.duration, contact_ends)).max()
}

fn longest_from(run: Model, place: Int) -> Int {
  run.branches(place).max() else panic("a step has a branch")
}

fn slowest_answer(run: Model) -> Answer {
  step = run.steps[run.place]
  slowest = step.exits.min_by(
    to => (if run.is_safe(to) { 0 } else { -run.steps[to].wait - longest_from(run, to) }, to)
  )
  answers.first_where(answer => step.after(answer) == slowest) else panic("an exit has an answer")
}

// The same runs in the model and in the code.
data Fleet { runs: List<Model> = [], state: State = State {} }

fn draw_fleet(edit rng: random.Rng) -> Fleet {
  var fleet = Fleet {}
  common = draw_passes(edit rng)  // so that runs often want a seat at once
  for who, name in names[..1 + rng.below(names.size)] {
    steps = draw_steps(edit rng)
    fleet.runs.push(Model { steps })
    fleet.state.procedures.insert(name, Procedure.new("Drawn", written(steps)))
    fleet.state.satellites.insert(name, Satellite { timetable: Timetable.new() })
    run = Run {
      rollout: rollout_of(who),
      procedure: name,
      satellite: name,
      progress: Progress.new(at(0)),
    }

    fleet.state.rollouts.put(run.rollout, Rollout { procedure: name, started_at: at(0) })
    fleet.state.runs.insert("run {who}", run)
    fleet.make(who, :replace_passes(common + draw_passes(edit rng)))
  }

  fleet.make(0, :replace_shifts(draw_shifts(edit rng)))
  fleet
}

// Fails, and changes nothing, if the code refuses the move.
fn Fleet.make(edit self, who: Size, move: Move) {
  now = at(@runs[who].now)
  run = @state.runs.get("run {who}") else panic("it was added")
  var progress = run.progress
  timetable = @state.read_situation(run, @state.staffing(now), now, situation => {
    make_in_code(move, edit progress, situation)
  })

  @state.satellites.put(run.satellite, Satellite { timetable })
  @state.runs.put("run {who}", Run { ..run, progress })

  for i in 0..@runs.size {
    is_reached = match move {
      :wait_until(_) | :replace_shifts(_) => true
      :pause | :resume => rollout_of(i) == rollout_of(who)
      else => i == who
    }

    if is_reached { @runs[i].make(move) }
  }

  _ = @state.rollouts.update(run.rollout, rollout => { rollout.paused = @runs[who].is_paused })
  @state.set_roster(written_roster(@runs[who]))
  (seats, active) = (@runs.map(it => seat_of(it)), @runs.count(it => not it.is_over()))
  for i in 0..@runs.size {
    @runs[i].other_seats = (seats[..i] + seats[i + 1..]).filter_map(seat => seat)
    @runs[i].other_runs = active - Int(not @runs[i].is_over())
  }
}

// Does just what README.md says that a plan supposes, and returns each taking of a seat. The code
// has to accept every move.
fn Fleet.play_out(edit self) -> List<Stretch> {
  var stretches = List<Stretch>()
  everyone = List.filled_by(@runs.size, who => who)
  for now in @runs[0].now..horizon {
    @make(0, :wait_until(now))
    for who in everyone {
      run = @runs[who]
      if not run.is_open or now < run.time_is_up() or run.usable_passes().is_empty() { continue }
      if run.carriers.is_empty() {
        @make(who, :verify_not_done)
      } else {
        @make(who, :confirm(slowest_answer(run)))
      }
    }

    for who in everyone.sorted_by(
      i => (@runs[i].can_be_left(), @runs[i].contact_ends(now), names[i][..])
    ) {
      run = @runs[who]
      if run.is_over() or not run.may_begin(now) or run.refusal(:begin) is not none { continue }
      if seat_of(run) is none { stretches.push(stretch_of(who, run)) }
      @make(who, :begin)
    }
  }

  stretches
}

fn stretch_of(who: Size, run: Model) -> Stretch {
  passes = run.usable_passes().sorted_by(pass => (-pass.end, pass.station))
  Stretch {
    run: "run {who}",
    satellite: names[who],
    step: "s{run.place}",
    station: "station {passes[0].station}",
    start: at(run.now),
    safe_point_by: at(run.now + longest_from(run, run.place)),
  }
}

// The code's advice and forecast for a run.
fn Fleet.shown(self, who: Size) -> (Guidance, Forecast?) {
  run = @state.runs.get("run {who}") else panic("it was added")
  now = at(@runs[who].now)
  @state.read_situation(run, @state.staffing(now), now, situation => {
    advice = guidance.of(run.progress, situation)
    (advice, forecast.of(run.progress, situation, @state.active_runs()))
  })
}

fn Fleet.check_run(self, who: Size) {
  (advice, bounds) = @shown(who)
  expect json.encode(advice) == @runs[who].advice_json(at)
  @runs[who].check_forecast(json.encode(bounds), time => time.seconds())
}

fn Fleet.check_plan(self) {
  var played = copy self
  stretches = played.play_out()

  // The horizon stands for never.
  var finishes = Map<Text, Int>()
  for who, run in played.runs {
    if @runs[who].is_over() { continue }
    finish = if run.is_over() { run.passed_at } else { horizon }
    finishes[rollout_of(who)] = max(finishes.get(rollout_of(who)) else finish, finish)

    // However the others delay a run, it finishes within its forecast.
    bounds = @shown(who).1 else panic("it isn't canceled")
    if run.is_over() {
      expect bounds.earliest is some(earliest) and earliest <= at(finish)
    }

    if bounds.latest is some(latest) { expect run.is_over() and at(finish) <= latest }
  }

  rollouts = finishes
    .map((id, last) => Finish { id, finish: if last < horizon { at(last) } else { none } })
    .sorted_by(it => it.id[..])
  as_of = at(@runs[0].now)
  expect plan.of(@state, as_of, limit: 1_000)
    == Plan { as_of, stretches, total: stretches.size, rollouts }
}

test "shared seats agree with the model, and a team that follows the plan finishes when it says" (
  seed: u64,
) {
  var rng = random.new(seed)
  for _ in 0..5 { compare_one_fleet(edit rng) }
}

fn compare_one_fleet(edit rng: random.Rng) {
  var fleet = draw_fleet(edit rng)
  for turn in 0..150 {
    if turn % 30 == 10 { fleet.check_plan() }
    who = rng.below(fleet.runs.size)
    fleet.check_run(who)
    run = fleet.runs[who]
    if run.is_over() { continue }

    // Most offers are taken, so that seats are often held.
    is_eager = run.refusal(:begin) is none and rng.below(2) == 0
    move: Move = if is_eager { :begin } else { draw_move(edit rng, run) }
    if run.refusal(move) is none {
      fleet.make(who, move)
    } else {
      expect fleet.make(who, move) fails _
    }
  }
}
