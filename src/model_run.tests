// Takes one run through drawn moves, and compares it with the model in model.tests or with itself.
import json
import random
import ./forecast { Forecast }
import ./guidance { Guidance }
import ./model { Model, ModelPass, Move }
import ./model_draws { draw_move, draw_passes, draw_steps }
import ./model_translation { make_in_code, written, written_passes, written_roster }
import ./procedure { Procedure }
import ./progress { Progress }
import ./samples { at }
import ./situation { Situation }
import ./staffing { Staffing }
import ./timetable { Timetable }

// A run in the code. The model supplies its roster, its pause and the time.
data CodeRun { procedure: Procedure, timetable: Timetable, progress: Progress }

// The same new run, in the model and in the code.
fn draw_run(edit rng: random.Rng) -> (Model, CodeRun) {
  model = Model { steps: draw_steps(edit rng), passes: draw_passes(edit rng) }
  procedure = Procedure.new("Drawn", written(model.steps))
  var timetable = Timetable.new()
  timetable.replace_passes(written_passes(model.passes, at), at(0))
  (model, CodeRun { procedure, timetable, progress: Progress.new(at(0)) })
}

fn CodeRun.situation(self, staffing: Staffing, model: Model) -> Situation {
  (is_paused, now) = (model.is_paused, at(model.now))
  Situation { procedure: @procedure, timetable: @timetable, staffing, is_paused, now }
}

fn CodeRun.make(edit self, move: Move, model: Model) {
  var progress = @progress
  @timetable = make_in_code(move, edit progress, @situation(Staffing(written_roster(model)), model))
  @progress = progress
}

fn CodeRun.advice(self, model: Model) -> Guidance {
  guidance.of(@progress, @situation(Staffing(written_roster(model)), model))
}

fn CodeRun.forecast(self, model: Model) -> Forecast? {
  forecast.of(@progress, @situation(Staffing(written_roster(model)), model), active_runs: 1)
}

test "advice and forecasts agree with the model, whatever operators and timetables do" (seed: u64) {
  var rng = random.new(seed)
  for _ in 0..10 { compare_one_run(edit rng) }
}

fn compare_one_run(edit rng: random.Rng) {
  var (model, run) = draw_run(edit rng)
  for _ in 0..60 {
    expect json.encode(run.advice(model)) == model.advice_json(at)
    expect run.progress.is_safe(run.procedure) == model.can_be_left()
    expect run.progress.place == model.place and run.progress.attempt() == model.attempt
    shown = run.forecast(model)
    model.check_forecast(json.encode(shown), time => time.seconds())
    if model.is_over() { break }
    if model.is_unsafe_to_the_end() {
      expect run.forecast(Model { ..model, is_paused: not model.is_paused }) == shown
    }

    move = draw_move(edit rng, model)
    if model.refusal(move) is none {
      run.make(move, model)
      model.make(move)
    } else {
      expect run.make(move, model) fails _
    }
  }
}

// This compares the code with itself, so it can't share a mistake in what a forecast supposes.
test "a forecast's times stay as they are while a step runs, even if it's cut off" (seed: u64) {
  var rng = random.new(seed)
  for _ in 0..10 { compare_while_steps_run(edit rng) }
}

fn compare_while_steps_run(edit rng: random.Rng) {
  var (model, run) = draw_run(edit rng)
  for _ in 0..60 {
    if model.is_over() { break }
    move = draw_move(edit rng, model)
    if model.refusal(move) is not none { continue }
    run.make(move, model)
    model.make(move)
    if not model.is_open { continue }

    var times = List<(Moment?, Moment?)>()
    for now in model.now..=model.time_is_up() {
      shown = run.forecast(Model { ..model, now })
      times.push_unique((shown?.earliest, shown?.latest))
    }

    expect times.size <= 1
  }
}

// This doesn't go by the model's rule for contact, so it can't share a mistake in that. The model
// only draws the moves.
test "a run goes the same way if its passes are cut to start now after every move" (seed: u64) {
  var rng = random.new(seed)
  for _ in 0..10 { compare_with_refreshed_twin(edit rng) }
}

fn compare_with_refreshed_twin(edit rng: random.Rng) {
  var (model, run) = draw_run(edit rng)
  var twin = copy run
  for _ in 0..60 {
    if model.is_over() { break }
    move = draw_move(edit rng, model)
    if move is :lose_contact | :lose_station(_) | :replace_passes(_) { continue }
    if model.refusal(move) is not none { continue }
    run.make(move, model)
    twin.make(move, model)
    model.make(move)

    left = model.passes.filter(pass => model.now < pass.end)
    cut = left.map(pass => ModelPass { ..pass, start: max(pass.start, model.now) })
    twin.make(:replace_passes(cut), model)

    // Any new timetable joins passes that overlap at one station, even if it's the same as before.
    overhead = model.usable_passes().map(pass => pass.station)
    if Set.of(overhead).size < overhead.size {
      run.make(:replace_passes(model.passes), model)
      model.make(:replace_passes(model.passes))
    }

    expect twin.advice(model) == run.advice(model)
    expect twin.forecast(model) == run.forecast(model)
  }
}
