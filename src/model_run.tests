// Takes one run through drawn moves, and compares it with the model in model.tests or with itself.
import json
import random
import ./forecast
import ./guidance
import ./model { Model, ModelPass }
import ./model_draws { draw_move, draw_passes, draw_steps }
import ./model_translation { make_in_code, written, written_passes, written_roster }
import ./procedure { Procedure }
import ./progress { Progress }
import ./samples { at }
import ./staffing { Staffing }
import ./timetable { Timetable }

test "advice and forecasts agree with the model, whatever operators and timetables do" (seed: u64) {
  var rng = random.new(seed)
  for _ in 0..10 { compare_one_run(edit rng) }
}

fn compare_one_run(edit rng: random.Rng) {
  var model = Model { steps: draw_steps(edit rng), passes: draw_passes(edit rng) }
  procedure = Procedure.new("Drawn", written(model.steps))
  var timetable = Timetable.new(), progress = Progress.new(at(0))
  timetable.replace_passes(written_passes(model.passes, at), at(0))

  for _ in 0..60 {
    (now, staffing) = (at(model.now), Staffing(written_roster(model)))
    expect json.encode(guidance.of(progress, procedure, timetable, staffing, model.is_paused, now))
      == model.advice_json(at)
    expect progress.is_safe(procedure) == model.can_be_left()
    expect progress.place == model.place and progress.attempt() == model.attempt
    sent = json.encode(
      forecast.of(progress, procedure, timetable, staffing.roster, 1, model.is_paused, now)
    )
    model.check_forecast(sent, time => time.seconds())
    if model.is_over() { break }
    if model.is_unsafe_to_the_end() {
      other =
        forecast.of(progress, procedure, timetable, staffing.roster, 1, not model.is_paused, now)
      expect json.encode(other) == sent
    }

    move = draw_move(edit rng, model)
    if model.refusal(move) is none {
      make_in_code(move, edit progress, procedure, edit timetable, staffing, model.is_paused, now)
      model.make(move)
    } else {
      expect make_in_code(
        move,
        edit progress,
        procedure,
        edit timetable,
        staffing,
        model.is_paused,
        now,
      ) fails _
    }
  }
}

// This compares the code with itself, so it can't share a mistake in what a forecast supposes.
test "a forecast's times stay as they are while a step runs, even if it's cut off" (seed: u64) {
  var rng = random.new(seed)
  for _ in 0..10 { compare_while_steps_run(edit rng) }
}

fn compare_while_steps_run(edit rng: random.Rng) {
  var model = Model { steps: draw_steps(edit rng), passes: draw_passes(edit rng) }
  procedure = Procedure.new("Drawn", written(model.steps))
  var timetable = Timetable.new(), progress = Progress.new(at(0))
  timetable.replace_passes(written_passes(model.passes, at), at(0))

  for _ in 0..60 {
    if model.is_over() { break }
    move = draw_move(edit rng, model)
    if model.refusal(move) is not none { continue }
    (now, staffing) = (at(model.now), Staffing(written_roster(model)))
    make_in_code(move, edit progress, procedure, edit timetable, staffing, model.is_paused, now)
    model.make(move)
    if not model.is_open { continue }

    var times = List<(Moment?, Moment?)>()
    for time in model.now..=model.time_is_up() {
      shown = forecast.of(
        progress,
        procedure,
        timetable,
        written_roster(model),
        1,
        model.is_paused,
        at(time),
      )
      times.push_unique((shown?.earliest, shown?.latest))
    }

    expect times.size <= 1
  }
}

// This doesn't go by the model's rule for contact, so it can't share a mistake in that. The model
// only draws the moves.
test "a run goes the same way if its passes are cut to start now after every move" (seed: u64) {
  var rng = random.new(seed)
  for _ in 0..10 { compare_with_refreshed_twin(edit rng) }
}

fn compare_with_refreshed_twin(edit rng: random.Rng) {
  var model = Model { steps: draw_steps(edit rng), passes: draw_passes(edit rng) }
  procedure = Procedure.new("Drawn", written(model.steps))
  var timetable = Timetable.new(), progress = Progress.new(at(0))
  timetable.replace_passes(written_passes(model.passes, at), at(0))
  var refreshed = copy timetable, twin = copy progress

  for _ in 0..60 {
    if model.is_over() { break }
    move = draw_move(edit rng, model)
    if move is :lose_contact | :lose_station(_) | :replace_passes(_) { continue }
    if model.refusal(move) is not none { continue }
    make_in_code(
      move,
      edit progress,
      procedure,
      edit timetable,
      Staffing(written_roster(model)),
      model.is_paused,
      at(model.now),
    )
    make_in_code(
      move,
      edit twin,
      procedure,
      edit refreshed,
      Staffing(written_roster(model)),
      model.is_paused,
      at(model.now),
    )
    model.make(move)

    (now, staffing) = (at(model.now), Staffing(written_roster(model)))
    left = model.passes.filter(pass => model.now < pass.end)
    cut = left.map(pass => ModelPass { ..pass, start: max(pass.start, model.now) })
    make_in_code(
      :replace_passes(cut),
      edit twin,
      procedure,
      edit refreshed,
      staffing,
      model.is_paused,
      now,
    )

    // Any new timetable joins passes that overlap at one station, even if it's the same as before.
    overhead = model.usable_passes().map(pass => pass.station)
    if Set.of(overhead).size < overhead.size {
      make_in_code(
        :replace_passes(model.passes),
        edit progress,
        procedure,
        edit timetable,
        staffing,
        model.is_paused,
        now,
      )
      model.make(:replace_passes(model.passes))
    }

    expect guidance.of(twin, procedure, refreshed, staffing, model.is_paused, now)
      == guidance.of(progress, procedure, timetable, staffing, model.is_paused, now)
    expect forecast.of(twin, procedure, refreshed, staffing.roster, 1, model.is_paused, now)
      == forecast.of(progress, procedure, timetable, staffing.roster, 1, model.is_paused, now)
  }
}
