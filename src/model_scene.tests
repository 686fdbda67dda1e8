// Compares the whole server's replies with the model in model.tests.
//
// Requests take time, so each of the model's seconds is a minute here. The clock only jumps by
// whole minutes, and a scene's requests take less than one in all. So a time in a reply, rounded
// down to its minute, has to be exactly the model's.
import json
import random
import time
import server/scenarios { move_clock, power_loss, Reply, start, TestClient }
import ./model { Model, Move }
import ./model_draws { draw_move, draw_passes, draw_steps }
import ./model_translation { reading_of, written, written_passes }
import ./roster { Shift }
import ./scenes {
  add_procedure, add_satellite, jump_to, member, moment, put_passes, start_rollout, with_server,
}
import ./steps { Step }

with scenarios

fn stamp(minutes: Int) -> Moment { moment(minutes * 60) }

fn minutes(when: Moment) -> Int { (when - moment(0)).seconds() / 60 }

fn in_whole_minutes(sent: Str) -> Text {
  sent.split('"')
    .map(part => {
      if time.parse(part) is some(when) { time.format(when.round_down(1m)) } else { Text(part) }
    })
    .join("\"")
}

// The run is the second of its rollout. The first is on a satellite with another timetable.
data Served { engineer: TestClient, rollout: Text, run: Text }

fn serve(model: Model) -> Served {
  engineer = member("ann", "engineer")
  for name in ["aurora", "boreal"] { add_satellite(engineer, name, [("Troll", 0, 100_000)]) }
  expect put_passes(engineer, "boreal", written_passes(model.passes, stamp)).status() == 200
  steps = written(model.steps).map(step => Step {
    ..step,
    duration_seconds: step.duration_seconds * 60,
    wait_before_seconds: step.wait_before_seconds * 60,
  })

  procedure = add_procedure(engineer, steps)
  jump_to(stamp(0))
  started = start_rollout(engineer, procedure, ["aurora", "boreal"])
  Served { engineer, rollout: started.text_at("id"), run: started.text_at("runs.1.id") }
}

// Returns none for a move that isn't a request.
fn Served.send(self, move: Move, model: Model) -> Reply? {
  turn = json.object().put("step", "s{model.place}").put("attempt", model.attempt)
  (action, body) = match move {
    :begin => ("begin", turn)
    :confirm(answer) => ("confirm", turn.put("reading", reading_of(answer)))
    :verify_done(answer) => ("verify", turn.put("done", true).put("reading", reading_of(answer)))
    :verify_not_done => ("verify", turn.put("done", false))
    :cancel(made_safe) =>
      ("cancel", json.object().put("reason", "Drawn.").put("made_safe", made_safe))
    :lose_contact => return @engineer.post("/satellites/boreal/contact/lost", "")
    :lose_station(lost) => {
      report = json.object().put("station", "station {lost}").finish()
      return @engineer.post("/satellites/boreal/contact/lost", report)
    }
    :regain_contact => return @engineer.post("/satellites/boreal/contact/regained", "")
    :pause => return @engineer.post("/rollouts/{@rollout}/pause", "")
    :resume => return @engineer.post("/rollouts/{@rollout}/resume", "")
    :replace_passes(passes) => return put_passes(@engineer, "boreal", written_passes(passes, stamp))
    :replace_shifts(none) => return @engineer.delete("/roster")
    :replace_shifts(some(drawn)) => {
      shifts =
        drawn.map(it => Shift { start: stamp(it.start), end: stamp(it.end), seats: it.seats })
      return @engineer.put("/roster", json.object().put("shifts", shifts).finish())
    }
    :wait_until(minute) => {
      move_clock((minute - model.now) * 1m)
      return none
    }
  }

  @engineer.post("/runs/{@run}/{action}", body.finish())
}

// `path` is where the reply has the run.
fn expect_shows(reply: Reply, path: Str, model: Model) {
  expect minutes(json.decode<Moment>(reply.json_at("as_of"))) == model.now
  expect in_whole_minutes(reply.json_at("{path}advice")) == model.advice_json(stamp)
  expect reply.json_at("{path}safe") == "{model.can_be_left()}"
  model.check_forecast(reply.json_at("{path}forecast"), minutes)
}

// What the log should say of a move that's made, or none if it isn't logged.
fn entry_json(move: Move, model: Model) -> Text? {
  entry = json.object()
    .put("at", stamp(model.now))
    .put("by", "ann")
    .put("step", "s{model.place}")
    .put("attempt", model.attempt)
  (event, reading) = match move {
    :begin => ("begun", none)
    :confirm(answer) => ("confirmed", reading_of(answer))
    :verify_done(answer) => ("verified_done", reading_of(answer))
    :verify_not_done => ("verified_not_done", none)
    :cancel(made_safe) => {
      ending = if made_safe { "canceled_as_made_safe" } else { "canceled" }
      return entry.put("event", ending).put("reason", "Drawn.").finish()
    }
    else => return none
  }

  logged = entry.put("event", event)
  if reading is some(typed) { logged.put("reading", typed).finish() } else { logged.finish() }
}

test "the server's replies, refusals and log agree with the model, through power failures" (
  seed: u64,
) {
  set_time_limit(2m)
  with_server(() => {
    var rng = random.new(seed), log = List<Text>()
    var model = Model { steps: draw_steps(edit rng), passes: draw_passes(edit rng), other_runs: 1 }
    served = serve(model)
    for turn in 0..80 {
      move = draw_move(edit rng, model)
      reply = served.send(move, model)
      if model.refusal(move) is some(code) {
        expect reply?.text_at("error") == code
      } else {
        expect reply is none
          or reply?.status() == if move is :replace_shifts(none) { 204 } else { 200 }
        entry = entry_json(move, model)
        model.make(move)
        if (entry, reply) is (some(logged), some(moved)) {
          log.push(logged)
          expect_shows(moved, "", model)
        }
      }

      if turn % 20 == 10 {
        power_loss()
        start([])
      }

      shown = served.engineer.get("/runs/{served.run}")
      expect_shows(shown, "", model)
      rollout = served.engineer.get("/rollouts/{served.rollout}")
      expect_shows(rollout, "runs.1.", model)
      expect rollout.json_at("forecast.exact") == "{not (model.is_behind() or model.is_crowded())}"
      expect rollout.json_at("paused") == "{model.is_paused}"
      expect rollout.int_at("finished") == if model.place == model.steps.size { 1 } else { 0 }
      expect rollout.int_at("canceled") == if model.canceled_at is none { 0 } else { 1 }
      if model.is_over() { break }
      expect rollout.text_at("runs.1.step") == "s{model.place}"
      expect shown.text_at("step.name") == "s{model.place}"
        and shown.int_at("attempt") == model.attempt
    }

    saved = served.engineer.get("/runs/{served.run}/log?limit=200").json_at("items")
    expect in_whole_minutes(saved) == "[{log.join(",")}]"
  })
}
