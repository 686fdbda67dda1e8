// Draws procedures, timetables, rosters and moves for the model in model.tests.
import random
import ./model {
  Answer, answers, horizon, Model, ModelGauge, ModelPass, ModelShift, ModelStep, Move, stations,
}
import ./model_translation { written }
import ./procedure { Procedure }
import ./steps { BadStep }

fn draw_branch(edit rng: random.Rng, place: Int, count: Int) -> Int? {
  if rng.below(2) == 0 { none } else { place + 1 + rng.below(count - place) }
}

fn draw_step(edit rng: random.Rng, place: Int, count: Int) -> ModelStep {
  branches = List.filled_by(4, _ => draw_branch(edit rng, place, count))
  var step = ModelStep {
    place,
    duration: 1 + rng.below(6),
    wait: if rng.below(3) == 0 { rng.below(15) } else { 0 },
    is_safe: rng.below(3) == 0,
    next: branches[3],
    asks: match rng.below(4) {
      0 => :nothing
      1 => :yes_no(branches[0], branches[1])
      2 => :choice(copy branches[..1 + rng.below(3)])
      else => :number(ModelGauge {
        high: 3 + rng.below(2),
        has_bounds: rng.below(2) == 0,
        if_below: branches[0],
        if_above: branches[1],
      })
    },
  }

  step.exits = Set.of(answers.filter_map(answer => step.after(answer))).keys()
  step
}

// A draft that leaves a step unreachable has to be refused, and is then drawn again.
pub fn draw_steps(edit rng: random.Rng) -> List<ModelStep> {
  count = 1 + rng.below(6)
  loop {
    draft = List.filled_by(count, place => draw_step(edit rng, place, count))
    stray = draft.find_where(
      step => step.place > 0 and not draft.any(it => it.exits.has(step.place))
    ) else return draft
    expect Procedure.new("Drawn", written(draft)) fails BadStep(bad)
      and bad == BadStep { at: stray, flaw: :unreachable }
  }
}

// It's usually one that the step takes.
fn draw_answer(edit rng: random.Rng, step: ModelStep) -> Answer {
  is_slip = rng.below(5) == 0
  choices = answers.filter(answer => is_slip or step.after(answer) is not none)
  choices[rng.below(choices.size)]
}

// In no order, and often overlapping.
pub fn draw_passes(edit rng: random.Rng) -> List<ModelPass> {
  List.filled_by(rng.below(16), _ => {
    start = rng.below(horizon - 50)
    ModelPass { station: rng.below(stations), start, end: start + 1 + rng.below(45) }
  })
}

// The same passes, predicted again. Each starts and ends a little sooner or later, and may be cut
// to start now.
fn draw_revision(edit rng: random.Rng, model: Model) -> List<ModelPass> {
  revised = model.passes.map(pass => ModelPass {
    ..pass,
    start: if rng.below(2) == 0 {
      max(pass.start, model.now)
    } else {
      max(pass.start + rng.below(5) - 2, 0)
    },
    end: pass.end + rng.below(5) - 2,
  })

  revised.filter(pass => pass.start < pass.end <= horizon)
}

// They often touch, and are listed from last to first. Sometimes there's no roster.
pub fn draw_shifts(edit rng: random.Rng) -> List<ModelShift>? {
  if rng.below(4) == 0 { return none }
  var shifts = List<ModelShift>(), end = 0
  for _ in 0..rng.below(12) {
    start = end + rng.below(2) * rng.below(30)
    end = start + 1 + rng.below(60)
    shifts.push(ModelShift { start, end, seats: 1 + rng.below(2) * rng.below(4) })
  }

  shifts.reversed()
}

// The odds of each kind of move. Cancels are rare, so that most runs get far.
table MoveKind    | weight: Size {
  begin           | 10
  confirm         | 8
  verify_done     | 3
  verify_not_done | 3
  wait            | 18
  lose_contact    | 2
  regain_contact  | 2
  new_passes      | 2
  revised_passes  | 4
  new_shifts      | 3
  cancel          | 1
  pause           | 2
  lose_station    | 3
  resume          | 1
}

// Pauses are short, for the same reason.
const resume_weight_while_paused = 8

fn draw_kind(edit rng: random.Rng, is_paused: Bool) -> MoveKind {
  lots = MoveKind.all.flat_map(kind => {
    weight = if is_paused and kind is :resume { resume_weight_while_paused } else { kind.weight }
    List.filled(weight, kind)
  })

  lots[rng.below(lots.size)]
}

pub fn draw_move(edit rng: random.Rng, model: Model) -> Move {
  answer = draw_answer(edit rng, model.steps[model.place])
  match draw_kind(edit rng, model.is_paused) {
    :begin => :begin
    :confirm => :confirm(answer)
    :verify_done => :verify_done(answer)
    :verify_not_done => :verify_not_done
    :wait => :wait_until(model.advice().1 else (model.now + rng.below(9)))
    :lose_contact => :lose_contact
    :regain_contact => :regain_contact
    :new_passes => :replace_passes(draw_passes(edit rng))
    :revised_passes => :replace_passes(draw_revision(edit rng, model))
    :new_shifts => :replace_shifts(draw_shifts(edit rng))
    :cancel => :cancel(rng.below(4) == 0)
    :pause => :pause
    :lose_station => :lose_station(rng.below(stations))
    :resume => :resume
  }
}
