// Compares the guide with a slow model that's written from SPEC.md and NOTES.md. The model counts
// in whole seconds, tries every branch and every second, and calls nothing of the code's.
import json
import random
import ./forecast
import ./guidance
import ./names { Name }
import ./procedure { Procedure }
import ./progress { Finding, Progress }
import ./readings { Choice, Gauge, Limit, Number, Option, Question, Reading, YesNo }
import ./samples { at, passes_of }
import ./steps { BadStep, Step }
import ./timetable { Timetable }

const horizon = 300  // Every pass has ended by then.

// What a step asks for. Each branch is a place, or none for the step's own `next`.
type Asks = nothing | yes_no(Int?, Int?) | number(ModelGauge) | choice(List<Int?>)

// A number is below 3, or above `high`. If there are bounds, it has to be from 1 to 6.
data ModelGauge { high: Int, has_bounds: Bool, if_below: Int?, if_above: Int? }

type Answer = nothing | yes_no(Bool) | number(Int) | choice(Int)

// No step takes all of these.
const answers: List<Answer> = [Answer.nothing, :yes_no(true), :yes_no(false)]
  + List.filled_by(8, n => Answer.number(n))
  + List.filled_by(4, n => Answer.choice(n))

data ModelStep {
  place: Int,
  duration: Int,
  wait: Int,
  is_safe: Bool,
  next: Int?,
  asks: Asks,
  exits: List<Int> = [],  // every place that some answer leads to
}

// Where an answer leads, or none if it's refused.
fn ModelStep.after(self, answer: Answer) -> Int? {
  branch: Int? = match (@asks, answer) {
    (:nothing, :nothing) => none
    (:yes_no(if_yes, _), :yes_no(true)) => if_yes
    (:yes_no(_, if_no), :yes_no(false)) => if_no
    (:number(gauge), :number(n)) if 1 <= n <= 6 or not gauge.has_bounds => if n < 3 {
      gauge.if_below
    } else if n > gauge.high {
      gauge.if_above
    } else {
      none
    }
    (:choice(options), :choice(n)) if n < options.size => options[n]
    else => return none
  }

  branch else @next else (@place + 1)
}

data Model {
  steps: List<ModelStep>,
  passes: List<(Int, Int)> = [],
  lost_at: Int? = none,
  now: Int = 0,
  place: Int = 0,
  passed_at: Int = 0,
  is_open: Bool = false,  // a step has begun, and hasn't been confirmed or verified
  began_at: Int = 0,
  is_linked: Bool = false,  // contact hasn't broken since then
}

fn Model.is_safe(self, place: Int) -> Bool {
  place == 0 or place == @steps.size or @steps[place].is_safe
}

// The time that each branch from a step takes to reach a safe point.
fn Model.branches(self, place: Int) -> List<Int> {
  step = @steps[place]
  var times = List<Int>()
  for to in step.exits {
    if @is_safe(to) {
      times.push(step.duration)
    } else {
      times.append(@branches(to).map(rest => step.duration + @steps[to].wait + rest))
    }
  }

  times
}

// Whether one pass lasts from `first` through `last`.
fn Model.covers(self, first: Int, last: Int) -> Bool {
  @passes.any(((start, end)) => start <= first and last < end and start > (@lost_at else -1))
}

fn Model.may_begin(self, time: Int) -> Bool {
  if time < @passed_at + @steps[@place].wait { return false }
  if not @is_safe(@place) and @is_linked and @covers(@began_at, time) { return true }
  @branches(@place).all(length => @covers(time, time + length))
}

// The action, and for a hold, when it ends.
fn Model.advice(self) -> (Text, Int?) {
  if @place == @steps.size { return ("finished", none) }
  if @is_open and @is_linked { return ("confirm", none) }
  for time in @now..horizon {
    is_possible = if @is_open { @covers(time, time) } else { @may_begin(time) }
    if not is_possible { continue }
    if time > @now { return ("hold", time) }
    return (if @is_open { "verify" } else { "begin" }, none)
  }

  ("hold", none)
}

// The first second that no pass reaches without a break from `since`.
fn Model.contact_ends(self, since: Int) -> Int {
  var time = since
  while @covers(since, time) { time += 1 }
  time
}

// All that the operator is sent as `advice`, in JSON. `stamp` gives each second's moment.
fn Model.advice_json(self, stamp: fn(Int) -> Moment) -> Text {
  (action, until) = @advice()
  sent = json.object().put("action", action)
  whole_advice = match action {
    "finished" => sent.put("at", stamp(@passed_at))
    "confirm" => sent.put("contact_ends", stamp(@contact_ends(@began_at)))
    "verify" => sent.put("contact_ends", stamp(@contact_ends(@now)))
    "hold" => sent.put("reason", @hold_reason()).put("until", until.map(time => stamp(time)))
    else => {
      lengths = @branches(@place)
      sent
        .put("contact_ends", stamp(@contact_ends(@now)))
        .put("safe_point_by", stamp(@now + (lengths.max() else panic("a step has a branch"))))
        .put("at_risk", lengths.any(length => not @covers(@now, @now + length)))
    }
  }

  whole_advice.finish()
}

fn Model.hold_reason(self) -> Text {
  if @is_open { return "unconfirmed" }
  if @now < @passed_at + @steps[@place].wait { return "required_wait" }
  if @covers(@now, @now) { "too_little_time" } else { "no_contact" }
}

fn Model.check_link(edit self) { @is_linked = @is_linked and @covers(@began_at, @now) }

fn Model.move_to(edit self, time: Int) {
  @now = time
  @check_link()
}

fn Model.begin(edit self) {
  self = Model { ..self, is_open: true, began_at: @now, is_linked: true }
}

fn Model.pass(edit self, place: Int) {
  self = Model { ..self, place, passed_at: @now, is_open: false }
}

const unfinished = 1_000_000

// When the run finishes for a prompt operator, for every set of readings and findings. Also counts
// the ways in which a step or a stretch is cut off.
fn Model.finishes(self, edit times: List<Int>, edit cut_off: Int) {
  var next = copy self
  match @advice() {
    ("finished", _) => return times.push(@passed_at)
    ("hold", none) => return times.push(unfinished)
    ("hold", some(until)) => next.move_to(until)
    ("begin", _) => next.begin()
    ("confirm", _) => next.move_to(max(@now, @began_at + @steps[@place].duration))
    else => next.is_open = false
  }

  if @is_linked and not next.is_linked and (@is_open or not @is_safe(@place)) { cut_off += 1 }
  (action, _) = @advice()
  is_passed = action == "verify" or (action == "confirm" and next.is_linked)
  if not is_passed or action == "verify" { next.finishes(edit times, edit cut_off) }
  if not is_passed { return }
  for to in @steps[@place].exits {
    var passed = copy next
    passed.pass(to)
    passed.finishes(edit times, edit cut_off)
  }
}

fn draw_branch(edit rng: random.Rng, place: Int, count: Int) -> Int? {
  if rng.below(2) == 0 { none } else { place + 1 + rng.below(count - place) }
}

fn draw_step(edit rng: random.Rng, place: Int, count: Int) -> ModelStep {
  branches = List.filled_by(4, _ => draw_branch(edit rng, place, count))
  var step = ModelStep {
    place,
    duration: 1 + rng.below(6),
    wait: if rng.below(3) == 0 { rng.below(15) } else { 0 },
    is_safe: rng.below(3) == 0,
    next: branches[3],
    asks: match rng.below(4) {
      0 => :nothing
      1 => :yes_no(branches[0], branches[1])
      2 => :choice(copy branches[..1 + rng.below(3)])
      else => :number(ModelGauge {
        high: 3 + rng.below(2),
        has_bounds: rng.below(2) == 0,
        if_below: branches[0],
        if_above: branches[1],
      })
    },
  }

  step.exits = Set.of(answers.filter_map(answer => step.after(answer))).keys()
  step
}

// A draft that leaves a step unreachable has to be refused, and is then drawn again.
fn draw_steps(edit rng: random.Rng) -> List<ModelStep> {
  count = 1 + rng.below(6)
  loop {
    draft = List.filled_by(count, place => draw_step(edit rng, place, count))
    stray = draft.find_where(
      step => step.place > 0 and not draft.any(it => it.exits.has(step.place))
    ) else return draft
    expect Procedure.new("Drawn", written(draft)) fails BadStep(bad)
      and bad == BadStep { at: stray, flaw: :unreachable }
  }
}

// It's usually one that the step takes.
fn draw_answer(edit rng: random.Rng, step: ModelStep) -> Answer {
  is_slip = rng.below(5) == 0
  choices = answers.filter(answer => is_slip or step.after(answer) is not none)
  choices[rng.below(choices.size)]
}

// In no order, and often overlapping.
fn draw_passes(edit rng: random.Rng) -> List<(Int, Int)> {
  List.filled_by(rng.below(16), _ => {
    start = rng.below(horizon - 50)
    (start, start + 1 + rng.below(45))
  })
}

// The steps as an engineer would write them.
fn written(steps: [ModelStep]) -> List<Step> {
  steps.map(step => Step {
    ..samples.step("s{step.place}", step.duration),
    wait_before_seconds: step.wait,
    safe_before: step.is_safe,
    reading: step.asks.question(steps.size),
    next: name_of(step.next, steps.size),
  })
}

fn name_of(branch: Int?, end: Int) -> Name? {
  place = try branch
  if place == end { "end" } else { "s{place}" }
}

fn whole(n: Int) -> Number { Number.units(n * 1_000_000) }

fn Asks.question(self, end: Int) -> Question? {
  match self {
    :nothing => none
    :yes_no(if_yes, if_no) =>
      :yes_no(YesNo { if_yes: name_of(if_yes, end), if_no: name_of(if_no, end) })
    :number(gauge) => :number(Gauge {
      min: if gauge.has_bounds { whole(1) } else { none },
      max: if gauge.has_bounds { whole(6) } else { none },
      if_below: name_of(gauge.if_below, end).map(next => Limit { limit: whole(3), next }),
      if_above: name_of(gauge.if_above, end).map(next => Limit { limit: whole(gauge.high), next }),
    })
    :choice(branches) => :choice(Choice {
      options: List.filled_by(branches.size, n => {
        Option { value: "option {n}", next: name_of(branches[n], end) }
      }),
    })
  }
}

fn Answer.reading(self) -> Reading? {
  match self {
    :nothing => none
    :yes_no(is_yes) => :yes_no(is_yes)
    :number(n) => :number(whole(n))
    :choice(n) => :choice("option {n}")
  }
}

fn check_forecast(model: Model, progress: Progress, procedure: Procedure, timetable: Timetable) {
  found = forecast.of(progress, procedure, timetable, at(model.now)) else panic("it's not canceled")
  earliest = found.earliest?.seconds() else unfinished
  latest = found.latest?.seconds() else unfinished
  var times = List<Int>(), cut_off = 0
  model.finishes(edit times, edit cut_off)
  expect times.all(time => earliest <= time <= latest)

  // It's exact, unless the stretch has fallen behind the pass that it's in.
  if not model.is_behind() {
    expect cut_off == 0
    expect times.min() == earliest and times.max() == latest
  }
}

fn Model.is_behind(self) -> Bool {
  if @place == @steps.size or not @is_linked or (@is_safe(@place) and not @is_open) { return false }
  step = @steps[@place]
  begin = if @is_open {
    max(@began_at, @now - step.duration)
  } else {
    max(@now, @passed_at + step.wait)
  }

  @branches(@place).any(length => not @covers(@began_at, begin + length))
}

test "advice and forecasts agree with the model, whatever operators and timetables do" (seed: u64) {
  var rng = random.new(seed)
  for _ in 0..10 { compare_one_run(edit rng) }
}

fn compare_one_run(edit rng: random.Rng) {
  var model = Model { steps: draw_steps(edit rng), passes: draw_passes(edit rng) }
  procedure = Procedure.new("Drawn", written(model.steps))
  var timetable = Timetable.new(), progress = Progress.new(at(0))
  timetable.replace_passes(passes_of(model.passes))

  for _ in 0..60 {
    (action, until) = model.advice()
    now = at(model.now)
    expect json.encode(guidance.of(progress, procedure, timetable, now)) == model.advice_json(at)
    expect progress.is_safe(procedure) == (model.is_safe(model.place) and not model.is_open)
    expect progress.place == model.place
    check_forecast(model, progress, procedure, timetable)
    if action == "finished" { break }

    answer = draw_answer(edit rng, model.steps[model.place])
    (reading, leads_to) = (answer.reading(), model.steps[model.place].after(answer))
    match rng.below(24) {
      0..=4 => if action == "begin" {
        progress.begin(procedure, timetable, now)
        model.begin()
      } else {
        expect progress.begin(procedure, timetable, now) fails _
      }
      5..=8 => if action == "confirm" and leads_to is some(to) {
        progress.confirm(procedure, timetable, now, reading)
        model.pass(to)
      } else {
        expect progress.confirm(procedure, timetable, now, reading) fails _
      }
      9..=11 => {
        finding: Finding = if rng.below(2) == 0 { :done(reading) } else { :not_done }
        if action == "verify" and finding is :not_done {
          progress.verify(procedure, timetable, now, finding)
          model.is_open = false
        } else if action == "verify" and leads_to is some(to) {
          progress.verify(procedure, timetable, now, finding)
          model.pass(to)
        } else {
          expect progress.verify(procedure, timetable, now, finding) fails _
        }
      }
      12..=20 => model.move_to(until else (model.now + rng.below(9)))
      else => {
        change_timetable(edit rng, edit model, edit timetable)
        progress.follow_timetable(timetable, now)
        model.check_link()
      }
    }
  }
}

fn change_timetable(edit rng: random.Rng, edit model: Model, edit timetable: Timetable) {
  match rng.below(3) {
    0 => {
      model.lost_at = model.now
      timetable.lose_contact(at(model.now))
    }
    1 => {
      model.lost_at = none
      timetable.regain_contact()
    }
    else => {
      model.passes = draw_passes(edit rng)
      timetable.replace_passes(passes_of(model.passes))
    }
  }
}
