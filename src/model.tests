// Compares the guide with a slow model that's written from SPEC.md and NOTES.md. The model counts
// in whole seconds, tries every branch and every second, and calls nothing of the code's.
import json { Json }
import random
import ./forecast
import ./guidance
import ./names { Name }
import ./procedure { Procedure }
import ./progress { Progress }
import ./readings { Choice, Gauge, Limit, Number, Option, Question, Reading, YesNo }
import ./roster { Roster }
import ./samples { at, roster_of }
import ./staffing { Staffing }
import ./steps { BadStep, Step }
import ./timetable { Pass, Timetable }

pub const horizon = 300  // Every pass has ended by then.

// What a step asks for. Each branch is a place, or none for the step's own `next`.
pub type Asks = nothing | yes_no(Int?, Int?) | number(ModelGauge) | choice(List<Int?>)

// A number is below 3, or above `high`. If there are bounds, it has to be from 1 to 6.
pub data ModelGauge { high: Int, has_bounds: Bool, if_below: Int?, if_above: Int? }

pub type Answer = nothing | yes_no(Bool) | number(Int) | choice(Int)

// No step takes all of these.
pub const answers: List<Answer> = [Answer.nothing, :yes_no(true), :yes_no(false)]
  + List.filled_by(8, n => Answer.number(n))
  + List.filled_by(4, n => Answer.choice(n))

pub data ModelStep {
  place: Int,
  duration: Int,
  wait: Int,
  is_safe: Bool,
  next: Int?,
  asks: Asks,
  exits: List<Int> = [],  // every place that some answer leads to
}

// Where an answer leads, or none if it's refused.
pub fn ModelStep.after(self, answer: Answer) -> Int? {
  branch: Int? = match (@asks, answer) {
    (:nothing, :nothing) => none
    (:yes_no(if_yes, _), :yes_no(true)) => if_yes
    (:yes_no(_, if_no), :yes_no(false)) => if_no
    (:number(gauge), :number(n)) if 1 <= n <= 6 or not gauge.has_bounds => if n < 3 {
      gauge.if_below
    } else if n > gauge.high {
      gauge.if_above
    } else {
      none
    }
    (:choice(options), :choice(n)) if n < options.size => options[n]
    else => return none
  }

  branch else @next else (@place + 1)
}

const stations = 3

pub data ModelPass { station: Int, start: Int, end: Int }

pub data ModelShift { start: Int, end: Int, seats: Int }

pub data Model {
  steps: List<ModelStep>,
  passes: List<ModelPass> = [],
  lost_at: List<Int> = List.filled(stations, -1),  // when each station was last known to be lost
  now: Int = 0,
  place: Int = 0,
  passed_at: Int = 0,
  is_open: Bool = false,  // a step has begun, and hasn't been confirmed or verified
  began_at: Int = 0,
  carriers: List<ModelPass> = [],  // the passes that still carry that step's contact
  attempt: Int = 1,
  canceled_at: Int? = none,
  shifts: List<ModelShift>? = none,
  is_paused: Bool = false,
  other_runs: Size = 0,         // how many others aren't over
  other_seats: List<Int> = [],  // when each seat that they hold should be freed
}

pub fn Model.is_safe(self, place: Int) -> Bool {
  place == 0 or place == @steps.size or @steps[place].is_safe
}

// The time that each branch from a step takes to reach a safe point.
pub fn Model.branches(self, place: Int) -> List<Int> {
  step = @steps[place]
  var times = List<Int>()
  for to in step.exits {
    if @is_safe(to) {
      times.push(step.duration)
    } else {
      times.append(@branches(to).map(rest => step.duration + @steps[to].wait + rest))
    }
  }

  times
}

// Whether one pass lasts from `first` through `last`.
fn Model.covers(self, first: Int, last: Int) -> Bool {
  @passes.any(pass => pass.start <= first and last < pass.end and not @is_lost(pass))
}

fn Model.is_lost(self, pass: ModelPass) -> Bool { pass.start <= @lost_at[pass.station] }

// A station whose pass is lost is still lost, whatever the new timetable says.
fn Model.replace_passes(edit self, passes: [ModelPass]) {
  for station in 0..stations {
    overhead = @passes.filter(pass => pass.station == station and pass.start <= @now < pass.end)
    if not overhead.is_empty() and overhead.all(pass => @is_lost(pass)) { @lost_at[station] = @now }
  }

  @passes = passes
  if not @is_linked() { return }
  @carriers = @usable_passes().filter(pass => {
    pass.start <= @began_at or @carriers.any(carrier => carrier.station == pass.station)
  })
}

pub fn Model.usable_passes(self) -> List<ModelPass> {
  @passes.filter(pass => pass.start <= @now < pass.end and not @is_lost(pass))
}

// Whether contact hasn't broken since the last step began.
fn Model.is_linked(self) -> Bool { not @carriers.is_empty() }

// When the stated time of the step that's open is up.
pub fn Model.time_is_up(self) -> Int { @began_at + @steps[@place].duration }

// Whether the roster lets the next step begin then, with that many seats taken.
fn Model.is_staffed(self, time: Int, taken: Int) -> Bool {
  shifts = @shifts else return true
  not @is_safe(@place) or shifts.any(shift => {
    shift.start <= time
      and taken < shift.seats
      and @branches(@place).all(length => time + length < shift.end)
  })
}

pub fn Model.may_begin(self, time: Int) -> Bool {
  if time < @passed_at + @steps[@place].wait { return false }
  if not @is_safe(@place) and @carriers.any(pass => time < pass.end) { return true }
  if @is_paused and @can_be_left() { return false }
  @branches(@place).all(length => @covers(time, time + length))
    and @is_staffed(time, @other_seats.count(freed => freed > time))
}

// The action, and for a hold, when it ends.
fn Model.advice(self) -> (Text, Int?) {
  if @canceled_at is not none { return ("canceled", none) }
  if @place == @steps.size { return ("finished", none) }
  if @is_open and @is_linked() { return ("confirm", none) }
  for time in @now..horizon {
    is_possible = if @is_open { @covers(time, time) } else { @may_begin(time) }
    if not is_possible { continue }
    if time > @now { return ("hold", time) }
    if not @is_open and not @is_staffed(time, @other_seats.size) { return ("hold", time) }
    return (if @is_open { "verify" } else { "begin" }, none)
  }

  ("hold", none)
}

// The first second that no pass reaches without a break from `since`.
pub fn Model.contact_ends(self, since: Int) -> Int {
  var time = since
  while @covers(since, time) { time += 1 }
  time
}

// All that the operator is sent as `advice`, in JSON. `stamp` gives each second's moment.
pub fn Model.advice_json(self, stamp: fn(Int) -> Moment) -> Text {
  (action, until) = @advice()
  sent = json.object().put("action", action)
  whole_advice = match action {
    "finished" => sent.put("at", stamp(@passed_at))
    "canceled" => sent.put("at", @canceled_at.map(time => stamp(time)))
    "confirm" => {
      end = @carriers.map(pass => pass.end).max() else panic("it's linked")
      deadlines = @branches(@place).map(length => stamp(end - length + @steps[@place].duration))
      sent.put("contact_ends", stamp(end)).put("confirm_before", deadlines.min())
    }
    "verify" => sent
      .put("contact_ends", stamp(@contact_ends(@now)))
      .put("not_done_from", stamp(@time_is_up()))
    "hold" => sent.put("reason", @hold_reason()).put("until", until.map(time => stamp(time)))
    else => {
      lengths = @branches(@place)
      sent
        .put("contact_ends", stamp(@contact_ends(@now)))
        .put("safe_point_by", stamp(@now + (lengths.max() else panic("a step has a branch"))))
        .put("at_risk", lengths.any(length => not @covers(@now, @now + length)))
    }
  }

  whole_advice.finish()
}

fn Model.hold_reason(self) -> Text {
  if @is_open { return "unconfirmed" }
  if @is_paused and @can_be_left() { return "paused" }
  if @now < @passed_at + @steps[@place].wait { return "required_wait" }
  if not @covers(@now, @now) { return "no_contact" }
  if @branches(@place).any(length => not @covers(@now, @now + length)) { return "too_little_time" }
  if @is_staffed(@now, taken: 0) { "no_seat" } else { "no_shift" }
}

fn Model.move_to(edit self, time: Int) {
  @now = time
  @carriers.retain(pass => time < pass.end)
}

fn Model.begin(edit self) {
  self = Model { ..self, is_open: true, began_at: @now, carriers: @usable_passes() }
}

fn Model.pass(edit self, place: Int) {
  self = Model { ..self, place, passed_at: @now, is_open: false, attempt: 1 }
}

pub fn Model.is_over(self) -> Bool { @place == @steps.size or @canceled_at is not none }

pub fn Model.can_be_left(self) -> Bool {
  @canceled_at is not none or (@is_safe(@place) and not @is_open)
}

// Whatever can happen to a run.
pub type Move =
  | begin
  | confirm(Answer)
  | verify_done(Answer)
  | verify_not_done
  | cancel(was_made_safe: Bool)
  | wait_until(Int)
  | lose_contact
  | lose_station(Int)
  | regain_contact
  | replace_passes(List<ModelPass>)
  | replace_shifts(List<ModelShift>?)
  | pause
  | resume

// The `error` with which a move is refused, in a run that isn't over.
pub fn Model.refusal(self, move: Move) -> Text? {
  (wanted, answer): (Str, Answer?) = match move {
    :begin => ("begin", none)
    :confirm(given) => ("confirm", given)
    :verify_done(given) => ("verify", given)
    :verify_not_done => ("verify", none)
    :cancel(_) if @is_open => return "step_open"
    :cancel(false) if not @is_safe(@place) => return "not_safe"
    :lose_station(lost) if not @passes.any(pass => pass.station == lost) => return "unknown_station"
    else => return none
  }

  match @advice().0 {
    "verify" if move is :verify_not_done and @now < @time_is_up() => "too_soon"
    due if due == wanted => if answer is some(given) and @steps[@place].after(given) is none {
      "bad_reading"
    } else {
      none
    }
    "begin" => "not_begun"
    "confirm" => "in_progress"
    "verify" => "unconfirmed"
    else => @hold_reason()
  }
}

// Makes a move that isn't refused.
pub fn Model.make(edit self, move: Move) {
  match move {
    :begin => @begin()
    :confirm(answer) | :verify_done(answer) =>
      @pass(@steps[@place].after(answer) else panic("that's refused"))
    :verify_not_done => self = Model { ..self, is_open: false, attempt: @attempt + 1 }
    :cancel(_) => @canceled_at = @now
    :wait_until(time) => @move_to(time)
    :lose_contact => self = Model { ..self, lost_at: List.filled(stations, @now), carriers: [] }
    :lose_station(lost) => {
      @lost_at[lost] = @now
      @carriers.retain(pass => pass.station != lost)
    }
    :regain_contact => @lost_at = List.filled(stations, -1)
    :replace_passes(passes) => @replace_passes(passes)
    :replace_shifts(shifts) => @shifts = shifts
    :pause => @is_paused = true
    :resume => @is_paused = false
  }
}

const unfinished = 1_000_000

// When the run finishes for a prompt operator, for every set of readings and findings. Also counts
// the ways in which a step or a stretch is cut off.
fn Model.finishes(self, edit times: List<Int>, edit cut_off: Int) {
  var next = copy self
  match @advice() {
    ("finished", _) => return times.push(@passed_at)
    ("hold", none) => return times.push(unfinished)
    ("hold", some(until)) => next.move_to(until)
    ("begin", _) => next.begin()
    ("confirm", _) => next.move_to(max(@now, @time_is_up()))
    ("verify", _) if @now < @time_is_up() => {
      next.move_to(@time_is_up())
      return next.finishes(edit times, edit cut_off)
    }
    else => next.is_open = false
  }

  if @is_linked() and not next.is_linked() and (@is_open or not @is_safe(@place)) { cut_off += 1 }
  (action, _) = @advice()
  is_passed = action == "verify" or (action == "confirm" and next.is_linked())
  if not is_passed or action == "verify" { next.finishes(edit times, edit cut_off) }
  if not is_passed { return }
  for to in @steps[@place].exits {
    var passed = copy next
    passed.pass(to)
    passed.finishes(edit times, edit cut_off)
  }
}

fn draw_branch(edit rng: random.Rng, place: Int, count: Int) -> Int? {
  if rng.below(2) == 0 { none } else { place + 1 + rng.below(count - place) }
}

fn draw_step(edit rng: random.Rng, place: Int, count: Int) -> ModelStep {
  branches = List.filled_by(4, _ => draw_branch(edit rng, place, count))
  var step = ModelStep {
    place,
    duration: 1 + rng.below(6),
    wait: if rng.below(3) == 0 { rng.below(15) } else { 0 },
    is_safe: rng.below(3) == 0,
    next: branches[3],
    asks: match rng.below(4) {
      0 => :nothing
      1 => :yes_no(branches[0], branches[1])
      2 => :choice(copy branches[..1 + rng.below(3)])
      else => :number(ModelGauge {
        high: 3 + rng.below(2),
        has_bounds: rng.below(2) == 0,
        if_below: branches[0],
        if_above: branches[1],
      })
    },
  }

  step.exits = Set.of(answers.filter_map(answer => step.after(answer))).keys()
  step
}

// A draft that leaves a step unreachable has to be refused, and is then drawn again.
pub fn draw_steps(edit rng: random.Rng) -> List<ModelStep> {
  count = 1 + rng.below(6)
  loop {
    draft = List.filled_by(count, place => draw_step(edit rng, place, count))
    stray = draft.find_where(
      step => step.place > 0 and not draft.any(it => it.exits.has(step.place))
    ) else return draft
    expect Procedure.new("Drawn", written(draft)) fails BadStep(bad)
      and bad == BadStep { at: stray, flaw: :unreachable }
  }
}

// It's usually one that the step takes.
fn draw_answer(edit rng: random.Rng, step: ModelStep) -> Answer {
  is_slip = rng.below(5) == 0
  choices = answers.filter(answer => is_slip or step.after(answer) is not none)
  choices[rng.below(choices.size)]
}

// In no order, and often overlapping.
pub fn draw_passes(edit rng: random.Rng) -> List<ModelPass> {
  List.filled_by(rng.below(16), _ => {
    start = rng.below(horizon - 50)
    ModelPass { station: rng.below(stations), start, end: start + 1 + rng.below(45) }
  })
}

// The same passes, predicted again. Each starts and ends a little sooner or later, and may be cut
// to start now.
fn draw_revision(edit rng: random.Rng, model: Model) -> List<ModelPass> {
  revised = model.passes.map(pass => ModelPass {
    ..pass,
    start: if rng.below(2) == 0 {
      max(pass.start, model.now)
    } else {
      max(pass.start + rng.below(5) - 2, 0)
    },
    end: pass.end + rng.below(5) - 2,
  })

  revised.filter(pass => pass.start < pass.end <= horizon)
}

// They often touch, and are listed from last to first. Sometimes there's no roster.
pub fn draw_shifts(edit rng: random.Rng) -> List<ModelShift>? {
  if rng.below(4) == 0 { return none }
  var shifts = List<ModelShift>(), end = 0
  for _ in 0..rng.below(12) {
    start = end + rng.below(2) * rng.below(30)
    end = start + 1 + rng.below(60)
    shifts.push(ModelShift { start, end, seats: 1 + rng.below(2) * rng.below(4) })
  }

  shifts.reversed()
}

// Cancels are rare and pauses are short, so that most runs get far.
pub fn draw_move(edit rng: random.Rng, model: Model) -> Move {
  answer = draw_answer(edit rng, model.steps[model.place])
  match rng.below(if model.is_paused { 69 } else { 62 }) {
    0..=9 => :begin
    10..=17 => :confirm(answer)
    18..=20 => :verify_done(answer)
    21..=23 => :verify_not_done
    24..=41 => :wait_until(model.advice().1 else (model.now + rng.below(9)))
    42 | 43 => :lose_contact
    44 | 45 => :regain_contact
    46 | 47 => :replace_passes(draw_passes(edit rng))
    48..=51 => :replace_passes(draw_revision(edit rng, model))
    52..=54 => :replace_shifts(draw_shifts(edit rng))
    55 => :cancel(rng.below(4) == 0)
    56 | 57 => :pause
    58..=60 => :lose_station(rng.below(stations))
    else => :resume
  }
}

// The steps as an engineer would write them.
pub fn written(steps: [ModelStep]) -> List<Step> {
  steps.map(step => Step {
    ..samples.step("s{step.place}", step.duration),
    wait_before_seconds: step.wait,
    safe_before: step.is_safe,
    reading: step.asks.question(steps.size),
    next: name_of(step.next, steps.size),
  })
}

// The passes as an engineer would send them. `stamp` gives each second's moment.
pub fn written_passes(passes: [ModelPass], stamp: fn(Int) -> Moment) -> List<Pass> {
  passes.map(pass => {
    Pass { station: "station {pass.station}", start: stamp(pass.start), end: stamp(pass.end) }
  })
}

pub fn Model.roster(self) -> Roster {
  shifts = @shifts else return Roster.unlimited()
  roster_of(shifts.map(shift => (shift.start, shift.end, shift.seats)))
}

fn name_of(branch: Int?, end: Int) -> Name? {
  place = try branch
  if place == end { "end" } else { "s{place}" }
}

fn whole(n: Int) -> Number { Number.units(n * 1_000_000) }

fn Asks.question(self, end: Int) -> Question? {
  match self {
    :nothing => none
    :yes_no(if_yes, if_no) =>
      :yes_no(YesNo { if_yes: name_of(if_yes, end), if_no: name_of(if_no, end) })
    :number(gauge) => :number(Gauge {
      min: if gauge.has_bounds { whole(1) } else { none },
      max: if gauge.has_bounds { whole(6) } else { none },
      if_below: name_of(gauge.if_below, end).map(next => Limit { limit: whole(3), next }),
      if_above: name_of(gauge.if_above, end).map(next => Limit { limit: whole(gauge.high), next }),
    })
    :choice(branches) => :choice(Choice {
      options: List.filled_by(branches.size, n => {
        Option { value: "option {n}", next: name_of(branches[n], end) }
      }),
    })
  }
}

pub fn Answer.reading(self) -> Reading? {
  match self {
    :nothing => none
    :yes_no(is_yes) => :yes_no(is_yes)
    :number(n) => :number(whole(n))
    :choice(n) => :choice("option {n}")
  }
}

data SentForecast is Json { earliest: Moment?, latest: Moment?, exact: Bool }

// `sent` is the forecast in JSON, and `seconds` gives each moment's second.
pub fn Model.check_forecast(self, sent: Str, seconds: fn(Moment) -> Int) {
  found = json.decode<SentForecast?>(sent)
  expect (found is none) == (@canceled_at is not none)
  shown = found else return
  earliest = shown.earliest.map(time => seconds(time)) else unfinished
  latest = shown.latest.map(time => seconds(time)) else unfinished

  // A contact that ends during the present hold cuts off nothing that the forecast counts on.
  var ready = Model { ..self, other_seats: [] }, times = List<Int>(), cut_off = 0
  ready.move_to(ready.advice().1 else @now)
  ready.finishes(edit times, edit cut_off)
  expect times.all(time => earliest <= time <= latest)

  expect shown.exact == not (@is_behind() or @is_crowded())
  if @is_crowded() { expect shown.latest is none }
  if not @is_behind() { expect cut_off == 0 and times.min() == earliest }
  if shown.exact { expect times.max() == latest }

  // Nothing is left to bound once the step that's open is sure to be cut off.
  if @will_need_verifying() {
    expect times.min() == earliest and (@is_crowded() or times.max() == latest)
  }
}

fn Model.will_need_verifying(self) -> Bool {
  @is_open and @carriers.all(pass => pass.end <= @time_is_up())
}

// Whether a prompt operator has no safe point left at which a pause could hold them.
fn Model.is_unsafe_to_the_end(self) -> Bool {
  first = if @is_open and not @will_need_verifying() { @place + 1 } else { @place }
  not @steps[first..].any(step => @is_safe(step.place))
}

pub fn Model.is_crowded(self) -> Bool {
  shifts = @shifts else return false
  not @is_over() and shifts.any(shift => shift.end > @now and @other_runs + 1 > shift.seats)
}

// Whether a branch from the step that's to be confirmed, or from the next one when it may begin,
// would outlast that step's contact.
pub fn Model.is_behind(self) -> Bool {
  (action, until) = @advice()
  if action == "confirm" {
    begin = max(@began_at, @now - @steps[@place].duration)
    return @branches(@place).any(length => @carriers.all(pass => pass.end <= begin + length))
  }

  if @is_open or (action != "begin" and until is none) { return false }
  begin = until else @now
  @branches(@place).any(length => not @covers(begin, begin + length))
}

test "advice and forecasts agree with the model, whatever operators and timetables do" (seed: u64) {
  var rng = random.new(seed)
  for _ in 0..10 { compare_one_run(edit rng) }
}

fn compare_one_run(edit rng: random.Rng) {
  var model = Model { steps: draw_steps(edit rng), passes: draw_passes(edit rng) }
  procedure = Procedure.new("Drawn", written(model.steps))
  var timetable = Timetable.new(), progress = Progress.new(at(0))
  timetable.replace_passes(written_passes(model.passes, at), at(0))

  for _ in 0..60 {
    (now, staffing) = (at(model.now), Staffing(model.roster()))
    expect json.encode(guidance.of(progress, procedure, timetable, staffing, model.is_paused, now))
      == model.advice_json(at)
    expect progress.is_safe(procedure) == model.can_be_left()
    expect progress.place == model.place and progress.attempt() == model.attempt
    sent = json.encode(
      forecast.of(progress, procedure, timetable, staffing.roster, 1, model.is_paused, now)
    )
    model.check_forecast(sent, time => time.seconds())
    if model.is_over() { break }
    if model.is_unsafe_to_the_end() {
      other =
        forecast.of(progress, procedure, timetable, staffing.roster, 1, not model.is_paused, now)
      expect json.encode(other) == sent
    }

    move = draw_move(edit rng, model)
    if model.refusal(move) is none {
      make_in_code(move, edit progress, procedure, edit timetable, staffing, model.is_paused, now)
      model.make(move)
    } else {
      expect make_in_code(
        move,
        edit progress,
        procedure,
        edit timetable,
        staffing,
        model.is_paused,
        now,
      ) fails _
    }
  }
}

// This compares the code with itself, so it can't share a mistake in what a forecast supposes.
test "a forecast's times stay as they are while a step runs, even if it's cut off" (seed: u64) {
  var rng = random.new(seed)
  for _ in 0..10 { compare_while_steps_run(edit rng) }
}

fn compare_while_steps_run(edit rng: random.Rng) {
  var model = Model { steps: draw_steps(edit rng), passes: draw_passes(edit rng) }
  procedure = Procedure.new("Drawn", written(model.steps))
  var timetable = Timetable.new(), progress = Progress.new(at(0))
  timetable.replace_passes(written_passes(model.passes, at), at(0))

  for _ in 0..60 {
    if model.is_over() { break }
    move = draw_move(edit rng, model)
    if model.refusal(move) is not none { continue }
    (now, staffing) = (at(model.now), Staffing(model.roster()))
    make_in_code(move, edit progress, procedure, edit timetable, staffing, model.is_paused, now)
    model.make(move)
    if not model.is_open { continue }

    var times = List<(Moment?, Moment?)>()
    for time in model.now..=model.time_is_up() {
      shown =
        forecast.of(progress, procedure, timetable, model.roster(), 1, model.is_paused, at(time))
      times.push_unique((shown?.earliest, shown?.latest))
    }

    expect times.size <= 1
  }
}

// This doesn't go by the model's rule for contact, so it can't share a mistake in that. The model
// only draws the moves.
test "a run goes the same way if its passes are cut to start now after every move" (seed: u64) {
  var rng = random.new(seed)
  for _ in 0..10 { compare_with_refreshed_twin(edit rng) }
}

fn compare_with_refreshed_twin(edit rng: random.Rng) {
  var model = Model { steps: draw_steps(edit rng), passes: draw_passes(edit rng) }
  procedure = Procedure.new("Drawn", written(model.steps))
  var timetable = Timetable.new(), progress = Progress.new(at(0))
  timetable.replace_passes(written_passes(model.passes, at), at(0))
  var refreshed = copy timetable, twin = copy progress

  for _ in 0..60 {
    if model.is_over() { break }
    move = draw_move(edit rng, model)
    if move is :lose_contact | :lose_station(_) | :replace_passes(_) { continue }
    if model.refusal(move) is not none { continue }
    make_in_code(
      move,
      edit progress,
      procedure,
      edit timetable,
      Staffing(model.roster()),
      model.is_paused,
      at(model.now),
    )
    make_in_code(
      move,
      edit twin,
      procedure,
      edit refreshed,
      Staffing(model.roster()),
      model.is_paused,
      at(model.now),
    )
    model.make(move)

    (now, staffing) = (at(model.now), Staffing(model.roster()))
    left = model.passes.filter(pass => model.now < pass.end)
    cut = left.map(pass => ModelPass { ..pass, start: max(pass.start, model.now) })
    make_in_code(
      :replace_passes(cut),
      edit twin,
      procedure,
      edit refreshed,
      staffing,
      model.is_paused,
      now,
    )

    // Any new timetable joins passes that overlap at one station, even if it's the same as before.
    overhead = model.usable_passes().map(pass => pass.station)
    if Set.of(overhead).size < overhead.size {
      make_in_code(
        :replace_passes(model.passes),
        edit progress,
        procedure,
        edit timetable,
        staffing,
        model.is_paused,
        now,
      )
      model.make(:replace_passes(model.passes))
    }

    expect guidance.of(twin, procedure, refreshed, staffing, model.is_paused, now)
      == guidance.of(progress, procedure, timetable, staffing, model.is_paused, now)
    expect forecast.of(twin, procedure, refreshed, staffing.roster, 1, model.is_paused, now)
      == forecast.of(progress, procedure, timetable, staffing.roster, 1, model.is_paused, now)
  }
}

pub fn make_in_code(
  move: Move,
  edit progress: Progress,
  procedure: Procedure,
  edit timetable: Timetable,
  staffing: Staffing,
  is_paused: Bool,
  now: Moment,
) {
  before = timetable
  match move {
    :begin => progress.begin(procedure, timetable, staffing, is_paused, now)
    :confirm(answer) =>
      progress.confirm(procedure, timetable, staffing, is_paused, now, answer.reading())
    :verify_done(answer) =>
      progress.verify(procedure, timetable, staffing, is_paused, now, :done(answer.reading()))
    :verify_not_done => progress.verify(procedure, timetable, staffing, is_paused, now, :not_done)
    :cancel(was_made_safe) => progress.cancel(procedure, now, was_made_safe)
    :wait_until(_) | :replace_shifts(_) | :pause | :resume => {}
    :lose_contact => timetable.lose_contact(now)
    :lose_station(lost) => {
      timetable.lose_station("station {lost}", now)
      progress.drop_lost_carriers(before, timetable, now)
    }
    :regain_contact => timetable.regain_contact()
    :replace_passes(passes) => timetable.replace_passes(written_passes(passes, at), now)
  }

  if move is :lose_contact | :replace_passes(_) {
    progress.follow_timetable(before, timetable, now)
  }
}
