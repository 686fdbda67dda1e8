// A slow model of one run, which is written from SPEC.md, README.md and NOTES.md. It counts in
// whole seconds, and tries every branch and every second. It imports nothing of the code's, so that
// it can't share a mistake with it.
//
// model_draws.tests makes up its inputs, and model_translation.tests gives them to the code. The
// two are compared in model_run.tests, model_team.tests and model_scene.tests.
import json { Json }

pub const horizon = 300  // Every pass has ended by then.

// What a step asks for. Each branch is a place, or none for the step's own `next`.
pub type Asks = nothing | yes_no(Int?, Int?) | number(ModelGauge) | choice(List<Int?>)

// A number is below 3, or above `high`. If there are bounds, it has to be from 1 to 6.
pub data ModelGauge { high: Int, has_bounds: Bool, if_below: Int?, if_above: Int? }

pub type Answer = nothing | yes_no(Bool) | number(Int) | choice(Int)

// No step takes all of these.
pub const answers: List<Answer> = [Answer.nothing, :yes_no(true), :yes_no(false)]
  + List.filled_by(8, n => Answer.number(n))
  + List.filled_by(4, n => Answer.choice(n))

pub data ModelStep {
  place: Int,
  duration: Int,
  wait: Int,
  is_safe: Bool,
  next: Int?,
  asks: Asks,
  exits: List<Int> = [],  // every place that some answer leads to
}

// Where an answer leads, or none if it's refused.
pub fn ModelStep.after(self, answer: Answer) -> Int? {
  branch: Int? = match (@asks, answer) {
    (:nothing, :nothing) => none
    (:yes_no(if_yes, _), :yes_no(true)) => if_yes
    (:yes_no(_, if_no), :yes_no(false)) => if_no
    (:number(gauge), :number(n)) if 1 <= n <= 6 or not gauge.has_bounds => if n < 3 {
      gauge.if_below
    } else if n > gauge.high {
      gauge.if_above
    } else {
      none
    }
    (:choice(options), :choice(n)) if n < options.size => options[n]
    else => return none
  }

  branch else @next else (@place + 1)
}

pub const stations = 3

pub data ModelPass { station: Int, start: Int, end: Int }

pub data ModelShift { start: Int, end: Int, seats: Int }

pub data Model {
  steps: List<ModelStep>,
  passes: List<ModelPass> = [],
  lost_at: List<Int> = List.filled(stations, -1),  // when each station was last known to be lost
  now: Int = 0,
  place: Int = 0,
  passed_at: Int = 0,
  is_open: Bool = false,  // a step has begun, and hasn't been confirmed or verified
  began_at: Int = 0,
  carriers: List<ModelPass> = [],  // the passes that still carry that step's contact
  attempt: Int = 1,
  canceled_at: Int? = none,
  shifts: List<ModelShift>? = none,
  is_paused: Bool = false,
  other_runs: Size = 0,         // how many others aren't over
  other_seats: List<Int> = [],  // when each seat that they hold should be freed
}

pub fn Model.is_safe(self, place: Int) -> Bool {
  place == 0 or place == @steps.size or @steps[place].is_safe
}

// The time that each branch from a step takes to reach a safe point.
pub fn Model.branches(self, place: Int) -> List<Int> {
  step = @steps[place]
  var times = List<Int>()
  for to in step.exits {
    if @is_safe(to) {
      times.push(step.duration)
    } else {
      times.append(@branches(to).map(rest => step.duration + @steps[to].wait + rest))
    }
  }

  times
}

// Whether one pass lasts from `first` through `last`.
fn Model.covers(self, first: Int, last: Int) -> Bool {
  @passes.any(pass => pass.start <= first and last < pass.end and not @is_lost(pass))
}

fn Model.is_lost(self, pass: ModelPass) -> Bool { pass.start <= @lost_at[pass.station] }

// A station whose pass is lost is still lost, whatever the new timetable says.
fn Model.replace_passes(edit self, passes: [ModelPass]) {
  for station in 0..stations {
    overhead = @passes.filter(pass => pass.station == station and pass.start <= @now < pass.end)
    if not overhead.is_empty() and overhead.all(pass => @is_lost(pass)) { @lost_at[station] = @now }
  }

  @passes = passes
  if not @is_linked() { return }
  @carriers = @usable_passes().filter(pass => {
    pass.start <= @began_at or @carriers.any(carrier => carrier.station == pass.station)
  })
}

pub fn Model.usable_passes(self) -> List<ModelPass> {
  @passes.filter(pass => pass.start <= @now < pass.end and not @is_lost(pass))
}

// Whether contact hasn't broken since the last step began.
fn Model.is_linked(self) -> Bool { not @carriers.is_empty() }

// When the stated time of the step that's open is up.
pub fn Model.time_is_up(self) -> Int { @began_at + @steps[@place].duration }

// Whether the roster lets the next step begin then, with that many seats taken.
fn Model.is_staffed(self, time: Int, taken: Int) -> Bool {
  shifts = @shifts else return true
  not @is_safe(@place) or shifts.any(shift => {
    shift.start <= time
      and taken < shift.seats
      and @branches(@place).all(length => time + length < shift.end)
  })
}

pub fn Model.may_begin(self, time: Int) -> Bool {
  if time < @passed_at + @steps[@place].wait { return false }
  if not @is_safe(@place) and @carriers.any(pass => time < pass.end) { return true }
  if @is_paused and @can_be_left() { return false }
  @branches(@place).all(length => @covers(time, time + length))
    and @is_staffed(time, @other_seats.count(freed => freed > time))
}

// The action, and for a hold, when it ends.
pub fn Model.advice(self) -> (Text, Int?) {
  if @canceled_at is not none { return ("canceled", none) }
  if @place == @steps.size { return ("finished", none) }
  if @is_open and @is_linked() { return ("confirm", none) }
  for time in @now..horizon {
    is_possible = if @is_open { @covers(time, time) } else { @may_begin(time) }
    if not is_possible { continue }
    if time > @now { return ("hold", time) }
    if not @is_open and not @is_staffed(time, @other_seats.size) { return ("hold", time) }
    return (if @is_open { "verify" } else { "begin" }, none)
  }

  ("hold", none)
}

// The first second that no pass reaches without a break from `since`.
pub fn Model.contact_ends(self, since: Int) -> Int {
  var time = since
  while @covers(since, time) { time += 1 }
  time
}

// All that the operator is sent as `advice`, in JSON. `stamp` gives each second's moment.
pub fn Model.advice_json(self, stamp: fn(Int) -> Moment) -> Text {
  (action, until) = @advice()
  sent = json.object().put("action", action)
  whole_advice = match action {
    "finished" => sent.put("at", stamp(@passed_at))
    "canceled" => sent.put("at", @canceled_at.map(time => stamp(time)))
    "confirm" => {
      end = @carriers.map(pass => pass.end).max() else panic("it's linked")
      deadlines = @branches(@place).map(length => stamp(end - length + @steps[@place].duration))
      sent.put("contact_ends", stamp(end)).put("confirm_before", deadlines.min())
    }
    "verify" => sent
      .put("contact_ends", stamp(@contact_ends(@now)))
      .put("not_done_from", stamp(@time_is_up()))
    "hold" => sent.put("reason", @hold_reason()).put("until", until.map(time => stamp(time)))
    else => {
      lengths = @branches(@place)
      sent
        .put("contact_ends", stamp(@contact_ends(@now)))
        .put("safe_point_by", stamp(@now + (lengths.max() else panic("a step has a branch"))))
        .put("at_risk", lengths.any(length => not @covers(@now, @now + length)))
    }
  }

  whole_advice.finish()
}

fn Model.hold_reason(self) -> Text {
  if @is_open { return "unconfirmed" }
  if @is_paused and @can_be_left() { return "paused" }
  if @now < @passed_at + @steps[@place].wait { return "required_wait" }
  if not @covers(@now, @now) { return "no_contact" }
  if @branches(@place).any(length => not @covers(@now, @now + length)) { return "too_little_time" }
  if @is_staffed(@now, taken: 0) { "no_seat" } else { "no_shift" }
}

fn Model.move_to(edit self, time: Int) {
  @now = time
  @carriers.retain(pass => time < pass.end)
}

fn Model.begin(edit self) {
  self = Model { ..self, is_open: true, began_at: @now, carriers: @usable_passes() }
}

fn Model.pass(edit self, place: Int) {
  self = Model { ..self, place, passed_at: @now, is_open: false, attempt: 1 }
}

pub fn Model.is_over(self) -> Bool { @place == @steps.size or @canceled_at is not none }

pub fn Model.can_be_left(self) -> Bool {
  @canceled_at is not none or (@is_safe(@place) and not @is_open)
}

// Whatever can happen to a run.
pub type Move =
  | begin
  | confirm(Answer)
  | verify_done(Answer)
  | verify_not_done
  | cancel(was_made_safe: Bool)
  | wait_until(Int)
  | lose_contact
  | lose_station(Int)
  | regain_contact
  | replace_passes(List<ModelPass>)
  | replace_shifts(List<ModelShift>?)
  | pause
  | resume

// The `error` with which a move is refused, in a run that isn't over.
pub fn Model.refusal(self, move: Move) -> Text? {
  (wanted, answer): (Str, Answer?) = match move {
    :begin => ("begin", none)
    :confirm(given) => ("confirm", given)
    :verify_done(given) => ("verify", given)
    :verify_not_done => ("verify", none)
    :cancel(_) if @is_open => return "step_open"
    :cancel(false) if not @is_safe(@place) => return "not_safe"
    :lose_station(lost) if not @passes.any(pass => pass.station == lost) => return "unknown_station"
    else => return none
  }

  match @advice().0 {
    "verify" if move is :verify_not_done and @now < @time_is_up() => "too_soon"
    due if due == wanted => if answer is some(given) and @steps[@place].after(given) is none {
      "bad_reading"
    } else {
      none
    }
    "begin" => "not_begun"
    "confirm" => "in_progress"
    "verify" => "unconfirmed"
    else => @hold_reason()
  }
}

// Makes a move that isn't refused.
pub fn Model.make(edit self, move: Move) {
  match move {
    :begin => @begin()
    :confirm(answer) | :verify_done(answer) =>
      @pass(@steps[@place].after(answer) else panic("that's refused"))
    :verify_not_done => self = Model { ..self, is_open: false, attempt: @attempt + 1 }
    :cancel(_) => @canceled_at = @now
    :wait_until(time) => @move_to(time)
    :lose_contact => self = Model { ..self, lost_at: List.filled(stations, @now), carriers: [] }
    :lose_station(lost) => {
      @lost_at[lost] = @now
      @carriers.retain(pass => pass.station != lost)
    }
    :regain_contact => @lost_at = List.filled(stations, -1)
    :replace_passes(passes) => @replace_passes(passes)
    :replace_shifts(shifts) => @shifts = shifts
    :pause => @is_paused = true
    :resume => @is_paused = false
  }
}

const unfinished = 1_000_000

// When the run finishes for a prompt operator, for every set of readings and findings. Also counts
// the ways in which a step or a stretch is cut off.
fn Model.finishes(self, edit times: List<Int>, edit cut_off: Int) {
  var next = copy self
  match @advice() {
    ("finished", _) => return times.push(@passed_at)
    ("hold", none) => return times.push(unfinished)
    ("hold", some(until)) => next.move_to(until)
    ("begin", _) => next.begin()
    ("confirm", _) => next.move_to(max(@now, @time_is_up()))
    ("verify", _) if @now < @time_is_up() => {
      next.move_to(@time_is_up())
      return next.finishes(edit times, edit cut_off)
    }
    else => next.is_open = false
  }

  if @is_linked() and not next.is_linked() and (@is_open or not @is_safe(@place)) { cut_off += 1 }
  (action, _) = @advice()
  is_passed = action == "verify" or (action == "confirm" and next.is_linked())
  if not is_passed or action == "verify" { next.finishes(edit times, edit cut_off) }
  if not is_passed { return }
  for to in @steps[@place].exits {
    var passed = copy next
    passed.pass(to)
    passed.finishes(edit times, edit cut_off)
  }
}

data SentForecast is Json { earliest: Moment?, latest: Moment?, exact: Bool }

// `sent` is the forecast in JSON, and `seconds` gives each moment's second.
pub fn Model.check_forecast(self, sent: Str, seconds: fn(Moment) -> Int) {
  found = json.decode<SentForecast?>(sent)
  expect (found is none) == (@canceled_at is not none)
  shown = found else return
  earliest = shown.earliest.map(time => seconds(time)) else unfinished
  latest = shown.latest.map(time => seconds(time)) else unfinished

  // A contact that ends during the present hold cuts off nothing that the forecast counts on.
  var ready = Model { ..self, other_seats: [] }, times = List<Int>(), cut_off = 0
  ready.move_to(ready.advice().1 else @now)
  ready.finishes(edit times, edit cut_off)
  expect times.all(time => earliest <= time <= latest)

  expect shown.exact == not (@is_behind() or @is_crowded())
  if @is_crowded() { expect shown.latest is none }
  if not @is_behind() { expect cut_off == 0 and times.min() == earliest }
  if shown.exact { expect times.max() == latest }

  // Nothing is left to bound once the step that's open is sure to be cut off.
  if @will_need_verifying() {
    expect times.min() == earliest and (@is_crowded() or times.max() == latest)
  }
}

fn Model.will_need_verifying(self) -> Bool {
  @is_open and @carriers.all(pass => pass.end <= @time_is_up())
}

// Whether a prompt operator has no safe point left at which a pause could hold them.
pub fn Model.is_unsafe_to_the_end(self) -> Bool {
  first = if @is_open and not @will_need_verifying() { @place + 1 } else { @place }
  not @steps[first..].any(step => @is_safe(step.place))
}

pub fn Model.is_crowded(self) -> Bool {
  shifts = @shifts else return false
  not @is_over() and shifts.any(shift => shift.end > @now and @other_runs + 1 > shift.seats)
}

// Whether a branch from the step that's to be confirmed, or from the next one when it may begin,
// would outlast that step's contact.
pub fn Model.is_behind(self) -> Bool {
  (action, until) = @advice()
  if action == "confirm" {
    begin = max(@began_at, @now - @steps[@place].duration)
    return @branches(@place).any(length => @carriers.all(pass => pass.end <= begin + length))
  }

  if @is_open or (action != "begin" and until is none) { return false }
  begin = until else @now
  @branches(@place).any(length => not @covers(begin, begin + length))
}
