// Plays out all of the runs together, to say when each will take a seat. It works on copies, and
// moves them by the same actions as an operator does, so it can't suppose one that would be
// refused. A pause is taken to last forever.
import json { Json }
import ./forecast { later, sooner }
import ./procedure { Procedure }
import ./progress { Advice, Progress }
import ./situation { Situation }
import ./staffing { Staffing }
import ./state { Run, State }

// `stretches` has the first few of `total`.
pub data Plan { as_of: Moment, stretches: List<Stretch>, total: Int, rollouts: List<Finish> }
pub Plan is Json

// A run takes a seat.
pub data Stretch {
  run: Text,
  satellite: Text,
  step: Text,
  station: Text,
  start: Moment,
  safe_point_by: Moment,
}

// When a rollout's last run finishes, or none if passes or shifts run out first, or a pause holds
// one.
pub data Finish { id: Text, finish: Moment? }
pub Finish is Json { writes_null = true }

pub fn of(state: State, as_of: Moment, limit: Size) -> Plan {
  // This index is in the order of the satellites' names.
  runs = state.runs.all_by(it => it.busy_satellite).map(row => {
    run = row.value()
    PlayedRun { id: row.key(), is_paused: state.is_paused(run.rollout), run }
  })

  staffing = Staffing(state.roster())
  var playout = Playout { staffing, limit, now: as_of, runs }
  for position in 0..playout.runs.size { playout.attend(state, position) }
  loop {
    playout.begin_what_can(state)
    playout.move_to(state, playout.next_moment() else break)
  }

  Plan { as_of, rollouts: playout.finishes(), stretches: playout.stretches, total: playout.total }
}

data PlayedRun { id: Text, run: Run, is_paused: Bool, is_seated: Bool = false }

// A run whose step is offered, but for a seat. They begin in the order of these fields.
data Turn { is_safe: Bool, contact_ends: Moment, position: Size }
Turn is Ordered

// A run is known by its position in `runs`. It's in one of the two queues until it can do no more.
type Playout {
  staffing: read Staffing,  // This has no seats held, since `held` counts them.
  limit: Size,
  now: Moment,
  runs: List<PlayedRun>,
  held: Size = 0,
  due: Heap<(Moment, Size)> = Heap(),
  turns: Heap<Turn> = Heap(),
  stretches: List<Stretch> = [],
  total: Int = 0,
}

// When a run next has something to do, or a new shift may have a seat for one.
fn Playout.next_moment(self) -> Moment? {
  next_shift = @staffing.roster.shifts_left(@now).first_where(shift => shift.start > @now)
  sooner(@due.peek().map(((time, _)) => time), next_shift?.start)
}

fn Playout.move_to(edit self, state: State, now: Moment) {
  @now = now
  while @due.peek() is some((time, position)) and time == now {
    @due.pop((a, b) => a < b)
    @attend(state, position)
  }
}

fn Playout.begin_what_can(edit self, state: State) {
  while @turns.peek() is some(turn)
      and (not turn.is_safe or @staffing.roster.admits(@now, 0s, @held)) {
    @turns.pop((a, b) => a < b)
    @attend(state, turn.position, turn)
  }
}

// Does all that a run can do now, and queues it again. It only begins a step on its turn.
fn Playout.attend(edit self, state: State, position: Size, turn: Turn? = none) {
  procedure_id = copy @runs[position].run.procedure
  satellite = copy @runs[position].run.satellite
  is_paused = @runs[position].is_paused
  state.read_both(procedure_id, satellite, (procedure, timetable) => {
    // `read_situation` would copy the run, which is edited here, and look its pause up each time.
    situation = Situation { procedure, timetable, staffing: @staffing, is_paused, now: @now }
    var advice = settle(edit @runs[position].run.progress, situation)

    // While a run waits for a seat, its stretch may stop fitting, or a longer pass may start.
    // Neither moves it up the queue, so it's enough to notice that when it reaches the front.
    if advice is :begin(contact_ends) and contact_ends == turn?.contact_ends {
      @begin(position, situation)
      advice = :confirm(contact_ends)
    }

    @queue(position, procedure, advice)
  })
}

// Confirms a step that has ended, or verifies it if it was cut off, and returns what to do next.
fn settle(edit progress: Progress, situation: Situation) -> Advice {
  Situation { procedure, now, .. } = situation
  advice = progress.advise(situation)
  match advice {
    :confirm(_) if progress.step_ends(procedure, now) == now =>
      progress.confirm(situation, procedure.slowest_reading(progress.place))
    :verify(_) if progress.step_ends(procedure, now) == now => progress.verify(situation, :not_done)
    else => return advice
  } catch _ {
    panic("what's advised isn't refused")
  }

  progress.advise(situation)
}

fn Playout.begin(edit self, position: Size, situation: Situation) {
  Situation { procedure, timetable, .. } = situation
  edit played = @runs[position]
  played.run.progress.begin(situation) catch _ { panic("what's advised isn't refused") }

  if played.is_seated { return }
  @total += 1
  if @stretches.size == @limit { return }
  place = played.run.progress.place
  @stretches.push(Stretch {
    run: played.id,
    satellite: played.run.satellite,
    step: procedure.steps[place].name,
    station: timetable.station(@now) else panic("a step begins in contact"),
    start: @now,
    safe_point_by: @now + procedure.longest[place],
  })
}

// Takes or frees the run's seat, and queues it for what it's advised to do.
fn Playout.queue(edit self, position: Size, procedure: Procedure, advice: Advice) {
  is_seated = @runs[position].run.progress.holds_seat(procedure, @now)
  was_seated = replace(edit @runs[position].is_seated, is_seated)
  @held += Int(is_seated) - Int(was_seated)

  progress = @runs[position].run.progress
  acts_at: Moment? = match advice {
    :begin(contact_ends) => {
      turn = Turn { is_safe: progress.is_safe(procedure), contact_ends, position }
      return @turns.push(turn, (a, b) => a < b)
    }
    :confirm(_) | :verify(_) => progress.step_ends(procedure, @now)
    :hold(hold) => hold.until
    :nothing => none
  }

  loses_seat_at = if is_seated { progress.contact_ends } else { none }
  if sooner(acts_at, loses_seat_at) is some(time) { @due.push((time, position), (a, b) => a < b) }
}

// The oldest rollout has the lowest id.
fn Playout.finishes(self) -> List<Finish> {
  var last = Map<Text, Moment?>()
  for played in @runs {
    Run { rollout, progress, .. } = played.run
    finish: Moment? = if progress.phase is :finished { progress.arrived_at } else { none }
    edit latest = last.get_or_insert(rollout, finish)
    latest = later(latest, finish)
  }

  last.map((id, finish) => Finish { id, finish }).sorted_by(it => it.id[..])
}
