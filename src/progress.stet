// One satellite's place in a procedure, and what its operator should do next.
//
// Nothing has to run when a pass or a wait ends. Each answer follows from what's stored and the
// time.
import json { Json }
import server/store
import ./procedure { no_branch_is_longer, Procedure }
import ./readings { Reading }
import ./situation { Situation }
import ./staffing { Staffing }
import ./steps { leads_to, Step }
import ./timetable { Pass, Timetable }

// A step stays `begun` until it's confirmed or verified.
pub type Phase = waiting | begun | finished | canceled(Moment)

pub type Progress {
  pub readonly place: Size = 0,
  pub readonly arrived_at: Moment,  // when the previous step was passed, or the run was started
  pub readonly phase: Phase = :waiting,
  pub readonly repeats: Int = 0,  // how many times this step has been verified as not done
  pub readonly began_at: Moment,  // when a step last began
  pub readonly contact_ends: Moment? = none,  // the end of the contact in which it did

  // The passes that have carried that contact since the last begin, new timetable or loss.
  pub readonly carriers: List<Pass> = [],
}
  // Nothing else passes a step, restarts a wait or forgets that a step began.
  claim every method except [confirm, verify] {
    @place == old @place
      and @repeats == old @repeats
      and @arrived_at == old @arrived_at
      and if (old @phase) is :begun { @phase == old @phase }
  }
  // Nothing else changes a step's contact.
  claim every method except [begin, follow_timetable, drop_lost_carriers] {
    @contact_ends == old @contact_ends and @carriers == old @carriers
  }
  // Nothing else begins a step.
  claim every method except [begin] {
    @began_at == old @began_at and if @phase is :begun { @phase == old @phase }
  }

pub Progress is store.Row

pub fn Progress.new(now: Moment) -> Progress {
  claim result.place == 0 and result.arrived_at == now and result.phase is :waiting
  claim result.repeats == 0 and result.contact_ends is none

  Progress { arrived_at: now, began_at: now }
}

pub fn Progress.is_over(self) -> Bool { @phase is :finished | :canceled(_) }

// Whether this could be a place in that procedure.
pub fn Progress.is_in(self, procedure: Procedure) -> Bool { @is_over() or @place < procedure.end() }

// Which try at the current step this is, counting from 1.
pub fn Progress.attempt(self) -> Int { @repeats + 1 }

// The step that's next or in progress.
pub fn Progress.step(self, procedure: Procedure) -> read Step? {
  if @is_over() { none } else { procedure.steps[@place] }
}

// Whether the spacecraft can be left as it is. A run is only canceled at a safe point, or once an
// engineer has made it safe.
pub fn Progress.is_safe(self, procedure: Procedure) -> Bool {
  claim result == match @phase {
    :begun => false
    :canceled(_) => true
    :waiting | :finished => procedure.is_safe(@place)
  }

  @phase is :canceled(_) or (@phase is not :begun and procedure.is_safe(@place))
}

// When the required wait before the current step ends.
pub fn Progress.wait_ends(self, procedure: Procedure) -> Moment {
  claim result == @arrived_at + (procedure.steps.get(@place)?.wait_before_seconds else 0) * 1s

  @arrived_at + procedure.wait_at(@place)
}

// Whether the contact in which a step last began still lasts. It doesn't at the moment that it
// ends.
pub fn Progress.is_same_contact(self, now: Moment) -> Bool {
  claim result == (now < (@contact_ends else now))

  @contact_ends is some(end) and now < end
}

// A run keeps its seat through a required wait, but not once its contact has ended.
pub fn Progress.holds_seat(self, procedure: Procedure, now: Moment) -> Bool {
  claim result
    == (now < (@contact_ends else now)
      and (@phase is :begun or (@phase is :waiting and not procedure.is_safe(@place))))

  not @is_over() and not @is_safe(procedure) and @is_same_contact(now)
}

// When the stated time of the step in progress is up. Until then, it may still take effect.
pub fn Progress.not_done_from(self, procedure: Procedure) -> Moment {
  @began_at + procedure.steps[@place].duration()
}

// When the step in progress is expected to end. One that's overdue is taken to end now.
pub fn Progress.step_ends(self, procedure: Procedure, now: Moment) -> Moment {
  max(now, @not_done_from(procedure))
}

// When the run is expected to free its seat, or none if it holds none.
pub fn Progress.frees_seat_at(self, procedure: Procedure, now: Moment) -> Moment? {
  claim (result is not none) == @holds_seat(procedure, now)

  if not @holds_seat(procedure, now) { return none }
  begin = if @phase is :begun {
    @step_ends(procedure, now) - procedure.steps[@place].duration()
  } else {
    max(now, @wait_ends(procedure))
  }

  @contact_ends.map(end => min(end, begin + procedure.longest[@place]))
}

// Whether this pass still carries the last step's contact. A run that was saved before `carriers`
// was added has none, and its contact is carried by the timetable's passes from when its step
// began.
pub spec fn Progress.is_carried_by(self, pass: Pass, timetable: Timetable, now: Moment) -> Bool {
  @is_same_contact(now)
    and now < pass.end
    and if @carriers.is_empty() { timetable.can_use(pass, @began_at) } else { @carriers.has(pass) }
}

// `begin`, `confirm` and `verify` hold the time at which contact ends. A hold has no `until` if the
// timetable has no pass that will do, or the roster no shift, or if a pause is in the way.
pub type Advice = begin(Moment) | confirm(Moment) | verify(Moment) | hold(Hold) | nothing
pub data Hold { reason: HoldReason, until: Moment? }
pub Hold is Json { writes_null = true }

pub type HoldReason =
  | required_wait
  | no_contact
  | too_little_time
  | unconfirmed
  | no_shift
  | no_seat
  | paused

// Whether the step's wait, the timetable and any pause of the rollout let it begin. A stretch
// that's under way goes on for as long as its contact does, even if it has fallen behind, because
// stopping would be sure to leave the spacecraft unsafe.
pub spec fn Progress.is_ready(self, situation: Situation) -> Bool {
  Situation { procedure, timetable, is_paused, now, .. } = situation
  if @phase is not :waiting or @place >= procedure.steps.size { return false }
  step = procedure.steps[@place]
  is_under_way = @place > 0 and not step.safe_before and @contact_ends is some(end) and now < end
  now >= @arrived_at + step.wait_before_seconds * 1s
    and not (is_paused and procedure.is_safe(@place))
    and timetable.has_room(now, if is_under_way { 0s } else { procedure.longest[@place] })
}

// The rule for beginning a step. Only one that leaves a safe point needs a shift and a seat.
pub spec fn Progress.may_begin(self, situation: Situation) -> Bool {
  Situation { procedure, staffing, now, .. } = situation
  @is_ready(situation)
    and if procedure.is_safe(@place) { staffing.has_room(now, procedure.longest[@place]) }
}

// The same, once the seats that are expected to be freed by `then` have been.
pub spec fn Progress.may_begin_later(self, situation: Situation, then: Moment) -> Bool {
  Situation { procedure, staffing, .. } = situation
  @is_ready(Situation { ..situation, now: then })
    and if procedure.is_safe(@place) { staffing.will_have_room(then, procedure.longest[@place]) }
}

// The first moment from now on at which the current step is expected to be offered. A pause is
// taken to last forever.
pub fn Progress.next_begin(self, situation: Situation) -> Moment? {
  require @phase is :waiting and @is_in(situation.procedure)
  claim if result is some(begin) {
    begin >= situation.now and @may_begin_later(situation, begin)
  }

  claim every other: Moment {
    if other >= situation.now and @may_begin_later(situation, other) {
      result is some(begin) and begin <= other
    }
  }

  Situation { procedure, timetable, staffing, is_paused, now } = situation
  (earliest, needed) = (max(now, @wait_ends(procedure)), procedure.longest[@place])
  if procedure.is_safe(@place) {
    return if is_paused { none } else { timetable.first_staffed_slot(staffing, earliest, needed) }
  }

  if timetable.first_slot(earliest, 0s) is some(slot) and @is_same_contact(slot) { return slot }
  timetable.first_slot(earliest, needed)
}

// Whether this is the reason to give for a hold. A wait is named even when there's no contact.
pub spec fn Progress.is_held_for(self, reason: HoldReason, situation: Situation) -> Bool {
  Situation { procedure, timetable, staffing, is_paused, now } = situation
  if @place >= procedure.steps.size { return false }
  has_waited = now >= @arrived_at + procedure.steps[@place].wait_before_seconds * 1s
  needed = procedure.longest[@place]
  needs_staff = @is_ready(situation) and procedure.is_safe(@place)
  if @phase is :waiting and is_paused and procedure.is_safe(@place) { return reason is :paused }
  match reason {
    :paused => false
    :unconfirmed => @phase is :begun and not timetable.is_in_contact(now)
    :required_wait => @phase is :waiting and not has_waited
    :no_contact => @phase is :waiting and has_waited and not timetable.is_in_contact(now)
    :too_little_time => @phase is :waiting
      and has_waited
      and timetable.is_in_contact(now)
      and not timetable.has_room(now, needed)
    :no_shift => needs_staff and not staffing.roster.has_room(now, needed, held: 0)
    :no_seat => needs_staff
      and staffing.roster.has_room(now, needed, held: 0)
      and not staffing.has_room(now, needed)
  }
}

pub fn Progress.advise(self, situation: Situation) -> Advice {
  require @is_in(situation.procedure)
  claim (result is :begin(_)) == @may_begin(situation)
  claim (result is :confirm(_))
    == (@phase is :begun and @is_same_contact(situation.now) and situation.is_in_contact())
  claim (result is :verify(_))
    == (@phase is :begun and not @is_same_contact(situation.now) and situation.is_in_contact())
  claim if @phase is :waiting and result is :hold(hold) { hold.until == @next_begin(situation) }

  claim (result is :nothing) == (@phase is :finished | :canceled(_))
  claim if result is :hold(hold) { @is_held_for(hold.reason, situation) }

  Situation { procedure, timetable, staffing, is_paused, now } = situation
  contact = timetable.contact_end(now)
  match @phase {
    :finished | :canceled(_) => :nothing
    :begun => {
      pass_ends = contact
        else return :hold(Hold { reason: :unconfirmed, until: timetable.first_slot(now, 0s) })
      if @contact_ends is some(end) and now < end { :confirm(end) } else { :verify(pass_ends) }
    }
    :waiting => {
      until = @next_begin(situation)
      needed = procedure.longest[@place]

      // A seat that's overdue is expected to be freed now, but nobody can take it until it is.
      is_staffed =
        not procedure.is_safe(@place) or staffing.roster.admits(now, needed, staffing.held())
      if until == now and is_staffed and contact is some(end) { return :begin(end) }
      reason: HoldReason = if is_paused and procedure.is_safe(@place) {
        :paused
      } else if now < @wait_ends(procedure) {
        :required_wait
      } else if contact is none {
        :no_contact
      } else if contact is some(end) and end <= now + needed {
        :too_little_time
      } else if not staffing.roster.admits(now, needed, held: 0) {
        :no_shift
      } else {
        :no_seat
      }

      :hold(Hold { reason, until })
    }
  }
}

// An action that was refused, with what the operator should do in its place.
pub data NotNow { advice: Advice }

pub fn Progress.begin(edit self, situation: Situation) {
  require @is_in(situation.procedure)
  claim succeeds == (old self).may_begin(situation)
  claim if succeeds {
    @phase is :begun
      and @began_at == situation.now
      and @contact_ends == situation.timetable.contact_end(situation.now)
  }

  claim if succeeds {
    every pass: Pass {
      @is_carried_by(pass, situation.timetable, situation.now)
        == situation.timetable.can_use(pass, situation.now)
    }
  }

  claim if fails { self == old self }

  advice = @advise(situation)
  :begin(end) = advice else fail NotNow { advice }
  @phase = :begun
  @began_at = situation.now
  @contact_ends = end
  @carriers = situation.timetable.usable_passes(situation.now)
}

pub fn Progress.confirm(edit self, situation: Situation, reading: Reading?) {
  require @is_in(situation.procedure)
  claim succeeds
    == ((old self).phase is :begun
      and (old self).is_same_contact(situation.now)
      and situation.is_in_contact()
      and situation.procedure.steps[old @place].accepts(reading))

  claim if fails NotNow { (old self).advise(situation) is not :confirm(_) }

  claim if succeeds { @has_passed(old self, situation, reading) } else { self == old self }

  advice = @advise(situation)
  if advice is not :confirm(_) { fail NotNow { advice } }
  self = @moved_to(situation.procedure.place_after(@place, reading), situation)
}

// What an operator found on checking a step that was left unconfirmed.
pub type Finding = done(Reading?) | not_done

// The step may still be running, so nobody can tell yet that it wasn't done.
pub data TooSoon {}

// A step that was done is passed. Nobody knows when it took effect, so the next wait counts from
// now. One that wasn't done goes back to waiting, and is offered again once its stretch fits.
pub fn Progress.verify(edit self, situation: Situation, finding: Finding) {
  require @is_in(situation.procedure)
  claim succeeds
    == ((old self).advise(situation) is :verify(_) and match finding {
      :done(reading) => situation.procedure.steps[old @place].accepts(reading)
      :not_done =>
        situation.now >= @began_at + situation.procedure.steps[old @place].duration_seconds * 1s
    })

  claim if fails NotNow { (old self).advise(situation) is not :verify(_) }

  claim if succeeds and finding is :done(reading) { @has_passed(old self, situation, reading) }
  claim if succeeds and finding is :not_done {
    self == Progress { ..old self, phase: :waiting, repeats: @repeats }
      and @repeats == old @repeats + 1
  }

  // No other method lets a step begin again, so two attempts never run at once.
  claim if succeeds and @place == old @place {
    situation.now >= @began_at + situation.procedure.steps[@place].duration_seconds * 1s
  }

  claim if fails { self == old self }

  advice = @advise(situation)
  if advice is not :verify(_) { fail NotNow { advice } }
  match finding {
    :done(reading) => self = @moved_to(situation.procedure.place_after(@place, reading), situation)
    :not_done => {
      if situation.now < @not_done_from(situation.procedure) { fail TooSoon {} }
      @phase = :waiting
      @repeats += 1
    }
  }
}

pub type CantCancel = is_over | step_is_open | not_safe

// A step that has begun is settled first, or another run could repeat it without verifying it. Away
// from a safe point, an engineer has to say that the spacecraft has been made safe in some other
// way.
pub fn Progress.cancel(edit self, procedure: Procedure, now: Moment, was_made_safe: Bool) {
  claim succeeds == ((old @phase) is :waiting and (was_made_safe or procedure.is_safe(@place)))
  claim if succeeds { @phase == :canceled(now) } else { self == old self }

  // A canceled run never changes, so nobody could clear an alarm that it left.
  claim if succeeds { @is_safe(procedure) }

  if @is_over() { fail CantCancel.is_over }
  if @phase is :begun { fail CantCancel.step_is_open }
  if not was_made_safe and not procedure.is_safe(@place) { fail CantCancel.not_safe }
  @phase = :canceled(now)
}

// Whether this pass of a new timetable carries on the contact that the run had under `before`.
spec fn Progress.is_carried_on_by(
  self,
  pass: Pass,
  before: Timetable,
  timetable: Timetable,
  now: Moment,
) -> Bool {
  if not @is_same_contact(now) or not timetable.can_use(pass, now) { return false }
  pass.has_room(@began_at, 0s) or any carrier: Pass {
    @is_carried_by(carrier, before, now) and carrier.station == pass.station
  }
}

// Call this when `timetable` replaces `before`, or all contact is reported lost. The contact in
// which a step began may get shorter or longer, but once it has ended, nothing brings it back.
pub fn Progress.follow_timetable(edit self, before: Timetable, timetable: Timetable, now: Moment) {
  claim self == Progress { ..old self, contact_ends: @contact_ends, carriers: @carriers }
  claim if not (old self).is_same_contact(now) { @contact_ends is none }
  claim every later: Moment {
    if later >= now and @is_same_contact(later) { timetable.is_in_contact(later) }
  }

  // A contact that hadn't ended lasts just as long as a pass carries it on.
  claim every pass: Pass {
    @carriers.has(pass) == (old self).is_carried_on_by(pass, before, timetable, now)
  }

  claim every later: Moment {
    @is_same_contact(later) == any pass in @carriers { later < pass.end }
  }

  // So nobody has to verify a step, or leave a stretch, while its pass goes on.
  claim if (old self).is_same_contact(now) and not timetable.has_losses() {
    every pass in timetable.passes {
      if pass.start <= @began_at <= now < pass.end { @is_same_contact(now) }
    }
  }

  // That holds wherever the new timetable puts the start of that pass.
  claim every carrier: Pass {
    every pass in timetable.usable_passes(now) {
      if (old self).is_carried_by(carrier, before, now) and pass.station == carrier.station {
        @is_same_contact(now)
      }
    }
  }

  @carriers = @carriers_in(before, timetable, now)
  @contact_ends = @carriers.map(pass => pass.end).max()
}

// Call this when one station is reported lost. Unlike a new timetable, that lets no other pass take
// the contact over.
pub fn Progress.drop_lost_carriers(
  edit self,
  before: Timetable,
  timetable: Timetable,
  now: Moment,
) {
  claim self == Progress { ..old self, contact_ends: @contact_ends, carriers: @carriers }
  claim every pass: Pass {
    @carriers.has(pass)
      == ((old self).is_carried_by(pass, before, now) and not timetable.gives_up(pass))
  }

  claim every later: Moment {
    @is_same_contact(later) == any pass in @carriers { later < pass.end }
  }

  @carriers = @carriers_left(before, now).filter(pass => not timetable.is_lost(pass))
  @contact_ends = @carriers.map(pass => pass.end).max()
}

fn Progress.carriers_left(self, timetable: Timetable, now: Moment) -> List<Pass> {
  claim every pass: Pass { result.has(pass) == @is_carried_by(pass, timetable, now) }

  if not @is_same_contact(now) { return [] }
  carriers = if @carriers.is_empty() { timetable.usable_passes(@began_at) } else { @carriers }
  carriers.filter(pass => now < pass.end)
}

// A pass that's predicted from now on no longer reaches back to when the step began, so it's known
// by its station.
fn Progress.carriers_in(self, before: Timetable, timetable: Timetable, now: Moment) -> List<Pass> {
  claim every pass: Pass {
    result.has(pass) == @is_carried_on_by(pass, before, timetable, now)
  }

  if not @is_same_contact(now) { return [] }
  carriers = @carriers_left(before, now)
  prove every carrier in carriers { @is_carried_by(carrier, before, now) }
  stations = Set.of(carriers.map(pass => pass.station))
  timetable.usable_passes(now).filter(pass => {
    pass.start <= @began_at < pass.end or stations.has(pass.station)
  })
}

fn Progress.moved_to(take self, place: Size, situation: Situation) -> Progress {
  phase: Phase = if place == situation.procedure.end() { :finished } else { :waiting }
  Progress { ..self, place, arrived_at: situation.now, phase, repeats: 0 }
}

// Whether this is where the reading leads from the step that `before` was at, with the next wait
// counting from now.
spec fn Progress.has_passed(
  self,
  before: Progress,
  situation: Situation,
  reading: Reading?,
) -> Bool {
  Situation { procedure, now, .. } = situation
  leads_to(procedure.steps, before.place, reading, @place)
    and procedure.exits[before.place].has(@place)
    and @repeats == 0
    and @arrived_at == now
    and @contact_ends == before.contact_ends
    and if @place == procedure.steps.size { @phase is :finished } else { @phase is :waiting }
}

// Whatever the readings turn out to be, a stretch that's offered at a safe point, or resumed after
// its contact ended, is over before the pass is.
pub proof fn offered_stretch_ends_in_contact(
  progress: Progress,
  situation: Situation,
  path: [Size],
) {
  spec procedure = situation.procedure
  spec now = situation.now

  require progress.is_in(procedure),
    progress.is_safe(procedure) or not progress.is_same_contact(now)
  require procedure.is_branch(path), path[0] == progress.place

  claim if progress.advise(situation) is :begin(_) {
    any pass in situation.timetable.passes {
      pass.start <= now and now + procedure.time_along(path) < pass.end
    }
  }

  no_branch_is_longer(procedure, path)
}

// Short of a safe point, and while the stretch's contact lasts, only a required wait stops a step,
// even in a rollout that's paused.
pub proof fn stretch_is_never_abandoned(progress: Progress, situation: Situation) {
  spec procedure = situation.procedure

  require progress.is_in(procedure), progress.phase is :waiting, not progress.is_safe(procedure)
  require progress.is_same_contact(situation.now), situation.is_in_contact()

  claim progress.advise(situation) is :begin(_) or situation.now < progress.wait_ends(procedure)
}

// Whatever the readings turn out to be, a stretch that's offered at a safe point is over before the
// operators go home, and one of them is free to attend to it.
pub proof fn offered_stretch_is_attended(progress: Progress, situation: Situation, path: [Size]) {
  spec procedure = situation.procedure
  spec staffing = situation.staffing

  require progress.is_in(procedure), progress.is_safe(procedure)
  require procedure.is_branch(path), path[0] == progress.place

  claim if staffing.roster.shifts is some(shifts) and progress.advise(situation) is :begin(_) {
    any shift in shifts {
      shift.start <= situation.now
        and situation.now + procedure.time_along(path) < shift.end
        and staffing.freed_at.size < shift.seats
    }
  }

  no_branch_is_longer(procedure, path)
}

// A spacecraft that isn't safe gets the same advice under any roster or none, whoever has the
// seats.
pub proof fn unsafe_run_ignores_the_roster(
  progress: Progress,
  situation: Situation,
  other: Staffing,
) {
  require progress.is_in(situation.procedure), not progress.is_safe(situation.procedure)
  claim progress.advise(situation) == progress.advise(Situation { ..situation, staffing: other })
}

// A paused rollout takes no spacecraft away from a safe point.
pub proof fn pause_starts_no_new_work(progress: Progress, situation: Situation) {
  require progress.is_in(situation.procedure), situation.is_paused
  require progress.phase is :waiting, progress.is_safe(situation.procedure)
  claim progress.advise(situation) == :hold(Hold { reason: :paused, until: none })
}

// A spacecraft that isn't safe gets the same advice whether or not its rollout is paused. So does
// one whose run is over.
pub proof fn unsafe_run_ignores_a_pause(progress: Progress, situation: Situation) {
  require progress.is_in(situation.procedure)
  require progress.is_over() or not progress.is_safe(situation.procedure)
  claim progress.advise(Situation { ..situation, is_paused: true })
    == progress.advise(Situation { ..situation, is_paused: false })
}
