// What a run's operator should do next.
part of progress

// `begin`, `confirm` and `verify` hold the time at which contact ends. A hold has no `until` if the
// timetable has no pass that will do, or the roster no shift, or if a pause is in the way.
pub type Advice = begin(Moment) | confirm(Moment) | verify(Moment) | hold(Hold) | nothing
pub data Hold { reason: HoldReason, until: Moment? }
pub Hold is Json { writes_null = true }

pub type HoldReason =
  | required_wait
  | no_contact
  | too_little_time
  | unconfirmed
  | no_shift
  | no_seat
  | paused

// Whether the step's wait, the timetable and any pause of the rollout let it begin. A stretch
// that's under way goes on for as long as its contact does, even if it has fallen behind, because
// stopping would be sure to leave the spacecraft unsafe.
pub spec fn Progress.is_ready(self, situation: Situation) -> Bool {
  Situation { procedure, timetable, is_paused, now, .. } = situation
  if @phase is not :waiting or @place >= procedure.steps.size { return false }
  step = procedure.steps[@place]
  is_under_way = @place > 0 and not step.safe_before and @contact_ends is some(end) and now < end
  now >= @arrived_at + step.wait_before_seconds * 1s
    and not (is_paused and procedure.is_safe(@place))
    and timetable.has_room(now, if is_under_way { 0s } else { procedure.longest[@place] })
}

// The rule for beginning a step. Only one that leaves a safe point needs a shift and a seat.
pub spec fn Progress.may_begin(self, situation: Situation) -> Bool {
  Situation { procedure, staffing, now, .. } = situation
  @is_ready(situation)
    and if procedure.is_safe(@place) { staffing.has_room(now, procedure.longest[@place]) }
}

// The same, once the seats that are expected to be freed by `then` have been.
pub spec fn Progress.may_begin_later(self, situation: Situation, then: Moment) -> Bool {
  Situation { procedure, staffing, .. } = situation
  @is_ready(Situation { ..situation, now: then })
    and if procedure.is_safe(@place) { staffing.will_have_room(then, procedure.longest[@place]) }
}

// The first moment from now on at which the current step is expected to be offered. A pause is
// taken to last forever.
pub fn Progress.next_begin(self, situation: Situation) -> Moment? {
  require @phase is :waiting and @is_in(situation.procedure)
  claim if result is some(begin) {
    begin >= situation.now and @may_begin_later(situation, begin)
  }

  claim every other: Moment {
    if other >= situation.now and @may_begin_later(situation, other) {
      result is some(begin) and begin <= other
    }
  }

  Situation { procedure, timetable, staffing, is_paused, now } = situation
  (earliest, needed) = (max(now, @wait_ends(procedure)), procedure.longest[@place])
  if procedure.is_safe(@place) {
    return if is_paused { none } else { timetable.first_staffed_slot(staffing, earliest, needed) }
  }

  if timetable.first_slot(earliest, 0s) is some(slot) and @is_same_contact(slot) { return slot }
  timetable.first_slot(earliest, needed)
}

// Whether this is the reason to give for a hold. A wait is named even when there's no contact.
pub spec fn Progress.is_held_for(self, reason: HoldReason, situation: Situation) -> Bool {
  Situation { procedure, timetable, staffing, is_paused, now } = situation
  if @place >= procedure.steps.size { return false }
  has_waited = now >= @arrived_at + procedure.steps[@place].wait_before_seconds * 1s
  needed = procedure.longest[@place]
  needs_staff = @is_ready(situation) and procedure.is_safe(@place)
  if @phase is :waiting and is_paused and procedure.is_safe(@place) { return reason is :paused }
  match reason {
    :paused => false
    :unconfirmed => @phase is :begun and not timetable.is_in_contact(now)
    :required_wait => @phase is :waiting and not has_waited
    :no_contact => @phase is :waiting and has_waited and not timetable.is_in_contact(now)
    :too_little_time => @phase is :waiting
      and has_waited
      and timetable.is_in_contact(now)
      and not timetable.has_room(now, needed)
    :no_shift => needs_staff and not staffing.roster.has_room(now, needed, held: 0)
    :no_seat => needs_staff
      and staffing.roster.has_room(now, needed, held: 0)
      and not staffing.has_room(now, needed)
  }
}

pub fn Progress.advise(self, situation: Situation) -> Advice {
  require @is_in(situation.procedure)
  claim (result is :begin(_)) == @may_begin(situation)
  claim (result is :confirm(_))
    == (@phase is :begun and @is_same_contact(situation.now) and situation.is_in_contact())
  claim (result is :verify(_))
    == (@phase is :begun and not @is_same_contact(situation.now) and situation.is_in_contact())
  claim if @phase is :waiting and result is :hold(hold) { hold.until == @next_begin(situation) }

  claim (result is :nothing) == (@phase is :finished | :canceled(_))
  claim if result is :hold(hold) { @is_held_for(hold.reason, situation) }

  Situation { procedure, timetable, staffing, is_paused, now } = situation
  contact = timetable.contact_end(now)
  match @phase {
    :finished | :canceled(_) => :nothing
    :begun => {
      pass_ends = contact
        else return :hold(Hold { reason: :unconfirmed, until: timetable.first_slot(now, 0s) })
      if @contact_ends is some(end) and now < end { :confirm(end) } else { :verify(pass_ends) }
    }
    :waiting => {
      until = @next_begin(situation)
      needed = procedure.longest[@place]

      // A seat that's overdue is expected to be freed now, but nobody can take it until it is.
      is_staffed =
        not procedure.is_safe(@place) or staffing.roster.admits(now, needed, staffing.held())
      if until == now and is_staffed and contact is some(end) { return :begin(end) }
      reason: HoldReason = if is_paused and procedure.is_safe(@place) {
        :paused
      } else if now < @wait_ends(procedure) {
        :required_wait
      } else if contact is none {
        :no_contact
      } else if contact is some(end) and end <= now + needed {
        :too_little_time
      } else if not staffing.roster.admits(now, needed, held: 0) {
        :no_shift
      } else {
        :no_seat
      }

      :hold(Hold { reason, until })
    }
  }
}
