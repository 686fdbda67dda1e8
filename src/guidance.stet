// Advice in the form that an operator is sent it.
import json { Json }
import ./procedure { longest_branch, no_branch_is_longer }
import ./progress { Hold, Progress }
import ./situation { Situation }
import ./staffing { Staffing }

pub type Guidance =
  | begin(Offer)
  | confirm(ToConfirm)
  | verify(ToVerify)
  | hold(Hold)
  | finished(Ended)
  | canceled(Ended)

pub Guidance is Json { tag = :member("action") }

// `at_risk` warns that a stretch has fallen behind, so that its longest branch no longer fits.
pub data Offer { contact_ends: Moment, safe_point_by: Moment, at_risk: Bool }

// From `confirm_before` on, the longest branch after this step no longer fits. It may be past.
pub data ToConfirm { contact_ends: Moment, confirm_before: Moment }
pub data ToVerify { contact_ends: Moment, not_done_from: Moment }
pub data Ended { at: Moment }

pub fn of(progress: Progress, situation: Situation) -> Guidance {
  require progress.is_in(situation.procedure)
  claim (result is :begin(_)) == progress.may_begin(situation)
  claim (result is :confirm(_)) == (progress.advise(situation) is :confirm(_))
  claim (result is :verify(_)) == (progress.advise(situation) is :verify(_))
  claim (result is :finished(_)) == (progress.phase is :finished)
  claim (result is :canceled(_)) == (progress.phase is :canceled(_))

  spec pass_ends = situation.timetable.contact_end(situation.now)
  claim match result {
    :begin(offer) => {
      needed = situation.procedure.longest[progress.place]
      offer.contact_ends == pass_ends
        and offer.safe_point_by == situation.now + needed
        and offer.at_risk == not situation.timetable.has_room(situation.now, needed)
    }
    :confirm(due) => due.contact_ends == progress.contact_ends
    :verify(due) => due.contact_ends == pass_ends
      and due.not_done_from
        == progress.began_at + situation.procedure.steps[progress.place].duration_seconds * 1s
    :hold(hold) => progress.is_held_for(hold.reason, situation)
    :finished(ended) => ended.at == progress.arrived_at
    :canceled(ended) => progress.phase == :canceled(ended.at)
  }

  Situation { procedure, now, .. } = situation
  match progress.advise(situation) {
    :begin(contact_ends) => {
      safe_point_by = now + procedure.longest[progress.place]
      :begin(Offer { contact_ends, safe_point_by, at_risk: safe_point_by >= contact_ends })
    }
    :confirm(contact_ends) => {
      rest = procedure.longest[progress.place] - procedure.steps[progress.place].duration()
      :confirm(ToConfirm { contact_ends, confirm_before: contact_ends - rest })
    }
    :verify(contact_ends) =>
      :verify(ToVerify { contact_ends, not_done_from: progress.not_done_from(procedure) })
    :hold(hold) => :hold(hold)
    :nothing => if progress.phase is :canceled(at) {
      :canceled(Ended { at })
    } else {
      :finished(Ended { at: progress.arrived_at })
    }
  }
}

// An operator who comes back when a hold ends has something to do, and one who comes sooner hasn't.
// If the hold has no `until`, there's nothing to do until the timetable, the roster or the pause
// changes. That supposes that nobody takes a seat meanwhile, and that each is freed when it's
// expected to be.
pub proof fn hold_ends_when_it_says(
  progress: Progress,
  situation: Situation,
  later: Moment,
  later_staffing: Staffing,
) {
  require progress.is_in(situation.procedure), situation.now <= later
  require later_staffing.roster == situation.staffing.roster
  require later_staffing.held() == situation.staffing.held_at(later)

  spec then = of(progress, Situation { ..situation, staffing: later_staffing, now: later })
  claim if of(progress, situation) is :hold(hold) {
    if hold.until is some(until) and later >= until {
      if later == until { then is :begin(_) | :confirm(_) | :verify(_) }
    } else {
      then is :hold(_)
    }
  }
}

// Unless an operator is warned, no readings can take the stretch to the end of the contact that
// they're shown. And a stretch is never offered at risk from a safe point.
pub proof fn offer_warns_of_any_overrun(progress: Progress, situation: Situation, path: [Size]) {
  spec procedure = situation.procedure
  spec now = situation.now

  require progress.is_in(procedure), procedure.is_branch(path), path[0] == progress.place

  claim if of(progress, situation) is :begin(offer) {
    now + procedure.time_along(path) <= offer.safe_point_by
      and (offer.at_risk or now + procedure.time_along(path) < offer.contact_ends)
      and not (offer.at_risk and progress.is_safe(procedure))
  }

  no_branch_is_longer(procedure, path)
}

// If an operator confirms before the time that they're given, no readings can take the rest of the
// stretch to the end of the contact that they're shown. If they're any later, some do.
pub proof fn confirming_in_time_leaves_room(
  progress: Progress,
  situation: Situation,
  confirmed: Moment,
  path: [Size],
) {
  spec procedure = situation.procedure

  require progress.is_in(procedure), procedure.is_branch(path), path[0] == progress.place

  spec rest = procedure.time_along(path) - procedure.steps[progress.place].duration_seconds * 1s
  claim if of(progress, situation) is :confirm(due) {
    if confirmed < due.confirm_before {
      confirmed + rest < due.contact_ends
    } else if path == longest_branch(procedure, progress.place) {
      confirmed + rest >= due.contact_ends
    }
  }

  no_branch_is_longer(procedure, path)
}
