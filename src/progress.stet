// One satellite's place in a procedure, and what its operator should do next.
//
// Nothing has to run when a pass or a wait ends. Each answer follows from what's stored and the
// time.
part progress/actions, progress/advice, progress/contact, progress/promises

import json { Json }
import server/store
import ./procedure { no_branch_is_longer, Procedure }
import ./readings { Reading }
import ./situation { Situation }
import ./staffing { Staffing }
import ./steps { leads_to, Step }
import ./timetable { Pass, Timetable }

// A step stays `begun` until it's confirmed or verified.
pub type Phase = waiting | begun | finished | canceled(Moment)

pub type Progress {
  pub readonly place: Size = 0,
  pub readonly arrived_at: Moment,  // when the previous step was passed, or the run was started
  pub readonly phase: Phase = :waiting,
  pub readonly repeats: Int = 0,  // how many times this step has been verified as not done
  pub readonly began_at: Moment,  // when a step last began
  pub readonly contact_ends: Moment? = none,  // the end of the contact in which it did

  // The passes that have carried that contact since the last begin, new timetable or loss.
  pub readonly carriers: List<Pass> = [],
}
  // Nothing else passes a step, restarts a wait or forgets that a step began.
  claim every method except [confirm, verify] {
    @place == old @place
      and @repeats == old @repeats
      and @arrived_at == old @arrived_at
      and if (old @phase) is :begun { @phase == old @phase }
  }
  // Nothing else changes a step's contact.
  claim every method except [begin, follow_timetable, drop_lost_carriers] {
    @contact_ends == old @contact_ends and @carriers == old @carriers
  }
  // Nothing else begins a step.
  claim every method except [begin] {
    @began_at == old @began_at and if @phase is :begun { @phase == old @phase }
  }

pub Progress is store.Row

pub fn Progress.new(now: Moment) -> Progress {
  claim result.place == 0 and result.arrived_at == now and result.phase is :waiting
  claim result.repeats == 0 and result.contact_ends is none

  Progress { arrived_at: now, began_at: now }
}

pub fn Progress.is_over(self) -> Bool { @phase is :finished | :canceled(_) }

// Whether this could be a place in that procedure.
pub fn Progress.is_in(self, procedure: Procedure) -> Bool { @is_over() or @place < procedure.end() }

// Which try at the current step this is, counting from 1.
pub fn Progress.attempt(self) -> Int { @repeats + 1 }

// The step that's next or in progress.
pub fn Progress.step(self, procedure: Procedure) -> read Step? {
  if @is_over() { none } else { procedure.steps[@place] }
}

// Whether the spacecraft can be left as it is. A run is only canceled at a safe point, or once an
// engineer has made it safe.
pub fn Progress.is_safe(self, procedure: Procedure) -> Bool {
  claim result == match @phase {
    :begun => false
    :canceled(_) => true
    :waiting | :finished => procedure.is_safe(@place)
  }

  @phase is :canceled(_) or (@phase is not :begun and procedure.is_safe(@place))
}

// When the required wait before the current step ends.
pub fn Progress.wait_ends(self, procedure: Procedure) -> Moment {
  claim result == @arrived_at + (procedure.steps.get(@place)?.wait_before_seconds else 0) * 1s

  @arrived_at + procedure.wait_at(@place)
}

// A run keeps its seat through a required wait, but not once its contact has ended.
pub fn Progress.holds_seat(self, procedure: Procedure, now: Moment) -> Bool {
  claim result
    == (now < (@contact_ends else now)
      and (@phase is :begun or (@phase is :waiting and not procedure.is_safe(@place))))

  not @is_over() and not @is_safe(procedure) and @is_same_contact(now)
}

// When the stated time of the step in progress is up. Until then, it may still take effect.
pub fn Progress.not_done_from(self, procedure: Procedure) -> Moment {
  @began_at + procedure.steps[@place].duration()
}

// When the step in progress is expected to end. One that's overdue is taken to end now.
pub fn Progress.step_ends(self, procedure: Procedure, now: Moment) -> Moment {
  max(now, @not_done_from(procedure))
}

// When the run is expected to free its seat, or none if it holds none.
pub fn Progress.frees_seat_at(self, procedure: Procedure, now: Moment) -> Moment? {
  claim (result is not none) == @holds_seat(procedure, now)

  if not @holds_seat(procedure, now) { return none }
  begin = if @phase is :begun {
    @step_ends(procedure, now) - procedure.steps[@place].duration()
  } else {
    max(now, @wait_ends(procedure))
  }

  @contact_ends.map(end => min(end, begin + procedure.longest[@place]))
}
