// Advice in the form that an operator is sent it.
import json { Json }
import ./procedure { Procedure }
import ./progress { Hold, Progress }
import ./timetable { Timetable }

pub type Guidance =
  | begin(Offer)
  | confirm(Contact)
  | verify(Contact)
  | hold(Hold)
  | finished(Ended)
  | canceled(Ended)

pub Guidance is Json { tag = :member("action") }

// `at_risk` warns that a stretch has fallen behind, so that its longest branch no longer fits.
pub data Offer { contact_ends: Moment, safe_point_by: Moment, at_risk: Bool }
pub data Contact { contact_ends: Moment }
pub data Ended { at: Moment }

pub fn of(progress: Progress, procedure: Procedure, timetable: Timetable, now: Moment) -> Guidance {
  match progress.advise(procedure, timetable, now) {
    :begin(contact_ends) => {
      safe_point_by = now + procedure.longest[progress.place]
      :begin(Offer { contact_ends, safe_point_by, at_risk: safe_point_by >= contact_ends })
    }
    :confirm(contact_ends) => :confirm(Contact { contact_ends })
    :verify(contact_ends) => :verify(Contact { contact_ends })
    :hold(hold) => :hold(hold)
    :nothing => if progress.phase is :canceled(at) {
      :canceled(Ended { at })
    } else {
      :finished(Ended { at: progress.arrived_at })
    }
  }
}
