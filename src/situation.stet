// All that decides what a run may do, apart from the run's own progress.
import ./procedure { Procedure }
import ./staffing { Staffing }
import ./timetable { Timetable }

// This borrows its parts, since they can be large. `State.read_situation` gathers them for a stored
// run.
pub data Situation {
  procedure: read Procedure,
  timetable: read Timetable,  // its satellite's
  staffing: read Staffing,
  is_paused: Bool,  // whether its rollout is
  now: Moment,
}

pub spec fn Situation.is_in_contact(self) -> Bool { @timetable.is_in_contact(@now) }
