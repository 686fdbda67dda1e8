// Values that several modules' tests start from. Times are in seconds since 1970.
import ./procedure { Procedure }
import ./readings { YesNo }
import ./roster { Roster, Shift }
import ./situation { Situation }
import ./staffing { Staffing }
import ./steps { Step }
import ./timetable { Pass, Timetable }

pub fn at(seconds: Int) -> Moment { Moment.from_seconds(seconds) }

pub fn timetable_of(spans: [(Int, Int)]) -> Timetable {
  passes = spans.map(((start, end)) => Pass { station: "Svalbard", start: at(start), end: at(end) })
  var timetable = Timetable.new()
  timetable.replace_passes(passes, at(0))
  timetable
}

// Each shift is its start, its end and its seats.
pub fn roster_of(shifts: [(Int, Int, Int)]) -> Roster {
  Roster.new(shifts.map(((start, end, seats)) => Shift { start: at(start), end: at(end), seats }))
}

const no_roster = Staffing(Roster.unlimited())

// There's no roster and no pause.
pub fn situation_of(procedure: Procedure, timetable: Timetable, now: Moment) -> Situation {
  Situation { procedure, timetable, staffing: no_roster, is_paused: false, now }
}

pub fn step(name: Str, seconds: Int) -> Step {
  Step { name, instruction: "Do {name}.", duration_seconds: seconds }
}

// The shortest stretch that can be left unsafe: a valve is opened and then closed, with no safe
// point between.
pub fn valve() -> List<Step> { [step("open", 30), step("close", 30)] }

// Heats for ten minutes, which is safe, and then vents, which isn't. The stretch from "open" takes
// 110 s if the valve closes, and 200 s if it has to be forced.
pub fn venting() -> List<Step> {
  [
    step("heat", 30),
    Step { ..step("open", 20), wait_before_seconds: 600, safe_before: true },
    Step {
      ..step("close", 30),
      wait_before_seconds: 60,
      reading: :yes_no(YesNo { if_yes: "report" }),
    },
    step("force", 90),
    Step { ..step("report", 10), safe_before: true },
  ]
}
