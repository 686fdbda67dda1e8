import ./samples { at, roster_of, situation_of, timetable_of, venting }
import ./procedure

fn between(earliest: Int?, latest: Int?, exact: Bool = true) -> Forecast {
  Forecast { earliest: earliest.map(at), latest: latest.map(at), exact }
}

// The forecast at `now` for the sample procedure, whose first step began at 0.
fn once_begun(spans: [(Int, Int)], now: Int) -> Forecast? {
  (procedure, timetable) = (procedure.Procedure.new("Vent", venting()), timetable_of(spans))
  var progress = Progress.new(at(0))
  progress.begin(situation_of(procedure, timetable, at(0)))
  of(progress, situation_of(procedure, timetable, at(now)), active_runs: 1)
}

test "a slow branch can push the last stretch to another pass, or off the timetable" {
  expect once_begun([(0, 100), (1000, 1205), (2000, 2100)], 10) == between(1120, 2010)
  expect once_begun([(0, 100), (1000, 1205)], 10) == between(1120, none)
}

test "a step that's overdue delays the finish" {
  expect once_begun([(0, 2000)], 30) == between(750, 840)
  expect once_begun([(0, 2000)], 50) == between(770, 860)
}

test "an unconfirmed step may have been done, or may have to be repeated" {
  expect once_begun([(0, 100), (1000, 3000)], 500) == between(1720, 1840)
  expect once_begun([(0, 100)], 500) == between(none, none)
}

test "all of them finish when the last does" {
  expect of_all([]) is none
  expect of_all([between(1, 9), between(3, 5)]) == between(3, 9)
  expect of_all([between(1, none), between(3, 5)]) == between(3, none)
  expect of_all([between(1, 2, exact: false), between(3, 5)]) == between(3, 5, exact: false)
  expect of_all([between(3, 5), between(1, 2, exact: false)]) == between(3, 5, exact: false)
}

test "a stretch whose first step is overdue may still finish in this pass by its quicker branch" {
  procedure = procedure.Procedure.new("Vent", copy venting()[1..])
  timetable = timetable_of([(600, 810), (2000, 2600)])
  var progress = Progress.new(at(0))
  progress.begin(situation_of(procedure, timetable, at(600)))
  expect of(progress, situation_of(procedure, timetable, at(650)), active_runs: 1)
    == between(750, 2210, exact: false)
}

test "a first step that may be cut off and repeated may have to wait for the next shift" {
  procedure = procedure.Procedure.new("Open", [samples.step("open", 30)])
  (before, timetable) = (timetable_of([(0, 100)]), timetable_of([(0, 20), (200, 300), (900, 1000)]))
  var progress = Progress.new(at(0))
  progress.begin(situation_of(procedure, before, at(0)))
  progress.follow_timetable(before, timetable, at(10))
  staffing = Staffing(roster_of([(0, 100, 1), (900, 1000, 1)]))
  situation = Situation { ..situation_of(procedure, timetable, at(10)), staffing }
  expect of(progress, situation, active_runs: 1) == between(200, 930, exact: false)
}
