// new_timetables.tests and stations.tests have the scenes for runs that this build saves.
import ../samples { at }

fn Flight.upload(edit self, now: Int, station: Str, end: Int) {
  before = @timetable
  @timetable.replace_passes([Pass { station, start: at(now), end: at(end) }], at(now))
  @progress.follow_timetable(before, @timetable, at(now))
}

test "a run that was saved without its carriers keeps its contact over the same station" {
  var run = flight([(0, 600)])
  run.progress = Progress {
    arrived_at: at(0),
    phase: :begun,
    began_at: at(100),
    contact_ends: at(600),
  }

  (station, due) = each(("Svalbard", Advice.confirm(at(700))), ("Troll", Advice.verify(at(700))))
  run.upload(110, station, 700)
  expect run.advice(at(110)) == due
}

test "a run that was saved without its carriers keeps its contact over a station that isn't lost" {
  var run = flight([(0, 600)])
  troll = Pass { station: "Troll", start: at(0), end: at(200) }
  run.timetable.replace_passes(run.timetable.passes + [troll], at(0))
  run.begin(100)
  run.progress.carriers = []

  before = run.timetable
  run.timetable.lose_station("Svalbard", at(110))
  run.progress.drop_lost_carriers(before, run.timetable, at(110))
  expect run.advice(at(110)) == :confirm(at(200))
}
