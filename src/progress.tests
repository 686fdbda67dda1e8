import ./readings { BadReading }
import ./samples { at, situation_of, timetable_of, venting }

// A run of the sample procedure, with times in seconds.
type Flight { procedure: Procedure, timetable: Timetable, progress: Progress }

fn flight(spans: [(Int, Int)]) -> Flight {
  procedure = Procedure.new("Vent", venting())
  Flight { procedure, timetable: timetable_of(spans), progress: Progress.new(at(0)) }
}

fn Flight.advice(self, now: Moment) -> Advice {
  @progress.advise(situation_of(@procedure, @timetable, now))
}

fn Flight.begin(edit self, now: Int) {
  @progress.begin(situation_of(@procedure, @timetable, at(now)))
}

fn Flight.confirm(edit self, now: Int, reading: Reading? = none) {
  @progress.confirm(situation_of(@procedure, @timetable, at(now)), reading)
}

fn Flight.verify(edit self, now: Int, finding: Finding) {
  @progress.verify(situation_of(@procedure, @timetable, at(now)), finding)
}

// The heater is confirmed at 30, so its wait ends at 630.
fn heated(spans: [(Int, Int)]) -> Flight {
  var run = flight(spans)
  run.begin(0)
  run.confirm(30)
  run
}

fn hold(reason: HoldReason, until: Int?) -> Advice { :hold(Hold { reason, until: until.map(at) }) }

test "nothing begins outside a pass" {
  var run = flight([(100, 200)])
  expect run.advice(at(99)) == hold(:no_contact, 100)
  expect run.begin(99) fails NotNow { .. }
  expect run.advice(at(100)) == :begin(at(200))
  expect run.advice(at(200)) == hold(:no_contact, none)
}

test "a stretch is held unless its longest branch ends before contact does" {
  // The short branch would fit in the second pass, and the long one would end just as it does.
  run = heated([(0, 100), (1000, 1200), (2000, 2201)])
  expect run.advice(at(1000)) == hold(:too_little_time, 2000)
  expect run.advice(at(2001) - 1ms) == :begin(at(2201))
  expect run.advice(at(2001)) == hold(:too_little_time, none)
}

test "a wait runs on between passes, and ends exactly on time" {
  run = heated([(0, 100), (600, 1200)])
  expect run.advice(at(30)) == hold(:required_wait, 630)
  expect run.advice(at(630) - 1ms) == hold(:required_wait, 630)
  expect run.advice(at(630)) == :begin(at(1200))
}

test "a stretch that has fallen behind goes on while its contact lasts" {
  var run = heated([(0, 100), (1000, 1201), (2000, 2100), (3000, 3600)])
  run.begin(1000)
  run.confirm(1100)
  expect run.advice(at(1100)) == hold(:required_wait, 1160)
  expect run.advice(at(1200)) == :begin(at(1201))

  // After that, what's left has to fit a pass.
  expect not run.progress.is_safe(run.procedure)
  expect run.advice(at(2000)) == hold(:too_little_time, 3000)
}

test "a run follows its readings to the end" {
  var run = heated([(0, 2000)])
  run.begin(630)
  run.confirm(650)
  run.begin(710)
  expect run.confirm(740) fails BadReading.missing
  run.confirm(740, :yes_no(true))
  expect run.confirm(741) fails NotNow { advice: :begin(_) }
  run.begin(741)
  expect run.begin(742) fails NotNow { advice: :confirm(_) }
  run.confirm(750)
  expect run.progress.phase is :finished and run.advice(at(751)) is :nothing
}

test "a step that outlasts its contact can only be verified, and only in contact" {
  var run = flight([(0, 100), (100, 200), (1000, 1200)])
  run.begin(0)
  expect run.verify(99, :not_done) fails NotNow { advice: :confirm(_) }
  expect run.confirm(each(100, 200, 1000)) fails NotNow { .. }
  expect run.begin(each(100, 1000)) fails NotNow { advice: :verify(_) }
  expect run.advice(at(200)) == hold(:unconfirmed, 1000)
  expect run.verify(200, :done(none)) fails NotNow { advice: :hold(_) }
  expect not run.progress.is_safe(run.procedure)
}

test "after a step is verified as done, the next wait counts from then" {
  var run = flight([(0, 100), (1000, 2000)])
  run.begin(0)
  run.verify(1010, :done(none))
  expect run.advice(at(1010)) == hold(:required_wait, 1610)
}

test "a step that's verified as not done is repeated once its stretch fits" {
  var run = heated([(0, 1000), (2000, 2200), (3000, 3600)])
  run.begin(700)
  run.verify(2000, :not_done)
  expect run.progress.is_safe(run.procedure) and run.progress.attempt() == 2
  expect run.advice(at(2000)) == hold(:too_little_time, 3000)
  run.begin(3000)
  run.confirm(3020)
  expect run.progress.attempt() == 1
}
