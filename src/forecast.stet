// When a run will finish, if each step takes its stated time and begins as soon as it's offered.
// That allows for the shifts, but not for other runs. A pause is taken to last forever.
import json { Json }
import ./progress { Progress }
import ./situation { Situation }
import ./staffing { Staffing }

// When something happens, by the quickest branches and by the slowest. None means that the passes
// or the shifts run out first, or a pause holds the run, so it's later than any time. If it isn't
// `exact`, they're only bounds.
pub data Forecast { earliest: Moment?, latest: Moment?, exact: Bool }
pub Forecast is Json { writes_null = true }

fn exactly(when: Moment?) -> Forecast { Forecast { earliest: when, latest: when, exact: true } }

pub fn sooner(a: Moment?, b: Moment?) -> Moment? { min(a else return b, b else return a) }

pub fn later(a: Moment?, b: Moment?) -> Moment? { max(try a, try b) }

// When it happens, if it could come about in this way or the other.
fn Forecast.either(self, other: Forecast) -> Forecast {
  Forecast {
    earliest: sooner(@earliest, other.earliest),
    latest: later(@latest, other.latest),
    exact: @exact and other.exact,
  }
}

// When all of them have happened, or none if the list is empty.
pub fn of_all(forecasts: [Forecast]) -> Forecast? {
  var last = try forecasts.first()
  for other in forecasts {
    last.earliest = later(last.earliest, other.earliest)
    last.latest = later(last.latest, other.latest)
    last.exact = last.exact and other.exact
  }

  last
}

fn Forecast.map(self, f: fn(Moment) -> Moment?) -> Forecast {
  Forecast {
    earliest: if @earliest is some(time) { f(time) } else { none },
    latest: if @latest is some(time) { f(time) } else { none },
    exact: @exact,
  }
}

// Returns none for a run that was canceled. `active_runs` counts all of the team's that aren't
// over.
pub fn of(progress: Progress, situation: Situation, active_runs: Size) -> Forecast? {
  match progress.phase {
    :canceled(_) => none
    :finished => exactly(progress.arrived_at)
    :waiting | :begun => {
      roster = situation.staffing.roster
      no_seats_held = Staffing(roster)
      by_itself = Situation { ..situation, staffing: no_seats_held }
      alone = finish(first_steps(progress, by_itself), by_itself)

      // Other runs can only delay this one, so `earliest` is still a bound.
      if roster.is_short_of_seats(active_runs, situation.now) {
        Forecast { ..alone, latest: none, exact: false }
      } else {
        alone
      }
    }
  }
}

// The places that the run may go on from, and when it does so at each.
fn first_steps(progress: Progress, situation: Situation) -> List<(Size, Forecast)> {
  Situation { procedure, timetable, now, .. } = situation
  place = progress.place
  if progress.phase is :waiting {
    begin = progress.next_begin(situation) else return [(place, exactly(none))]
    contact_ends = timetable.contact_end(begin) else panic("a step begins in contact")
    return [(place, begin_bounds(place, begin, contact_ends, situation))]
  }

  // A step that's overdue is taken to end as soon as there's contact.
  contact = timetable.first_slot(now, 0s) else return [(place, exactly(none))]
  step_ends = progress.step_ends(procedure, contact)
  if progress.contact_ends is some(contact_ends) and step_ends < contact_ends {
    begin = step_ends - procedure.steps[place].duration()
    return [(place, begin_bounds(place, begin, contact_ends, situation))]
  }

  // A step that's cut off still takes its time. It's verified in the first contact after that, and
  // then it's either repeated or passed. Until it's cut off, its stretch counts as behind.
  verified = Forecast {
    ..exactly(timetable.first_slot(step_ends, 0s)),
    exact: not progress.is_same_contact(contact),
  }

  var ways = List<(Size, Forecast)>()
  for (to, wait) in [(place, 0s)] + procedure.exits[place].map(it => (it, procedure.wait_at(it))) {
    when = verified.map(time => next_start(to, time + wait, situation))
    ways.push((to, when))
  }

  ways
}

// The times to count from, for a step that began or will begin at `begin`. That's exactly `begin`
// if the rest of its stretch fits the contact.
//
// A stretch that has fallen behind may be cut off at any step that's still to begin. Its forecast
// is then only a bound: at best it's never cut off, and at worst all that's left of it is done
// again. If that's from its safe point, it needs a shift again too.
fn begin_bounds(
  place: Size,
  begin: Moment,
  contact_ends: Moment,
  situation: Situation,
) -> Forecast {
  needed = situation.procedure.longest[place]
  if begin + needed < contact_ends { return exactly(begin) }

  // It can only be cut off short of a safe point, where a pause doesn't hold it.
  latest = next_start(place, begin + needed, Situation { ..situation, is_paused: false })
  Forecast { earliest: begin, latest, exact: false }
}

// When a run that's ready at a place can begin a stretch there. The end needs no contact, and a
// pause doesn't hold it.
fn next_start(place: Size, ready: Moment, situation: Situation) -> Moment? {
  Situation { procedure, timetable, staffing, is_paused, .. } = situation
  if place == procedure.end() {
    ready
  } else if not procedure.is_safe(place) {
    timetable.first_slot(ready, procedure.longest[place])
  } else if is_paused {
    none
  } else {
    timetable.first_staffed_slot(staffing, ready, procedure.longest[place])
  }
}

// Reaching a place later never lets a run leave it sooner. So it's enough to keep the first and the
// last time at each place, however many branches lead there.
fn finish(starts: [(Size, Forecast)], situation: Situation) -> Forecast {
  procedure = situation.procedure
  var ready = List<Forecast?>.filled(procedure.end() + 1, none)
  var begins: Forecast? = none
  for place in 0..=procedure.end() {
    begins = copy ready[place]
    if begins is some(when) and procedure.is_safe(place) {
      begins = when.map(time => next_start(place, time, situation))
    }

    // These have been fitted to a pass already, and may be in the past.
    for (start, when) in starts {
      if start == place { add_way(edit begins, when) }
    }

    when = begins else continue
    step = procedure.steps.get(place) else break
    for to in procedure.exits[place] {
      add_way(edit ready[to], when.map(time => time + step.duration() + procedure.wait_at(to)))
    }
  }

  begins else panic("every branch leads to the end")
}

fn add_way(edit known: Forecast?, way: Forecast) {
  known = if known is some(others) { others.either(way) } else { way }
}
