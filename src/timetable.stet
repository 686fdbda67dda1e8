// When one satellite can be reached.
import json { Json }
import server/store
import ./names { Label }
import ./staffing { Staffing }

// Contact lasts from `start` up to `end`, and doesn't include `end`.
pub data Pass { station: Label, start: Moment, end: Moment }
  where start < end, "must end after it starts"

pub Pass is Json

// Passes may overlap, but they're never joined, since a handover between stations may fail.
pub type Timetable {
  pub readonly passes: List<Pass> = [],
  pub readonly lost_at: Moment? = none,  // No pass that had started by then can be used.

  // The same for one station, if a report named it, or its lost pass was still in progress when a
  // new timetable came.
  pub readonly station_lost_at: Map<Text, Moment> = Map(),
}
  claim every i in 1..@passes.size { @passes[i - 1].start <= @passes[i].start }

pub Timetable is store.Row { station_lost_at as "still_lost_at" }

pub fn Timetable.new() -> Timetable { Timetable {} }

// Whether work that begins at `begin` and takes `length` is over before this pass ends.
pub spec fn Pass.has_room(self, begin: Moment, length: Duration) -> Bool {
  @start <= begin and begin + length < @end
}

// Whether a report of lost contact keeps this pass from being used.
pub spec fn Timetable.gives_up(self, pass: Pass) -> Bool {
  (@lost_at is some(everywhere) and pass.start <= everywhere)
    or (@station_lost_at.get(pass.station) is some(there) and pass.start <= there)
}

// Whether any report of lost contact stands.
pub fn Timetable.has_losses(self) -> Bool {
  @lost_at is not none or not @station_lost_at.is_empty()
}

// Whether some pass that hasn't been given up has room for that work.
pub spec fn Timetable.has_room(self, begin: Moment, length: Duration) -> Bool {
  any pass in @passes { pass.has_room(begin, length) and not @gives_up(pass) }
}

pub spec fn Timetable.is_in_contact(self, now: Moment) -> Bool { @has_room(now, 0s) }

// Whether this is one of the passes, and is in progress and hasn't been given up.
pub spec fn Timetable.can_use(self, pass: Pass, now: Moment) -> Bool {
  @passes.has(pass) and pass.has_room(now, 0s) and not @gives_up(pass)
}

// Whether the satellite is over this station, but every pass there has been given up.
pub spec fn Timetable.is_lost_over(self, station: Str, now: Moment) -> Bool {
  any pass in @passes { pass.station == station and pass.has_room(now, 0s) }
    and every pass in @passes {
      if pass.station == station and pass.has_room(now, 0s) { @gives_up(pass) }
    }
}

// The new timetable may list a lost pass with a later start, as one that's predicted from now on
// does. So such a pass is known by its station.
pub fn Timetable.replace_passes(edit self, passes: [Pass], now: Moment) {
  claim is_permutation(@passes, passes) and @lost_at == old @lost_at
  claim every pass: Pass {
    @gives_up(pass)
      == ((old self).gives_up(pass)
        or (pass.start <= now and (old self).is_lost_over(pass.station, now)))
  }

  // Only a station that had no pass in progress can bring contact that wasn't there.
  claim if @is_in_contact(now) and not (old self).is_in_contact(now) {
    any pass in passes {
      pass.has_room(now, 0s) and every earlier in old @passes {
        earlier.station != pass.station or not earlier.has_room(now, 0s)
      }
    }
  }

  lost = @still_lost(now)
  for at, pass in lost {
    invariant every other: Pass {
      @gives_up(other)
        == ((old self).gives_up(other)
          or (other.start <= now and any done in 0..at { lost[done].station == other.station }))
    }

    @station_lost_at[pass.station] = max(@station_lost_at.get(pass.station) else now, now)
  }

  @passes = passes.sorted_by(pass => pass.start)
}

// The passes in progress over the stations that have no usable one.
fn Timetable.still_lost(self, now: Moment) -> List<Pass> {
  claim every pass in result { @is_lost_over(pass.station, now) }
  claim every pass in @passes {
    if pass.has_room(now, 0s) and @is_lost_over(pass.station, now) { result.has(pass) }
  }

  usable = @usable_passes(now)
  @passes.filter(pass => {
    pass.start <= now < pass.end and not usable.any(other => other.station == pass.station)
  })
}

// Gives up the passes that are in progress. Later ones are used as usual.
pub fn Timetable.lose_contact(edit self, now: Moment) {
  claim not @is_in_contact(now) and @passes == old @passes
  claim every begin: Moment {
    every length: Duration {
      @has_room(begin, length)
        == any pass in @passes { now < pass.start and pass.has_room(begin, length) }
    }
  }

  @lost_at = now
  @station_lost_at = Map()
}

pub data UnknownStation {}

// Gives up one station's passes that have started, beside any that were given up before.
pub fn Timetable.lose_station(edit self, station: Str, now: Moment) {
  claim succeeds == any pass in old @passes { pass.station == station }
  claim @passes == old @passes
  claim every pass: Pass {
    @gives_up(pass)
      == ((old self).gives_up(pass) or (succeeds and pass.station == station and pass.start <= now))
  }

  if not @passes.any(pass => pass.station == station) { fail UnknownStation {} }
  @station_lost_at[station] = max(@station_lost_at.get(station) else now, now)
}

// Every pass can be used again.
pub fn Timetable.regain_contact(edit self) {
  claim @passes == old @passes
  claim every begin: Moment {
    every length: Duration {
      @has_room(begin, length) == any pass in @passes { pass.has_room(begin, length) }
    }
  }

  @lost_at = none
  @station_lost_at = Map()
}

pub fn Timetable.is_lost(self, pass: Pass) -> Bool {
  [@lost_at, @station_lost_at.get(pass.station)].any(lost => lost is some(at) and pass.start <= at)
}

pub fn Timetable.usable_passes(self, now: Moment) -> List<Pass> {
  claim every pass: Pass { result.has(pass) == @can_use(pass, now) }

  @passes.filter(pass => pass.start <= now < pass.end and not @is_lost(pass))
}

// The end of the pass in progress. If there are several, it's that of the one that lasts longest.
pub fn Timetable.contact_end(self, now: Moment) -> Moment? {
  claim (result is not none) == @is_in_contact(now)
  claim if result is some(end) {
    now < end and every length: Duration {
      if length >= 0s { @has_room(now, length) == (now + length < end) }
    }
  }

  @usable_passes(now).map(pass => pass.end).max()
}

// The station of that pass, or on a tie the first by name.
pub fn Timetable.station(self, now: Moment) -> Text? {
  end = try @contact_end(now)
  @usable_passes(now).filter(pass => pass.end == end).map(pass => pass.station).min()
}

// The first moment from `earliest` on at which there's room for work that takes `length`.
pub fn Timetable.first_slot(self, earliest: Moment, length: Duration) -> Moment? {
  claim if result is some(slot) { slot >= earliest and @has_room(slot, length) }
  claim every other: Moment {
    if other >= earliest and @has_room(other, length) { result is some(slot) and slot <= other }
  }

  for pass in @passes {
    slot = max(pass.start, earliest)
    if slot + length < pass.end and not @is_lost(pass) { return slot }
  }

  none
}

// The same, for work that also needs a shift with a seat free.
pub fn Timetable.first_staffed_slot(
  self,
  staffing: Staffing,
  earliest: Moment,
  length: Duration,
) -> Moment? {
  require length >= 0s
  claim if result is some(slot) {
    slot >= earliest and @has_room(slot, length) and staffing.will_have_room(slot, length)
  }

  claim every other: Moment {
    if other >= earliest and @has_room(other, length) and staffing.will_have_room(other, length) {
      result is some(slot) and slot <= other
    }
  }

  // This only moves forward, so that the shifts aren't searched again for each pass.
  var staffed = earliest
  for at, pass in @passes {
    invariant staffed >= earliest and every other: Moment {
      if other >= earliest and staffing.will_have_room(other, length) {
        every i, usable in @passes {
          if usable.has_room(other, length) and not @gives_up(usable) {
            i >= at and other >= staffed
          }
        }
      }
    }

    in_contact = max(pass.start, staffed)
    if in_contact + length >= pass.end or @is_lost(pass) { continue }
    staffed = try staffing.first_slot(in_contact, length)
    if staffed + length < pass.end { return staffed }
  }

  none
}
