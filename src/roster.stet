// When operators are on shift, and how many runs they can attend to at once.
import json { Json }
import server/store

pub type Seats = Int where 1 <= it <= 1_000

// A shift lasts from `start` up to `end`, and doesn't include `end`.
pub data Shift { start: Moment, end: Moment, seats: Seats }
  where start < end, "must end after it starts"

pub Shift is Json

// `shifts` is none if the team keeps no roster, and then nothing waits for one. If it's empty,
// nobody is on shift.
pub type Roster { pub readonly shifts: List<Shift>? = none }
  claim if @shifts is some(shifts) {
    every i in 1..shifts.size { shifts[i - 1].end <= shifts[i].start }
  }

pub Roster is store.Row

pub fn Roster.unlimited() -> Roster { Roster {} }

pub data ShiftsOverlap {}

pub fn Roster.new(listed: [Shift]) -> Roster {
  claim if succeeds { result.shifts is some(kept) and is_permutation(kept, listed) }

  shifts = listed.sorted_by(shift => shift.start)
  for i in 1..shifts.size {
    if shifts[i].start < shifts[i - 1].end { fail ShiftsOverlap {} }
  }

  Roster { shifts }
}

// Whether one shift covers work that begins at `begin` and takes `length`, and has a seat for it
// while `held` others are taken.
pub spec fn Roster.has_room(self, begin: Moment, length: Duration, held: Int) -> Bool {
  shifts = @shifts else return true
  any shift in shifts {
    shift.start <= begin and begin + length < shift.end and held < shift.seats
  }
}

// The shifts that haven't ended, in order.
pub fn Roster.shifts_left(self, now: Moment) -> [Shift] {
  shifts = @shifts else return []
  shifts[shifts.partition_point(shift => shift.end <= now)..]
}

pub fn Roster.admits(self, begin: Moment, length: Duration, held: Int) -> Bool {
  require length >= 0s
  claim result == @has_room(begin, length, held)

  if @shifts is none { return true }
  shift = @shifts_left(begin).first() else return false
  shift.start <= begin and begin + length < shift.end and held < shift.seats
}

// Whether this many runs could have to wait for each other.
pub fn Roster.is_short_of_seats(self, runs: Size, now: Moment) -> Bool {
  claim result
    == (@shifts is some(shifts) and any shift in shifts { now < shift.end and shift.seats < runs })

  @shifts_left(now).any(shift => shift.seats < runs)
}
