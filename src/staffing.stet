// The roster and the seats that are held at one moment, and when they next leave room for a
// stretch.
import ./roster { Roster, Seats }

// `freed_at` has a time for each seat that's held, which is when it's expected to be freed.
pub type Staffing { pub readonly roster: Roster, pub readonly freed_at: List<Moment> }
  claim every i in 1..@freed_at.size { @freed_at[i - 1] <= @freed_at[i] }

pub fn Staffing.new(take roster: Roster, freed_at: [Moment] = []) -> Staffing {
  claim result.roster == roster and is_permutation(result.freed_at, freed_at)

  Staffing { roster, freed_at: freed_at.sorted() }
}

// How many seats are held now. That includes any that are overdue to be freed.
pub fn Staffing.held(self) -> Size { @freed_at.size }

pub spec fn Staffing.has_room(self, now: Moment, length: Duration) -> Bool {
  @roster.has_room(now, length, @held())
}

// How many will be held then, if nobody takes another and each is freed when it's expected to be.
pub spec fn Staffing.held_at(self, then: Moment) -> Int { @freed_at.count(freed => then < freed) }

pub spec fn Staffing.will_have_room(self, begin: Moment, length: Duration) -> Bool {
  @roster.has_room(begin, length, @held_at(begin))
}

// The first moment from `earliest` on at which fewer than `seats` will be held.
fn Staffing.first_free_seat(self, earliest: Moment, seats: Seats) -> Moment {
  claim every then: Moment {
    (then >= result) == (then >= earliest and @held_at(then) < seats)
  }

  if @held() < seats { return earliest }
  freed = @freed_at[@held() - seats]
  prove every then: Moment { (then >= freed) == (@held_at(then) < seats) } by {
    few_are_later(@freed_at, seats, then)
  }

  max(earliest, freed)
}

// Fewer than `n` of some times are after `then`, just when the nth from the last isn't.
proof fn few_are_later(times: [Moment], n: Int, then: Moment) {
  require 1 <= n <= times.size, every i in 1..times.size { times[i - 1] <= times[i] }
  claim (then >= times[times.size - n]) == (times.count(freed => then < freed) < n)

  if n > 1 { few_are_later(times[..times.size - 1], n - 1, then) }
}

// The first moment from `earliest` on at which a shift will have a seat for work that takes
// `length`.
pub fn Staffing.first_slot(self, earliest: Moment, length: Duration) -> Moment? {
  require length >= 0s
  claim if result is some(slot) { slot >= earliest and @will_have_room(slot, length) }
  claim every other: Moment {
    if other >= earliest and @will_have_room(other, length) {
      result is some(slot) and slot <= other
    }
  }

  if @roster.shifts is none { return earliest }
  for shift in @roster.shifts_left(earliest) {
    slot = @first_free_seat(max(shift.start, earliest), shift.seats)
    if slot + length < shift.end { return slot }
  }

  none
}
