import ./samples { at, roster_of }

test "without a roster there's always room, and with an empty one there never is" {
  expect Staffing(Roster.unlimited(), [at(50)]).first_slot(at(10), 60s) == at(10)
  expect Staffing(roster_of([])).first_slot(at(10), 60s) is none
}

test "work has to end before its shift does, even if the next one touches it" {
  staffing = Staffing(roster_of([(500, 600, 1), (0, 100, 1), (100, 160, 1)]))
  expect staffing.first_slot(at(40) - 1ms, 60s) == at(40) - 1ms
  expect staffing.first_slot(at(40), 60s) == at(500)
  expect staffing.first_slot(at(50), 59s) == at(100)
  expect staffing.first_slot(at(540), 60s) is none
}

test "enough seats have to be freed to leave one of the shift's own" {
  (seats, first) = each((1, 70), (2, 50), (3, 50), (4, 10))
  staffing = Staffing(roster_of([(0, 200, seats)]), [at(50), at(70), at(50)])
  expect staffing.first_slot(at(10), 60s) == at(first)
}

test "a seat that's held counts against the next shift too" {
  (seats, first) = each((1, 120), (2, 100))
  staffing = Staffing(roster_of([(0, 100, 1), (100, 200, seats)]), [at(120)])
  expect staffing.first_slot(at(10), 60s) == at(first)
}
