import ./samples { at, roster_of, timetable_of }

test "contact includes a pass's start but not its end" {
  timetable = timetable_of([(100, 200)])
  expect timetable.contact_end(at(100) - 1ms) is none
  expect timetable.contact_end(at(100)) == at(200)
  expect timetable.contact_end(at(200) - 1ms) == at(200)
  expect timetable.contact_end(at(200)) is none
}

test "a slot is in the first pass with room, however the passes were listed" {
  timetable = timetable_of([(900, 1500), (100, 200), (400, 700)])
  expect timetable.first_slot(at(0), 99s) == at(100)
  expect timetable.first_slot(at(0), 100s) == at(400)
  expect timetable.first_slot(at(450), 100s) == at(450)
  expect timetable.first_slot(at(650), 100s) == at(900)
  expect timetable.first_slot(at(0), 600s) is none
  expect timetable_of([]).first_slot(at(0), 0s) is none
}

test "overlapping passes aren't joined" {
  timetable = timetable_of([(100, 200), (150, 300), (160, 170)])
  expect timetable.contact_end(at(120)) == at(200)
  expect timetable.contact_end(at(165)) == at(300)
  expect timetable.first_slot(at(100), 120s) == at(150)
  expect timetable.first_slot(at(100), 150s) is none
}

test "a lost pass isn't used until contact is regained, but a later one is" {
  var timetable = timetable_of([(100, 200), (150, 300)])
  timetable.lose_contact(at(each(100, 120)))
  expect timetable.contact_end(at(130)) is none
  expect timetable.first_slot(at(130), 10s) == at(150)
  timetable.regain_contact()
  expect timetable.contact_end(at(130)) == at(200)
}

fn over(station: Str, start: Int, end: Int) -> Pass {
  Pass { station, start: at(start), end: at(end) }
}

test "a new timetable keeps a lost station lost, but not another station or a later pass" {
  var timetable = timetable_of([(0, 900)])
  timetable.lose_contact(at(50))
  for now in [200, 300] {
    revised = [over("Svalbard", now, 900), over("Troll", now, 700), over("Svalbard", 1000, 1100)]
    timetable.replace_passes(revised, at(now))
    expect timetable.contact_end(at(now)) == at(700)
    expect timetable.first_slot(at(700), 0s) == at(1000)
  }

  timetable.regain_contact()
  expect timetable.contact_end(at(300)) == at(900)
}

test "a staffed slot fits a usable pass and a shift at once" {
  var timetable = timetable_of([(0, 150), (50, 300), (1000, 1100), (2000, 2600)])
  staffing = Staffing(roster_of([(100, 200, 1), (500, 1050, 1), (2200, 3000, 1)]))
  expect timetable.first_staffed_slot(staffing, at(0), 60s) == at(100)
  expect timetable.first_staffed_slot(staffing, at(140), 60s) == at(2200)
  expect timetable.first_staffed_slot(staffing, at(0), 400s) is none
  timetable.lose_contact(at(50))
  expect timetable.first_staffed_slot(staffing, at(50), 40s) == at(1000)
}
