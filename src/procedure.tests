import ./samples { step, venting }

test "a stretch needs its longest branch, with the waits inside it but not the one before it" {
  expect Procedure.new("Vent", venting()).longest == [30s, 200s, 120s, 90s, 10s]
}

test "the start and the end are safe points" {
  procedure = Procedure.new("Two steps", [step("a", 5), step("b", 7)])
  expect procedure.is_safe(0) and not procedure.is_safe(1) and procedure.is_safe(2)
  expect procedure.longest == [12s, 7s]
}

test "a reading chooses the next place" {
  procedure = Procedure.new("Vent", venting())
  expect procedure.place_after(2, :yes_no(true)) == 4
  expect procedure.place_after(2, :yes_no(false)) == 3
  expect procedure.place_after(4, none) == procedure.end()
}
