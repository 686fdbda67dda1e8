import ./readings { Choice, Option }
import ./samples { step, venting }

test "branches lead to the step that's named, or else to the following one" {
  expect link(venting()) == [[1], [2], [4, 3], [4], [5]]

  var steps = venting()
  steps[3].next = "end"
  expect link(steps)[3] == [5]
}

test "steps that don't join up are refused" {
  (a, b) = (step("a", 1), step("b", 1))
  expect link([a, a]) fails BadStep { at: 1, flaw: :name_taken }
  expect link([step("end", 1)]) fails BadStep { at: 0, flaw: :name_taken }
  expect link([Step { ..a, next: "c" }, b]) fails BadStep { at: 0, flaw: :unknown_next }
  expect link([a, Step { ..b, next: each("a", "b") }]) fails BadStep { at: 1, flaw: :goes_back }
  expect link([Step { ..a, next: "end" }, b]) fails BadStep { at: 1, flaw: :unreachable }

  twice = Choice { options: [Option { value: "on" }, Option { value: "on" }] }
  expect link([Step { ..a, reading: :choice(twice) }]) fails BadStep {
    flaw: :impossible_branch,
    ..,
  }
}

test "a reading is given exactly when the step asks for one" {
  (heat, close) = (venting()[0], venting()[2])
  expect heat.branch_for(none) == 0
  expect heat.branch_for(:yes_no(true)) fails BadReading.not_asked_for
  expect close.branch_for(none) fails BadReading.missing
  expect close.branch_for(:yes_no(true)) == 0 and close.branch_for(:yes_no(false)) == 1
}
