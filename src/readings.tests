fn target(question: Str, reading: Str) -> Name? {
  json.decode<Question>(question).target_for(json.decode<Reading>(reading))
}

const voltage = `
  {"type":"number","unit":"V","min":0,"max":40,
   "if_below":{"limit":24.1,"next":"charge"},"if_above":{"limit":30,"next":"shed"}}
  `
const valve = `{"type":"yes_no","if_no":"force"}`
const mode = `{"type":"choice","options":[{"value":"sun"},{"value":"tumbling","next":"detumble"}]}`

test "a number branches only once it's past a limit" {
  expect target(voltage, each("0", "24.099999")) == "charge"
  expect target(voltage, each("24.1", "27", "30.0")) is none
  expect target(voltage, each("30.000001", "40")) == "shed"
}

test "a yes or no and a choice take their own branches" {
  expect target(valve, "true") is none and target(valve, "false") == "force"
  expect target(mode, `"sun"`) is none and target(mode, `"tumbling"`) == "detumble"
}

test "a reading that the step can't have is refused" {
  expect target(voltage, each("-0.000001", "40.000001")) fails BadReading.out_of_range
  expect target(voltage, each(`"27"`, "true")) fails BadReading.wrong_type
  expect target(valve, each("1", `"true"`)) fails BadReading.wrong_type
  expect target(mode, `"Sun"`) fails BadReading.unknown_option
}

test "a branch that no reading could take is noticed" {
  expect json.decode<Question>(each(voltage, valve, mode)).can_take_each_branch()
  expect not json.decode<Question>(mode.replace("tumbling", "sun")).can_take_each_branch()
  expect not json.decode<Question>(voltage.replace("24.1", each("0", "31"))).can_take_each_branch()
  expect not json.decode<Question>(voltage.replace("30", each("40", "41"))).can_take_each_branch()
}

test "no reading is below the least number, or above the greatest" {
  unbounded = voltage.replace(`"min":0,"max":40,`, "")
  expect json.decode<Question>(unbounded).can_take_each_branch()

  extreme = each(
    unbounded.replace("24.1", "-9223372036854.775808"),
    unbounded.replace("30", "9223372036854.775807"),
  )

  expect not json.decode<Question>(extreme).can_take_each_branch()
}
