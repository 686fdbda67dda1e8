import tasks
import server/scenarios { TestClient }
import ./forecast { Forecast }
import ./scenes { add_satellite, member, moment, set_passes, roll_out, with_server }

with scenarios

test "a rollout starts on all of its satellites or on none" {
  with_server(() => {
    ann = member("ann", "engineer")
    for name in ["aurora", "boreal"] { add_satellite(ann, name, []) }
    expect ann.post("/rollouts", `{"procedure":"x","satellites":["aurora"]}`).status() == 400
    expect roll_out(ann, ["aurora", "nobody"]).text_at("field") == "satellites[1]"
    expect roll_out(ann, ["aurora", "aurora"]).text_at("error") == "busy"
    expect ann.get("/rollouts").int_at("items.size") == 0

    started = roll_out(ann, ["aurora", "boreal"])
    expect ann.get("/satellites/boreal").text_at("run") == started.text_at("runs.1.id")
    shown = ann.get("/rollouts/{started.text_at("id")}")
    expect shown.text_at("runs.1.satellite") == "boreal" and shown.text_at("runs.1.step") == "heat"
    expect shown.json_at("runs.1.advice") == `{"action":"hold","reason":"no_contact","until":null}`
  })
}

test "of the rollouts that want a satellite at once, only one gets it" {
  with_server(() => {
    ann = member("ann", "engineer")
    add_satellite(ann, "aurora", [])
    replies = simulate(only: [], () => tasks.map_index(3, _ => roll_out(ann, ["aurora"])))
    expect replies.map(reply => reply.status()).sorted() == [201, 409, 409]
  })
}

test "a rollout finishes when its last satellite does" {
  with_server(() => {
    ann = member("ann", "engineer")
    add_satellite(ann, "aurora", [("Troll", 0, 1000)])
    add_satellite(ann, "boreal", [("Troll", 0, 100)])
    started = roll_out(ann, ["aurora", "boreal"])
    path = "/rollouts/{started.text_at("id")}"
    aurora = json.encode(Forecast { earliest: moment(750), latest: moment(840), exact: true })
    expect ann.get(path).json_at("runs.0.forecast") == aurora
    expect ann.get(path).json_at("forecast") == `{"earliest":null,"latest":null,"exact":true}`

    set_passes(ann, "boreal", [("Troll", 0, 100), ("Troll", 5000, 5600)])
    boreal = json.encode(Forecast { earliest: moment(5120), latest: moment(5210), exact: true })
    expect ann.get(path).json_at("forecast") == boreal
    expect ann.get("/runs/{started.text_at("runs.1.id")}").json_at("forecast") == boreal

    _ = ann.post("/runs/{started.text_at("runs.1.id")}/cancel", `{"reason":"Not needed."}`)
    expect ann.get(path).json_at("forecast") == aurora and ann.get(path).int_at("canceled") == 1
  })
}

test "satellites are listed by name and rollouts from the newest, a page at a time" {
  with_server(() => {
    ann = member("ann", "engineer")
    var ids = Map<Text, Text>()
    for name in ["a", "c", "b"] {
      add_satellite(ann, name, [])
      ids[name] = roll_out(ann, [name]).text_at("id")
    }

    expect_two_pages(ann, "/satellites", "name", ["a", "b", "c"])
    expect_two_pages(ann, "/rollouts", "id", [ids["b"], ids["c"], ids["a"]])
  })
}

// `values` has that field of each of the list's three items.
fn expect_two_pages(client: TestClient, path: Str, field: Str, values: [Str]) {
  first = client.get("{path}?limit=2")
  rest = client.get("{path}?limit=2&from={first.text_at("next")}")
  expect first.int_at("items.size") == 2 and rest.int_at("items.size") == 1
  for i in 0..2 { expect first.text_at("items.{i}.{field}") == values[i] }
  expect rest.text_at("items.0.{field}") == values[2] and rest.json_at("next") == "null"

  expect client.get("{path}?limit=200").int_at("items.size") == 3
  for limit in [0, 201] { expect client.get("{path}?limit={limit}").status() == 400 }
}
