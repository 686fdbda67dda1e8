import server/scenarios { kill, start }
import ./scenes { member, with_server }

with scenarios

test "a satellite's name is taken once, even across a crash" {
  with_server(() => {
    ann = member("ann", "engineer")
    expect member("bo", "operator").post("/satellites", `{"name":"aurora"}`).status() == 403
    expect ann.post("/satellites", `{"name":"a/b"}`).status() == 400
    expect ann.post("/satellites", `{"name":"aurora"}`).status() == 201

    kill()
    start([])
    expect ann.post("/satellites", `{"name":"aurora"}`).text_at("error") == "taken"
  })
}

test "a timetable is replaced whole, and says whether there's contact" {
  with_server(() => {
    ann = member("ann", "engineer")
    _ = ann.post("/satellites", `{"name":"aurora"}`)
    passes = `
      {"passes":[
      {"station":"Troll","start":"2027-03-01T12:00:00+01:00","end":"2027-03-01T11:08:00Z"},
      {"station":"Svalbard","start":"2027-03-01T09:00:00Z","end":"2027-03-01T09:10:00Z"}]}
      `
    expect ann.put("/satellites/nobody/passes", passes).status() == 404
    replaced = ann.put("/satellites/aurora/passes", passes)
    expect replaced.text_at("contact_ends") == "2027-03-01T09:10:00.000Z"

    backward = ann.put("/satellites/aurora/passes", passes.replace("11:08", "11:00"))
    expect backward.status() == 400 and backward.text_at("field") == "passes[0]"
    saved = ann.get("/satellites/aurora/passes")
    expect saved.text_at("passes.1.start") == "2027-03-01T11:00:00.000Z"

    expect ann.put("/satellites/aurora/passes", `{"passes":[]}`).status() == 200
    expect ann.get("/satellites/aurora").json_at("contact_ends") == "null"
    expect ann.get("/satellites").text_at("items.0.name") == "aurora"
  })
}
