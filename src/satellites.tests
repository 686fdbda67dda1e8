import server/scenarios { kill, start }
import ./scenes { member, with_server }

with scenarios

test "a satellite's name is taken once, even across a crash" {
  with_server(() => {
    ann = member("ann", "engineer")
    expect member("bo", "operator").post("/satellites", `{"name":"aurora"}`).status() == 403
    expect ann.post("/satellites", `{"name":"a/b"}`).status() == 400
    expect ann.post("/satellites", `{"name":"aurora"}`).status() == 201

    kill()
    start([])
    expect ann.post("/satellites", `{"name":"aurora"}`).text_at("error") == "taken"
  })
}
