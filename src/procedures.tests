import server/scenarios
import ./samples { venting }
import ./scenes { member, procedure_json, with_server }

with scenarios

test "an engineer writes a procedure, and sees what each stretch needs" {
  with_server(() => {
    (ann, bo) = (member("ann", "engineer"), member("bo", "operator"))
    expect bo.post("/procedures", procedure_json(venting())).status() == 403
    id = ann.post("/procedures", procedure_json(venting())).text_at("id")

    shown = bo.get("/procedures/{id}")
    expect shown.json_at("steps") == json.encode(venting())
    expect shown.int_at("stretches.size") == 3
    expect shown.json_at("stretches.1") == `{"first_step":"open","longest_seconds":200}`
    expect bo.get("/procedures").text_at("items.0.id") == id
  })
}

test "a refusal says which step is wrong" {
  with_server(() => {
    ann = member("ann", "engineer")
    written = procedure_json(venting())
    unknown = ann.post("/procedures", written.replace(`"if_yes":"report"`, `"if_yes":"rport"`))
    expect unknown.status() == 400 and unknown.text_at("field") == "steps[2]"
    expect unknown.text_at("message").contains("doesn't exist")

    // If this were ignored, the wait would be lost.
    misspelled = ann.post("/procedures", written.replace("wait_before_seconds", "wait_seconds"))
    expect misspelled.status() == 400
    expect ann.post("/procedures", written.replace(":600", ":-600")).status() == 400
    expect ann.post("/procedures", `{"title":"Nothing","steps":[]}`).status() == 400
    expect ann.get("/procedures").int_at("items.size") == 0
  })
}
