import server/scenarios { power_loss, start }
import ./scenes { member, put_shifts, shifts_json, with_server }

with scenarios

test "a roster is replaced whole, and is read back in time order until it's deleted" {
  with_server(() => {
    (ann, cy) = (member("ann", "engineer"), member("cy", "observer"))
    expect cy.get("/roster").json_at("shifts") == "null"
    expect put_shifts(ann, [(100, 200), (0, 100)]).status() == 200
    power_loss()
    start([])
    expect cy.get("/roster").json_at("shifts") == shifts_json([(0, 100), (100, 200)])

    expect put_shifts(ann, []).status() == 200
    expect cy.get("/roster").json_at("shifts") == "[]"
    for _ in 0..2 { expect ann.delete("/roster").status() == 204 }
    expect cy.get("/roster").json_at("shifts") == "null"
  })
}

test "a change that's refused leaves the roster as it was" {
  with_server(() => {
    (ann, bo) = (member("ann", "engineer"), member("bo", "operator"))
    expect put_shifts(ann, [(0, 100)]).status() == 200

    expect put_shifts(ann, [(0, 101), (100, 200)]).status() == 400
    expect put_shifts(ann, [(10, 20), (300, 400), (0, 200)]).text_at("field") == "shifts"
    expect put_shifts(ann, [(0, 100), (0, 100)]).status() == 400
    expect put_shifts(ann, [(100, 100)]).status() == 400
    for seats in [0, 1_001] { expect put_shifts(ann, [(0, 200)], seats).status() == 400 }
    expect put_shifts(ann, List.filled_by(1_001, i => (i, i + 1))).status() == 400
    for body in [`{}`, `{"shifts":null}`] { expect ann.put("/roster", body).status() == 400 }
    expect put_shifts(bo, [(0, 200)]).status() == 403 and bo.delete("/roster").status() == 403
    expect bo.get("/roster").json_at("shifts") == shifts_json([(0, 100)])
  })
}
