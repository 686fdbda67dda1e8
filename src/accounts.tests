import tasks
import server/scenarios { anonymous }
import ./scenes { add_member, signed_in, member, with_server }

with scenarios

test "only an admin adds members, and nobody signs themselves up" {
  with_server(() => {
    body = `{"name":"eve","password":"eve password","role":"admin"}`
    expect anonymous().post("/members", body).status() == 401
    expect member("ann", "engineer").post("/members", body).status() == 403
    expect signed_in("root").post("/members", body).text_at("role") == "admin"
    expect signed_in("eve").get("/members").int_at("members.size") == 3
  })
}

test "a removed member is signed out" {
  with_server(() => {
    id = add_member("ann", "engineer")
    ann = signed_in("ann")
    expect signed_in("root").delete("/members/{id}").status() == 204
    expect ann.post("/satellites", `{"name":"aurora"}`).status() == 401
  })
}

test "a member replaces the password that the admin chose" {
  with_server(() => {
    change = `{"old_password":"ann password","new_password":"only Ann knows"}`
    expect member("ann", "observer").post("/me/password", change).status() == 200
    expect anonymous().post("/login", `{"name":"ann","password":"ann password"}`).status() == 401
    expect anonymous().post("/login", `{"name":"ann","password":"only Ann knows"}`).status() == 200
  })
}

test "when two admins remove each other, one remains" {
  with_server(() => {
    ann_id = add_member("ann", "admin")
    (root, ann) = (signed_in("root"), signed_in("ann"))
    listed = root.get("/members")
    root_at = if listed.text_at("members.0.id") == ann_id { 1 } else { 0 }
    root_id = listed.text_at("members.{root_at}.id")
    expect root.delete("/members/{root_id}").text_at("error") == "is_you"

    statuses = simulate(only: [], () => tasks.map_index(2, i => {
      if i == 0 { root.delete("/members/{ann_id}") } else { ann.delete("/members/{root_id}") }
    })).map(reply => reply.status())

    expect statuses.count(status => status == 204) == 1
  })
}
