// Helpers for the tests that run the real server on a simulated network, disk and clock.
import json
import server/scenarios { TestClient, anonymous, as_user }
import ./main
import ./steps { Step }

pub fn with_server(scene: fn()) {
  scenarios.run(main.main, settings: ["ADMIN_NAME=root", "ADMIN_PASSWORD=root password"], scene)
}

pub fn signed_in(name: Str) -> TestClient {
  as_user(name)
    .with_login(anonymous().post("/login", "name={name}&password={name}+password", :form))
}

// Adds a member, and returns their id.
pub fn add_member(name: Str, role: Str) -> Text {
  body = json.object().put("name", name).put("password", "{name} password").put("role", role)
  signed_in("root").post("/members", body.finish()).text_at("id")
}

pub fn member(name: Str, role: Str) -> TestClient {
  _ = add_member(name, role)
  signed_in(name)
}

pub fn procedure_json(steps: List<Step>) -> Text {
  json.object().put("title", "Vent the tank").put("steps", steps).finish()
}
