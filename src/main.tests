// These tests run the real server on a simulated network, disk and clock.
import server/scenarios { TestClient, anonymous, as_user, kill, start }

fn sign_up(name: Str) -> TestClient {
  as_user(name).with_login(anonymous().post("/join", "name={name}&password={name}+password", :form))
}

test "a satellite's name is taken once, even across a crash" with scenarios {
  scenarios.run(main, () => {
    ann = sign_up("ann")
    expect ann.post("/satellites", `{"name":"a/b"}`).status() == 400
    expect ann.post("/satellites", `{"name":"aurora"}`).status() == 201

    kill()
    start([])
    expect ann.post("/satellites", `{"name":"aurora"}`).text_at("error") == "taken"
  })
}
