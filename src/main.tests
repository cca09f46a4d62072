// These tests run the real server on a simulated network, disk and clock.
import json
import server/scenarios { TestClient, anonymous, as_user, kill, start }

with scenarios

fn with_server(scene: fn()) {
  scenarios.run(main, settings: ["OWNER_NAME=owner", "OWNER_PASSWORD=owner password"], scene)
}

fn log_in(name: Str) -> TestClient {
  login = json.object().put("name", name).put("password", "{name} password").finish()
  as_user(name).with_login(anonymous().post("/login", login))
}

test "a type needs a new, well-formed name, and outlasts a crash" {
  with_server(() => {
    owner = log_in("owner")
    expect anonymous().post("/types", `{"name":"order"}`).status() == 401
    expect owner.post("/types", `{"name":"Order lines"}`).status() == 400
    expect owner.post("/types", `{"name":"order"}`).status() == 201

    kill()
    start([])
    expect owner.post("/types", `{"name":"order"}`).status() == 409
  })
}
