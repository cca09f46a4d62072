// These tests run the real server on a simulated network, disk and clock.
import json
import server/scenarios { TestClient, anonymous, as_user, kill, start }

with scenarios

fn with_server(scene: fn()) {
  scenarios.run(main, settings: ["OWNER_NAME=owner", "OWNER_PASSWORD=owner password"], scene)
}

fn log_in(name: Str) -> TestClient {
  login = json.object().put("name", name).put("password", "{name} password").finish()
  as_user(name).with_login(anonymous().post("/login", login))
}

test "a type needs a new, well-formed name, and outlasts a crash" {
  with_server(() => {
    owner = log_in("owner")
    expect anonymous().post("/types", `{"name":"order"}`).status() == 401
    expect owner.post("/types", `{"name":"Order lines"}`).status() == 400
    expect owner.post("/types", `{"name":"order"}`).status() == 201

    kill()
    start([])
    expect owner.post("/types", `{"name":"order"}`).status() == 409
  })
}

// Has the owner add a member, and returns their id.
fn add_member(name: Str, role: Role) -> Text {
  member = json.object().put("name", name).put("password", "{name} password").put("role", role.name)
  log_in("owner").post("/members", member.finish()).text_at("id")
}

fn member_in_role(name: Str, role: Role) -> TestClient {
  _ = add_member(name, role)
  log_in(name)
}

test "administrators hand out roles, and only the owner can remove an administrator" {
  with_server(() => {
    (ada_id, ed_id) = (add_member("ada", :administrator), add_member("ed", :editor))
    (ada, ed, al) = (log_in("ada"), log_in("ed"), member_in_role("al", :administrator))
    expect ada.get("/members").int_at("items.size") == 4
    expect ada.get("/members?limit=3").int_at("items.size") == 3
    expect ed.post("/types", `{"name":"order"}`).status() == 403
    expect ed.put("/members/{ed_id}/role", `{"role":"administrator"}`).status() == 403

    expect ada.put("/members/{ed_id}/role", `{"role":"owner"}`).status() == 400
    expect ada.put("/members/{ed_id}/role", `{"role":"administrator"}`).status() == 204
    expect ed.post("/types", `{"name":"order"}`).status() == 201

    expect al.delete("/members/{ada_id}").status() == 403
    expect log_in("owner").delete("/members/{ada_id}").status() == 204
    expect ada.get("/members").status() == 401
  })
}

test "a member can replace the password that they were given" {
  with_server(() => {
    vi = member_in_role("vi", :viewer)
    expect vi.post("/password", `{"old_password":"vi password","password":"my own words"}`).status()
      == 200
    expect anonymous().post("/login", `{"name":"vi","password":"vi password"}`).status() == 401
    expect anonymous().post("/login", `{"name":"vi","password":"my own words"}`).status() == 200
  })
}
