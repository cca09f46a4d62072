// These tests run the real server on a simulated network, disk and clock.
import json
import server/scenarios { TestClient, anonymous, as_user, kill, start }

with scenarios

fn with_server(scene: fn()) {
  scenarios.run(main, settings: ["OWNER_NAME=owner", "OWNER_PASSWORD=owner password"], scene)
}

fn log_in(name: Str) -> TestClient {
  login = json.object().put("name", name).put("password", "{name} password").finish()
  as_user(name).with_login(anonymous().post("/login", login))
}

test "a type needs a new, well-formed name, and outlasts a crash" {
  with_server(() => {
    owner = log_in("owner")
    expect anonymous().post("/types", `{"name":"order"}`).status() == 401
    expect owner.post("/types", `{"name":"Order lines"}`).status() == 400
    expect owner.post("/types", `{"name":"order"}`).status() == 201

    kill()
    start([])
    expect owner.post("/types", `{"name":"order"}`).status() == 409
  })
}

// Has the owner add a member, and returns their id.
fn add_member(name: Str, role: Role) -> Text {
  member = json.object().put("name", name).put("password", "{name} password").put("role", role.name)
  log_in("owner").post("/members", member.finish()).text_at("id")
}

fn member_in_role(name: Str, role: Role) -> TestClient {
  _ = add_member(name, role)
  log_in(name)
}

test "administrators hand out roles, and only the owner can remove an administrator" {
  with_server(() => {
    (ada_id, ed_id) = (add_member("ada", :administrator), add_member("ed", :editor))
    (ada, ed, al) = (log_in("ada"), log_in("ed"), member_in_role("al", :administrator))
    expect ada.get("/members").int_at("items.size") == 4
    expect ada.get("/members?limit=3").int_at("items.size") == 3
    expect ed.post("/types", `{"name":"order"}`).status() == 403
    expect ed.put("/members/{ed_id}/role", `{"role":"administrator"}`).status() == 403

    expect ada.put("/members/{ed_id}/role", `{"role":"owner"}`).status() == 400
    expect ada.put("/members/{ed_id}/role", `{"role":"administrator"}`).status() == 204
    expect ed.post("/types", `{"name":"order"}`).status() == 201

    expect al.delete("/members/{ada_id}").status() == 403
    expect log_in("owner").delete("/members/{ada_id}").status() == 204
    expect ada.get("/members").status() == 401
  })
}

test "a member can replace the password that they were given" {
  with_server(() => {
    vi = member_in_role("vi", :viewer)
    expect vi.post("/password", `{"old_password":"vi password","password":"my own words"}`).status()
      == 200
    expect anonymous().post("/login", `{"name":"vi","password":"vi password"}`).status() == 401
    expect anonymous().post("/login", `{"name":"vi","password":"my own words"}`).status() == 200
  })
}

test "an administrator defines fields, which a viewer can list" {
  with_server(() => {
    (owner, vi) = (log_in("owner"), member_in_role("vi", :viewer))
    _ = owner.post("/types", `{"name":"order"}`)
    for _ in 0..2 {
      expect owner.put("/types/order/fields/due", `{"kind":"date"}`).status() == 200
    }

    expect owner.put("/types/order/fields/replaces", `{"kind":"link","to":"order"}`).status() == 200

    expect vi.put("/types/order/fields/x", `{"kind":"date"}`).status() == 403
    expect owner.put("/types/order/fields/due", `{"kind":"text"}`).status() == 409
    expect owner.put("/types/shop/fields/x", `{"kind":"date"}`).status() == 404
    expect owner.put("/types/order/fields/not", `{"kind":"date"}`).status() == 400
    for bad in [`{"kind":"link"}`, `{"kind":"link","to":"shop"}`, `{"kind":"text","to":"order"}`] {
      expect owner.put("/types/order/fields/x", bad).text_at("error") == "bad_definition"
    }

    fields = `{"due":{"kind":"date"},"replaces":{"kind":"link","to":"order"}}`
    expect vi.get("/types/order").json_at("fields") == fields
    expect vi.get("/types").json_at("items.0.fields") == fields
    expect vi.get("/types/shop").status() == 404
  })
}
