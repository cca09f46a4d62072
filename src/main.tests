// The tests that try every route by themselves. Those about one topic are in scenes/.
import json
import server/access_test { Customer }
import server/request_search
import server/scenarios { TestClient }
import ./scenes/client {
  add, add_member, define, log_in, member_in_role, put_formula, search, values, with_server,
}

with scenarios

// Returns an administrator who was removed while they were signed in.
fn removed_member(name: Str) -> TestClient {
  id = add_member(name, :administrator)
  client = log_in(name)
  expect log_in("owner").delete("/members/{id}").status() == 204
  client
}

// Sends one request that works to each route that the next two tests couldn't guess one for.
fn set_up_team(name: Str) -> Customer {
  admin = member_in_role("{name}_admin", :administrator)
  (editor, viewer) =
    (member_in_role("{name}_editor", :editor), member_in_role("{name}_viewer", :viewer))
  removed = removed_member("{name}_removed")
  logged_out = member_in_role("{name}_away", :administrator)
  expect logged_out.post("/logout", "").status() == 204
  spare_id = add_member("{name}_spare", :editor)
  passwords =
    json.object().put("old_password", "{name}_spare password").put("password", "my own words")
  expect log_in("{name}_spare").post("/password", passwords.finish()).status() == 200
  expect admin.put("/members/{spare_id}/role", `{"role":"viewer"}`).status() == 204
  _ = admin.post("/types", json.object().put("name", "spare_{name.lower_ascii()}").finish())
  type_name = "t_{name.lower_ascii()}"
  _ = admin.post("/types", json.object().put("name", type_name).finish())
  define(admin, type_name, "note", `{"kind":"text"}`)
  define(admin, type_name, "due", `{"kind":"date"}`)
  define(admin, type_name, "done", `{"kind":"boolean"}`)
  define(admin, type_name, "size", `{"kind":"number"}`)
  define(
    admin,
    type_name,
    "parent",
    json.object().put("kind", "link").put("to", type_name).finish(),
  )
  _ = put_formula(admin, type_name, "share", "size / sum({type_name}.parent, size)")
  parent = add(editor, type_name, "'note':'{name}','size':1")
  child = add(editor, type_name, "'size':2")
  _ = editor.patch("/types/{type_name}/records/{child}", values("'parent':'{parent}'"))
  _ = viewer.get("/types/{type_name}/records/{parent}/explain/share")
  _ = search(viewer, type_name, "from={search(viewer, type_name, "limit=1").text_at("next")}")
  _ = search(viewer, type_name, "linked=parent:{parent}&where=size > 0&sort=share&descending=true")
  for list in ["/members", "/types", "/types/{type_name}/records"] {
    _ = admin.get("{list}?from={admin.get("{list}?limit=1").text_at("next")}")
  }

  mistake = add(editor, type_name, "'size':3")
  _ = add(editor, type_name, "'parent':'{mistake}'")
  expect editor.delete("/types/{type_name}/records/{mistake}?with={type_name}.parent").status()
    == 200

  schema_writes = "POST PUT DELETE /types/* except /types/:type_name/records/*"
  Customer {
    people: [admin, editor, viewer],
    refused: [
      (viewer, "POST PUT PATCH DELETE /types/*"),
      (editor, schema_writes),
      (viewer, "/members/*"),
      (editor, "/members/*"),
      (removed, "/* except /login /healthz"),
      (logged_out, "/* except /login /healthz"),
    ],
  }
}

// This finds each route by itself, including any that's added later.
test "each route refuses strangers, and the roles that it isn't for" {
  set_time_limit(5m)
  access_test.run(with_server, set_up_team, [:shared("/*")])
}

// This sends thousands of generated requests, and fails if one panics or gets a 500.
test "no sequence of requests breaks a rule" (seed: request_search.Seed) {
  set_time_limit(120s)
  request_search.run(with_server, seed, set_up_team)
}
