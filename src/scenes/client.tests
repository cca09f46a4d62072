// How a scene starts the real server, on a simulated network, disk and clock, and talks to it.
import json
import server/scenarios { Reply, TestClient, anonymous, as_user }
import ../access { Role }
import ../main

// Everyone's password is their name and then " password".
pub fn owner_settings(name: Str) -> List<Text> {
  ["OWNER_NAME={name}", "OWNER_PASSWORD={name} password"]
}

pub fn with_server(scene: fn()) {
  scenarios.run(main.main, settings: owner_settings("owner"), scene)
}

pub fn try_login(name: Str) -> Reply {
  login = json.object().put("name", name).put("password", "{name} password").finish()
  anonymous().post("/login", login)
}

pub fn log_in(name: Str) -> TestClient { as_user(name).with_login(try_login(name)) }

// Returns the new member's id.
pub fn add_member_by(admin: TestClient, name: Str, role: Role) -> Text {
  member = json.object().put("name", name).put("password", "{name} password").put("role", role.name)
  admin.post("/members", member.finish()).text_at("id")
}

pub fn add_member(name: Str, role: Role) -> Text { add_member_by(log_in("owner"), name, role) }

pub fn member_in_role(name: Str, role: Role) -> TestClient {
  _ = add_member(name, role)
  log_in(name)
}

pub fn define(admin: TestClient, type_name: Str, field: Str, definition: Str) {
  expect admin.put("/types/{type_name}/fields/{field}", definition).status() == 200
}

pub fn put_formula(admin: TestClient, type_name: Str, field: Str, source: Str) -> Reply {
  definition = json.object().put("kind", "number").put("formula", source).finish()
  admin.put("/types/{type_name}/fields/{field}", definition)
}

// `members` is JSON without its braces, and with ' for each ".
pub fn values(members: Str) -> Text { `{"values":{` + members.replace("'", "\"") + `}}` }

// Returns the new record's id.
pub fn add(editor: TestClient, type_name: Str, members: Str) -> Text {
  editor.post("/types/{type_name}/records", values(members)).text_at("id")
}

// `query` is written without its escapes, as in "where=not paid&limit=2".
pub fn search(viewer: TestClient, type_name: Str, query: Str) -> Reply {
  escaped = query.split('&').map(pair => match pair.cut('=') {
    (name, some(value)) => "{name}={value.percent_encode()}"
    else => "{pair}"
  })

  viewer.get("/types/{type_name}/search?{escaped.join("&")}")
}

pub fn ids_in(reply: Reply, list: Str = "items") -> List<Text> {
  List.filled_by(Size(reply.int_at("{list}.size")), i => reply.text_at("{list}.{i}.id"))
}

// Returns a line such as `line.price: "1" to "2"` for each change.
pub fn changes_in(reply: Reply) -> List<Text> {
  List.filled_by(Size(reply.int_at("changes.size")), i => {
    field = "{reply.text_at("changes.{i}.type")}.{reply.text_at("changes.{i}.field")}"
    "{field}: {reply.json_at("changes.{i}.was")} to {reply.json_at("changes.{i}.now")}"
  })
}

// Returns what a 400 says, as in "bad_request in limit" or "bad_formula in sum at 8".
pub fn fault_in(reply: Reply) -> Text {
  expect reply.status() == 400
  fault = "{reply.text_at("error")} in {reply.text_at("field")}"
  if reply.body.contains(`"position":`) { "{fault} at {reply.int_at("position")}" } else { fault }
}

// Returns the field of each member, by their name.
pub fn members_seen_by(admin: TestClient, field: Str) -> Map<Text, Text> {
  page = admin.get("/members")
  Map.of_pairs(List.filled_by(ids_in(page).size, i => {
    (page.text_at("items.{i}.name"), page.text_at("items.{i}.{field}"))
  }))
}
