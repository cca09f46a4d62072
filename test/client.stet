// How the scripts start the built server and talk to it.
import exec
import json { Json }
import settings
import web

data Login is Json { name: Text, password: Text }
data Session is Json { token: Text }
data Refusal is Json { error: Text, message: Text }
data Record is Json { values: Map<Text, Text> }
pub data Item is Json { id: Text }
pub data Change is Json { field: Text }
pub data Edited is Json { id: Text, changes: List<Change>, recomputed: Int }

// Starts the server, and waits until it says that it's ready.
pub fn start() -> exec.Child {
  program = settings.program("PROGRAM") else panic("PROGRAM isn't set")
  options = exec.Start {
    output: :pipe,
    error: :inherit,
    overrides: exec.any_environment(),
    settings: [
      exec.EnvVar { name: "OWNER_NAME", value: "owner" },
      exec.EnvVar { name: "OWNER_PASSWORD", value: "a long password" },
    ],
  }

  :started(server) = exec.start(program, options) else panic("the server didn't start")
  if Exec.stream(server, :output)?.next() is none { panic("the server didn't start") }
  server
}

pub fn stop(take server: exec.Child) {
  if exec.stop(server, :term, 10s) is not :exited(0) { panic("the server didn't stop cleanly") }
}

pub fn log_in(name: Str = "owner") -> web.Client {
  url = settings.url("URL") else panic("URL isn't set")
  var api = web.Client { site: web.site(url), timeout: 60s }
  login = Login { name, password: "a long password" }
  token = api.post_json<Session>("/login", json.encode(login)).token
  api.auth = web.bearer_from_secret(copy token, url)
  api
}

pub fn send<T: Json + Owned>(api: web.Client, method: Literal, path: Url, body: Str) -> T {
  response = api.request(path, web.Request { method, body: :json(body) })
  json.decode<T>(response.body)
}

// Returns the response, even if it's a refusal.
pub fn try_send(api: web.Client, method: Literal, path: Url, body: Str) -> web.Response {
  :response(response) =
    api.send(path, web.Request { method, body: :json(body) }) else panic("the server didn't answer")
  response
}

// Returns a line such as "404 not_found: there's no such record".
pub fn refusal_in(response: web.Response) -> Text {
  refusal = json.decode<Refusal>(response.body)
  "{response.status} {refusal.error}: {refusal.message}"
}

pub fn add_types(api: web.Client, names: [Str]) {
  for name in names {
    _ = send<json.Tree>(api, "POST", "/types", json.object().put("name", name).finish())
  }
}

pub fn define(api: web.Client, type_name: Str, field: Str, definition: Str) {
  _ = send<json.Tree>(api, "PUT", "/types/{type_name}/fields/{field}", definition)
}

pub fn add(api: web.Client, type_name: Str, take values: json.Writer) -> Text {
  send<Edited>(
    api,
    "POST",
    "/types/{type_name}/records",
    json.object().object("values", values).finish(),
  ).id
}

pub fn value_of(api: web.Client, type_name: Str, id: Str, field: Str) -> Text {
  api.get_json<Record>("/types/{type_name}/records/{id}").values[field]
}
