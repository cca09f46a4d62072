// Has a login wait for a long edit on the built server. A scene can't, since its work takes no
// time.
import json { Json }
import tasks
import web
import ./client { add, add_types, define, log_in, refusal_in, start, stop, try_send }

data Type is Json { fields: Map<Text, json.Tree> }

const field: Url = "/types/note/fields/size"

fn main() {
  server = start()
  api = log_in()
  add_types(api, ["note"])
  define(api, "note", "words", `{"kind":"text"}`)
  formula = "0" + "+length(upper(lower(upper(words))))".repeat(50)
  slow = json.object().put("kind", "number").put("formula", formula).finish()

  // Notes are added until working out the formula takes long enough, on whatever machine this is.
  var notes = 0, wanted = 200
  loop {
    for _ in notes..wanted {
      _ = add(api, "note", json.object().put("words", "é".repeat(5_000)))
    }

    notes = wanted
    began = Clock.monotonic()
    (response, _) = tasks.all(
      () => try_send(api, "PUT", field, slow),
      () => {
        _ = tasks.sleep(500ms)
        log_in()
      },
    )

    if not response.ok() {
      check_refusal(response)
      break
    }

    took = Clock.monotonic() - began
    wanted = max(notes * 18_000 / took.ms(), notes * 3 / 2)
    _ = api.request(field, web.Request { method: "DELETE" })
  }

  if api.get_json<Type>("/types/note").fields.has("size") { panic("the edit was saved") }
  if not try_send(api, "PUT", field, slow).ok() { panic("the edit should work by itself") }
  stop(server)
}

fn check_refusal(response: web.Response) {
  if refusal_in(response)
      != "503 unavailable: this edit kept another write or a login waiting for 10 s, so it was cancelled. Nothing was saved, and it may be tried again when things are quiet" {
    panic("the edit's refusal doesn't say why")
  }

  if response.header("retry-after") is none { panic("the refusal has no Retry-After") }
}
