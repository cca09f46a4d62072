// Uses up an editor's idempotency keys on the built server.
import json { Json }
import tasks
import web
import ./client { Item, add_types, log_in, refusal_in, send, start, stop, try_send }

data Found is Json { count: Int }

const writers = 40
const max_keys = 100_000
const too_many = "429 too_many: a member may use 100,000 idempotency keys in a day, and you have used them all. Nothing was saved"

fn with_key(api: web.Client, key: Int) -> web.Client {
  web.Client { ..api, headers: [("idempotency-key", "key-{key}")] }
}

fn add_line(api: web.Client) -> web.Response {
  try_send(api, "POST", "/types/line/records", `{"values":{}}`)
}

fn check_lines(api: web.Client, expected: Int) {
  count = api.get_json<Found>("/types/line/search").count
  if count != expected { panic("the number of lines is wrong") }
}

fn check_refused(api: web.Client, method: Literal, path: Url, body: Str = `{}`) {
  if refusal_in(try_send(api, method, path, body)) != too_many {
    panic("a route's refusal doesn't give the limit")
  }
}

fn check_every_write(api: web.Client) {
  check_refused(api, "PATCH", "/types/line/records/x", `{"values":{}}`)
  check_refused(api, "DELETE", "/types/line/records/x")
  check_refused(api, "POST", "/types", `{"name":"order"}`)
  check_refused(api, "DELETE", "/types/line")
  check_refused(api, "PUT", "/types/line/fields/qty", `{"kind":"number"}`)
  check_refused(api, "DELETE", "/types/line/fields/qty")
  check_refused(api, "POST", "/members", `{"name":"vi","password":"my own words","role":"viewer"}`)
  check_refused(api, "PUT", "/members/x/role", `{"role":"viewer"}`)
  check_refused(api, "DELETE", "/members/x")
  if not try_send(api, "POST", "/logout", `{}`).ok() { panic("logging out uses no key") }
}

fn main() {
  server = start()
  owner = log_in()
  add_types(owner, ["line"])
  member = `{"name":"ed","password":"a long password","role":"editor"}`
  ed_id = send<Item>(owner, "POST", "/members", member).id
  ed = log_in("ed")

  first = add_line(with_key(ed, 0))
  _ = tasks.map_index(
    writers,
    writer => for key in 1 + writer..max_keys by writers {
      if not add_line(with_key(ed, key)).ok() { panic("a write within the limit was refused") }
    },
  )

  refused = add_line(with_key(ed, max_keys))
  if refusal_in(refused) != too_many { panic("the refusal doesn't give the limit") }
  if refused.header("retry-after") is none { panic("the refusal has no Retry-After") }
  repeat = add_line(with_key(ed, 0))
  if repeat.status != 201 or repeat.body != first.body { panic("a repeat got another reply") }
  check_lines(ed, max_keys)

  if not add_line(ed).ok() { panic("a write with no key was refused") }
  if not add_line(with_key(owner, max_keys)).ok() { panic("another member's key was refused") }
  check_lines(ed, max_keys + 2)

  _ = try_send(owner, "PUT", "/members/{ed_id}/role", `{"role":"administrator"}`)
  check_every_write(with_key(ed, max_keys))
  stop(server)
}
