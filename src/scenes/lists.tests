// Paging through lists, and the parameters that they refuse.
import server/scenarios { TestClient, kill, move_clock, start }
import ./client { add, add_member, fault_in, log_in, search, with_server }
import ./samples { five_lines, no_lines, open_shop }

with scenarios

test "a list refuses a parameter that it doesn't have" {
  with_server(() => {
    shop = five_lines()
    owner = shop.owner
    for query in ["where=qty%3D99", "sort=qty", "linked=order:x", "form=x"] {
      expect fault_in(owner.get("/types/line/records?{query}"))
        == "bad_request in {query.cut('=').0}"
    }

    for list in ["/types", "/members"] {
      expect fault_in(owner.get("{list}?where=x")) == "bad_request in where"
    }

    expect shop.names_in(owner.get("/types/line/records?limit=2&from=")) == "L1 L2"
  })
}

test "a list refuses a `from` that isn't its own, and takes its own after a deletion and a restart" {
  with_server(() => {
    shop = five_lines()
    owner = shop.owner
    expect owner.post("/types", `{"name":"order"}`).status() == 201
    next = owner.get("/types/line/records?limit=2").text_at("next")
    of_search = search(owner, "line", "limit=2").text_at("next")
    for from in ["junk", next[..next.size - 1], next[..next.size - 4], of_search] {
      expect fault_in(owner.get("/types/line/records?from={from}")) == "bad_request in from"
    }

    for list in ["/types/order/records", "/types", "/members"] {
      expect fault_in(owner.get("{list}?from={next}")) == "bad_request in from"
    }

    expect owner.delete(shop.path("L2")).status() == 200
    kill()
    start([])
    expect shop.names_in(owner.get("/types/line/records?limit=2&from={next}")) == "L3 L4"
  })
}

// The build of 2027-01-07 gave these after its L2, for the list and for `sort=qty`. Clients may
// still hold such a `next`, so neither may be changed to suit a new build.
const old_list_next =
  "dGRD_s1moUBYMFhpWnRkREEyTmpRM056QXlaalUzWWpBd1kySm1PVFZoTnpJME1UVXhPRFptTTJNeQ"

const old_search_next =
  "pkBW98ThxXyC2F0lw1ggMDY2NDc3MDJmNTdiMDBjYmY5NWE3MjQxNTE4NmYzYzLBdmuBhG0dACBKqdEB"

test "a list and a search go on from a `next` that an earlier version gave" {
  with_server(() => {
    // A scene begins on 2027-03-01, and ids begin with the time. So this puts the old L2's id
    // between those of L2 and L3.
    move_clock(scenarios.day * -60)
    var shop = no_lines()
    for qty in 1..=2 { shop.add_line(qty) }
    move_clock(scenarios.day * 14)
    for qty in 3..=5 { shop.add_line(qty) }

    listed = shop.viewer.get("/types/line/records?limit=2&from={old_list_next}")
    found = shop.search("line", "sort=qty&limit=2&from={old_search_next}")
    expect shop.names_in(listed) == "L3 L4" and shop.names_in(found) == "L3 L4"
  })
}

test "a missing type gets 404 before any fault but a search's unknown parameter" {
  with_server(() => {
    owner = log_in("owner")
    for asked in ["records?where=x", "records?from=junk", "search?from=junk"] {
      expect owner.get("/types/nothing/{asked}").status() == 404
    }

    expect fault_in(search(owner, "nothing", "form=x")) == "bad_request in form"
  })
}

test "if both `limit` and `from` are bad, a list names `from` and a search names `limit`" {
  with_server(() => {
    viewer = no_lines().viewer
    query = "limit=0&from=a&from=b"
    expect fault_in(viewer.get("/types/line/records?{query}")) == "bad_request in from"
    expect fault_in(search(viewer, "line", query)) == "bad_request in limit"
  })
}

const lists: List<Text> = ["/members", "/types", "/types/customer/records", "/types/line/records"]

// Gives each of `lists` three items or more, and returns the owner. The second of each is unused.
fn fill_lists() -> TestClient {
  owner = open_shop()
  for name in ["ann", "bo"] { _ = add_member(name, :viewer) }

  for type_name in ["customer", "line"] {
    for _ in 0..3 { _ = add(owner, type_name, "") }
  }

  _ = owner.post("/types", `{"name":"draft"}`)
  owner
}

test "every list refuses every parameter but `limit` and `from`" (drawn: List<Text>) {
  set_time_limit(120s)
  with_server(() => {
    owner = open_shop()
    for name in drawn.first_items(5) + ["", "From", "from ", "limit[]", "position"] {
      if name[..] is "limit" | "from" { continue }
      sent = name.percent_encode()
      for list in lists {
        for query in ["{sent}=1", "limit=1&{sent}=&from="] {
          expect fault_in(owner.get("{list}?{query}")) == "bad_request in {name}"
        }
      }
    }
  })
}

test "every list refuses a `next` that's damaged anywhere, or is another list's or a search's" {
  set_time_limit(120s)
  with_server(() => {
    (owner, list) = (fill_lists(), each(lists))
    next = owner.get("{list}?limit=1").text_at("next")
    others = lists.filter(other => other != list) + ["/types/line/search"]
    var wrong = others.map(other => owner.get("{other}?limit=1").text_at("next"))
    for at in 0..next.size {
      (before, after) = (next[..at], next[at + 1..])
      wrong += [before + after, "{before}{if next[at] == 'A' { "B" } else { "A" }}{after}"]
      if at > 0 { wrong.push(before) }
    }

    for from in wrong + ["{next}A", "{next}=", "{next}%20", "{next}{next}"] {
      expect fault_in(owner.get("{list}?from={from}")) == "bad_request in from"
    }

    expect fault_in(search(owner, "line", "from={next}")) == "bad_request in from"
  })
}

test "every list goes on from its `next`, even once that item is gone and the service restarts" {
  set_time_limit(120s)
  with_server(() => {
    (owner, list) = (fill_lists(), each(lists))
    (whole, first) = (owner.get(list), owner.get("{list}?limit=2"))
    rest = "{list}?limit=1&from={first.text_at("next")}"
    expect owner.get(rest).json_at("items.0") == whole.json_at("items.2")

    last = first.text_at(if list == "/types" { "items.1.name" } else { "items.1.id" })
    expect owner.delete("{list}/{last}").status() is 200 | 204
    kill()
    start([])
    expect owner.get(rest).json_at("items.0") == whole.json_at("items.2")
  })
}
