// Paging through lists, and the parameters that they refuse.
import server/scenarios { TestClient, kill, start }
import ./client { add, add_member, fault_in, ids_in, search, with_server }
import ./samples { open_shop }

with scenarios

// Returns the ids of five new lines, whose quantities are 1 to 5.
fn five_lines(editor: TestClient) -> List<Text> {
  List.filled_by(5, i => add(editor, "line", "'quantity':{i + 1}"))
}

test "a list refuses a parameter that it doesn't have" {
  with_server(() => {
    owner = open_shop()
    lines = five_lines(owner)
    for query in ["where=quantity%3D99", "sort=quantity", "linked=order:x", "form=x"] {
      expect fault_in(owner.get("/types/line/records?{query}"))
        == "bad_request in {query.cut('=').0}"
    }

    for list in ["/types", "/members"] {
      expect fault_in(owner.get("{list}?where=x")) == "bad_request in where"
    }

    expect ids_in(owner.get("/types/line/records?limit=2&from=")) == lines[..2]
  })
}

test "a list refuses a `from` that isn't its own, and takes its own after a deletion and a restart" {
  with_server(() => {
    owner = open_shop()
    lines = five_lines(owner)
    next = owner.get("/types/line/records?limit=2").text_at("next")
    of_search = search(owner, "line", "limit=2").text_at("next")
    for from in ["junk", next[..next.size - 1], next[..next.size - 4], of_search] {
      expect fault_in(owner.get("/types/line/records?from={from}")) == "bad_request in from"
    }

    for list in ["/types/order/records", "/types", "/members"] {
      expect fault_in(owner.get("{list}?from={next}")) == "bad_request in from"
    }

    expect owner.delete("/types/line/records/{lines[1]}").status() == 200
    kill()
    start([])
    expect ids_in(owner.get("/types/line/records?limit=2&from={next}")) == lines[2..4]
  })
}

const lists: List<Text> = ["/members", "/types", "/types/customer/records", "/types/line/records"]

// Gives each of `lists` three items or more, and returns the owner. The second of each is unused.
fn fill_lists() -> TestClient {
  owner = open_shop()
  for name in ["ann", "bo"] { _ = add_member(name, :viewer) }

  for type_name in ["customer", "line"] {
    for _ in 0..3 { _ = add(owner, type_name, "") }
  }

  _ = owner.post("/types", `{"name":"draft"}`)
  owner
}

test "every list refuses every parameter but `limit` and `from`" (drawn: List<Text>) {
  set_time_limit(120s)
  with_server(() => {
    owner = open_shop()
    for name in drawn.first_items(5) + ["", "From", "from ", "limit[]", "position"] {
      if name[..] is "limit" | "from" { continue }
      sent = name.percent_encode()
      for list in lists {
        for query in ["{sent}=1", "limit=1&{sent}=&from="] {
          expect fault_in(owner.get("{list}?{query}")) == "bad_request in {name}"
        }
      }
    }
  })
}

test "every list refuses a `next` that's damaged anywhere, or is another list's or a search's" {
  set_time_limit(120s)
  with_server(() => {
    (owner, list) = (fill_lists(), each(lists))
    next = owner.get("{list}?limit=1").text_at("next")
    others = lists.filter(other => other != list) + ["/types/line/search"]
    var wrong = others.map(other => owner.get("{other}?limit=1").text_at("next"))
    for at in 0..next.size {
      (before, after) = (next[..at], next[at + 1..])
      wrong += [before + after, "{before}{if next[at] == 'A' { "B" } else { "A" }}{after}"]
      if at > 0 { wrong.push(before) }
    }

    for from in wrong + ["{next}A", "{next}=", "{next}%20", "{next}{next}"] {
      expect fault_in(owner.get("{list}?from={from}")) == "bad_request in from"
    }

    expect fault_in(search(owner, "line", "from={next}")) == "bad_request in from"
  })
}

test "every list goes on from its `next`, even once that item is gone and the service restarts" {
  set_time_limit(120s)
  with_server(() => {
    (owner, list) = (fill_lists(), each(lists))
    (whole, first) = (owner.get(list), owner.get("{list}?limit=2"))
    rest = "{list}?limit=1&from={first.text_at("next")}"
    expect owner.get(rest).json_at("items.0") == whole.json_at("items.2")

    last = first.text_at(if list == "/types" { "items.1.name" } else { "items.1.id" })
    expect owner.delete("{list}/{last}").status() is 200 | 204
    kill()
    start([])
    expect owner.get(rest).json_at("items.0") == whole.json_at("items.2")
  })
}
