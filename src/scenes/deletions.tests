// Deleting records, alone and along with those that link to them.
import tasks
import server/scenarios { Reply, kill, start }
import ./client { add, changes_in, define, fault_in, put_formula, values, with_server }
import ./samples { Shop, open_shop, open_shop_with_totals }

with scenarios

// Ann has the orders A, B and C. A has the lines A1 and A2, and B has the line B1 and the note N.
fn open_stationer() -> Shop {
  owner = open_shop()
  for name in ["product", "note"] { _ = owner.post("/types", `{"name":"` + name + `"}`) }
  define(owner, "product", "price", `{"kind":"number"}`)
  define(owner, "line", "product", `{"kind":"link","to":"product"}`)
  for link in ["order", "see_also"] { define(owner, "note", link, `{"kind":"link","to":"order"}`) }
  expect put_formula(owner, "line", "amount", "quantity * product.price").status() == 200
  expect put_formula(owner, "order", "total", "sum(line.order, amount)").status() == 200
  expect put_formula(owner, "customer", "spend", "sum(order.customer, total)").status() == 200
  expect put_formula(owner, "product", "sold", "sum(line.product, quantity)").status() == 200

  var shop = Shop(owner)
  shop.add("Pen", "product", "'price':2")
  shop.add("Ink", "product", "'price':5")
  shop.add("Ann", "customer", "")
  for name in ["A", "B", "C"] { shop.add(name, "order", "'customer':'{shop.id("Ann")}'") }
  shop.add("N", "note", "'order':'{shop.id("B")}','see_also':'{shop.id("B")}'")
  for (name, quantity, product) in [("A1", 3, "Pen"), ("A2", 2, "Ink"), ("B1", 1, "Pen")] {
    links = "'order':'{shop.id(name[..1])}','product':'{shop.id(product)}'"
    shop.add(name, "line", "{links},'quantity':{quantity}")
  }

  shop
}

// Returns the names in a deletion's `deleted`, each of which has to come with its type.
fn Shop.deleted_in(self, reply: Reply) -> Text {
  expect reply.status() == 200
  names = @names_in(reply, "deleted")
  for i, name in names.words().list() {
    expect reply.text_at("deleted.{i}.type") == @records[name].type_name
  }

  names
}

// Returns the records that get 404, in the order of their names.
fn Shop.missing(self) -> Text {
  @records.keys().filter(name => @editor.get(@path(name)).status() == 404).sorted().join(" ")
}

// Returns Ann's `spend`, and then Pen's and Ink's `sold`.
fn Shop.totals(self) -> Text {
  [("Ann", "spend"), ("Pen", "sold"), ("Ink", "sold")]
    .map(((name, field)) => @editor.get(@path(name)).text_at("values.{field}"))
    .join(" ")
}

test "a record can't be deleted while another links to it" {
  with_server(() => {
    owner = open_shop()
    define(owner, "order", "replaces", `{"kind":"link","to":"order"}`)
    order = add(owner, "order", "")
    line = add(owner, "line", "'order':'{order}'")
    expect owner.patch("/types/order/records/{order}", values("'replaces':'{order}'")).status()
      == 200
    expect owner.delete("/types/order/records/{order}").text_at("error") == "in_use"
    expect owner.delete("/types/line/records/{line}").status() == 200
    expect owner.delete("/types/order/records/{order}").status() == 200
  })
}

test "a record isn't both deleted and linked to" {
  with_server(() => {
    owner = open_shop_with_totals()
    (order, line) = (add(owner, "order", ""), add(owner, "line", ""))
    statuses = simulate(only: [], () => tasks.map_index(2, i => match i {
      0 => owner.delete("/types/order/records/{order}").status()
      else => owner.patch("/types/line/records/{line}", values("'order':'{order}'")).status()
    }))

    expect statuses == [200, 400] or statuses == [409, 200]
  })
}

test "an order is deleted along with its lines, for good, and other records stay as they were" {
  with_server(() => {
    shop = open_stationer()
    others = Map.of(
      ["B", "B1", "C", "N"],
      name => (shop.path(name), shop.editor.get(shop.path(name)).body),
    )
    expect shop.totals() == "18 4 2"
    reply = shop.delete("A", "line.order")
    expect shop.deleted_in(reply) == "A A1 A2"
    expect reply.text_at("id") == shop.id("A") and reply.int_at("recomputed") == 3
    if each(false, true) {
      kill()
      start([])
    }

    expect shop.missing() == "A A1 A2" and shop.totals() == "2 1 0"
    for path, body in others { expect shop.editor.get(path).body == body }
  })
}

test "a record that two links cover is deleted once, whatever their order" {
  with_server(() => {
    shop = open_stationer()
    links = each("note.see_also,note.order,line.order", "line.order%2Cnote.order,line.order")
    expect shop.deleted_in(shop.delete("B", links)) == "B B1 N"
    expect shop.missing() == "B B1 N" and shop.totals() == "16 3 2"
  })
}

test "an order with no lines is deleted alone" {
  with_server(() => {
    shop = open_stationer()
    reply = shop.delete("C", "line.order,line.order")
    expect shop.deleted_in(reply) == "C"
    expect changes_in(reply)
      == ["order.customer: \"{shop.id("Ann")}\" to null", `order.total: "0" to null`]
  })
}

test "a line that has moved isn't deleted with its old order, and only `with` gives `deleted`" {
  with_server(() => {
    shop = open_stationer()
    expect shop.link("A2", "order", to: "C").status() == 200
    expect shop.deleted_in(shop.delete("A", "line.order")) == "A A1"
    expect shop.missing() == "A A1" and shop.totals() == "12 1 2"

    alone = shop.editor.delete(shop.path("A2") + each("", "?links=line.order&x=%ff&x"))
    expect alone.status() == 200 and not alone.contains("deleted")
    expect shop.totals() == "2 1 0"
  })
}

test "a bad `with`, a viewer or a missing record deletes nothing" {
  with_server(() => {
    shop = open_stationer()
    refused: List<Text> = [
      "",
      "line",
      "line.quantity",
      "line.product",
      "nothing.order",
      "line.order,",
      "line.order&with=note.order",
      "line.order&with=line.order",
      "line.order&with=",
      "&with=line.order",
      "order.customer",
      "line.order.customer",
      "line.order,%20note.order",
      ".",
      "%ff.%00",
      "line.{"x".repeat(50_000)}",
    ]

    for links in refused {
      expect fault_in(shop.delete("A", links)) == "bad_request in with"
    }

    expect fault_in(shop.editor.delete("{shop.path("C")}?with")) == "bad_request in with"
    expect shop.viewer.delete("{shop.path("A")}?with=line.order").status() == 403
    for path in ["order/records/{shop.id("Ann")}", "shop/records/{shop.id("A")}"] {
      expect shop.editor.delete("/types/{path}?with=line.order").status() == 404
    }

    expect shop.missing() == "" and shop.totals() == "18 4 2"
  })
}

test "a deletion is refused whole while a record that it doesn't cover links to one that it does" {
  with_server(() => {
    shop = open_stationer()
    expect shop.delete("B", "line.order").text_at("message")
      == "a record links to this one by note.order, and has to be moved or deleted first"

    define(shop.owner, "line", "replaces", `{"kind":"link","to":"line"}`)
    expect shop.link("B1", "replaces", to: "A2").status() == 200
    refused = shop.delete("A", "line.order")
    expect refused.status() == 409 and refused.text_at("error") == "in_use"
    expect refused.contains("links to line {shop.id("A2")} by line.replaces")
    expect shop.missing() == "" and shop.totals() == "18 4 2"

    // Links among the records that go are no obstacle, even if they make a circle.
    expect shop.link("B1", "order", to: "A").status() == 200
    expect shop.link("A2", "replaces", to: "B1").status() == 200
    expect shop.deleted_in(shop.delete("A", "line.order")) == "A A1 A2 B1"
  })
}

test "a link within a type is followed just one step, and may lead from the record itself" {
  with_server(() => {
    shop = open_stationer()
    define(shop.owner, "line", "replaces", `{"kind":"link","to":"line"}`)
    for (name, to) in [("B1", "B1"), ("A2", "B1"), ("A1", "A2")] {
      expect shop.link(name, "replaces", to).status() == 200
    }

    expect shop.delete("B1", "line.replaces").text_at("error") == "in_use"
    expect shop.link("A1", "replaces", to: "B1").status() == 200
    expect shop.deleted_in(shop.delete("B1", "line.replaces")) == "B1 A1 A2"
  })
}

test "whatever fails, an order goes with all of its lines or none, and a repeat gets the same reply" {
  set_time_limit(120s)
  with_server(() => {
    shop = open_stationer()
    retrying = shop.editor.with_header("idempotency-key", "delete-a")
    path = "{shop.path("A")}?with=line.order"
    first = simulate(() => retrying.delete(path))
    if first.end is not :status(200) and shop.missing() == "" {
      expect shop.totals() == "18 4 2"
    } else {
      expect shop.missing() == "A A1 A2" and shop.totals() == "2 1 0"
    }

    second = retrying.delete(path)
    expect shop.deleted_in(second) == "A A1 A2"
    if first.end is :status(200) { expect second.body == first.body }
  })
}

test "a line that's moved while an order is deleted goes just if it was in that order" {
  set_time_limit(120s)
  with_server(() => {
    shop = open_stationer()
    replies = simulate(only: [], () => tasks.map_index(3, i => match i {
      0 => shop.delete("A", "line.order")
      1 => shop.link("A2", "order", to: "C")
      else => shop.link("B1", "order", to: "A")
    }))

    (gone, totals) = match (replies[1].status(), replies[2].status()) {
      (200, 200) => ("A A1 B1", "10 0 2")
      (200, 400) => ("A A1", "12 1 2")
      (404, 200) => ("A A1 A2 B1", "0 0 0")
      (404, 400) => ("A A1 A2", "2 1 0")
      else => panic("a move comes either before the deletion or after it")
    }

    expect shop.deleted_in(replies[0]) == gone and shop.missing() == gone
    expect shop.totals() == totals
  })
}
