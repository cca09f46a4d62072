// Defining and deleting types, fields and formulas.
import json
import tasks
import server/scenarios { anonymous, kill, start }
import ./client {
  add, changes_in, define, fault_in, log_in, member_in_role, put_formula, values, with_server,
}
import ./samples { five_lines, open_shop, open_shop_with_totals }

with scenarios

test "a type needs a new, well-formed name, and outlasts a crash" {
  with_server(() => {
    owner = log_in("owner")
    expect anonymous().post("/types", `{"name":"order"}`).status() == 401
    expect owner.post("/types", `{"name":"Order lines"}`).status() == 400
    expect owner.post("/types", `{"name":"order"}`).status() == 201

    kill()
    start([])
    expect owner.post("/types", `{"name":"order"}`).status() == 409
  })
}

test "an administrator defines fields, which a viewer can list" {
  with_server(() => {
    (owner, vi) = (log_in("owner"), member_in_role("vi", :viewer))
    _ = owner.post("/types", `{"name":"order"}`)
    for _ in 0..2 {
      expect owner.put("/types/order/fields/due", `{"kind":"date"}`).status() == 200
    }

    expect owner.put("/types/order/fields/replaces", `{"kind":"link","to":"order"}`).status() == 200

    expect vi.put("/types/order/fields/x", `{"kind":"date"}`).status() == 403
    expect owner.put("/types/order/fields/due", `{"kind":"text"}`).status() == 409
    expect owner.put("/types/shop/fields/x", `{"kind":"date"}`).status() == 404
    expect owner.put("/types/order/fields/not", `{"kind":"date"}`).status() == 400
    for bad in [`{"kind":"link"}`, `{"kind":"link","to":"shop"}`, `{"kind":"text","to":"order"}`] {
      expect owner.put("/types/order/fields/x", bad).text_at("error") == "bad_definition"
    }

    fields = `{"due":{"kind":"date"},"replaces":{"kind":"link","to":"order"}}`
    expect vi.get("/types/order").json_at("fields") == fields
    expect vi.get("/types").json_at("items.0.fields") == fields
    expect vi.get("/types/shop").status() == 404
  })
}

test "a new formula covers the records that exist, and shows a division by zero until it's mended" {
  with_server(() => {
    owner = open_shop_with_totals()
    order = add(owner, "order", "")
    expect put_formula(owner, "order", "average", "total / count(line.order)").int_at("changed")
      == 1
    expect owner.get("/types/order/records/{order}").json_at("values.average")
      == `{"error":"division_by_zero"}`

    added = owner.post("/types/line/records", values("'order':'{order}','price':2,'quantity':2"))
    expect changes_in(added).last() == `order.average: {"error":"division_by_zero"} to "4"`
    expect put_formula(owner, "line", "amount", "price * quantity + 1").int_at("changed") == 3
    expect owner.get("/types/order/records/{order}").text_at("values.average") == "5"
  })
}

test "a formula with a loop or a mistake is refused, and the old one stays" {
  with_server(() => {
    owner = open_shop_with_totals()
    before = owner.get("/types").body
    looped = put_formula(owner, "line", "amount", "price * order.customer.spent")
    expect looped.status() == 409
    expect looped.json_at("loop") == `["line.amount","customer.spent","order.total","line.amount"]`
    expect put_formula(owner, "line", "x", "x + 1").json_at("loop") == `["line.x","line.x"]`

    mistaken = put_formula(owner, "line", "amount", "length('é') + order.plased")
    expect mistaken.status() == 400 and mistaken.int_at("position") == 15
    expect put_formula(owner, "line", "x", each("order.placed", "1 +")).text_at("error")
      == "bad_formula"
    expect put_formula(owner, "line", "price", "1").status() == 409
    expect owner.put("/types/line/fields/amount", `{"kind":"number"}`).status() == 409
    expect owner.put("/types/line/fields/x", `{"kind":"link","to":"order","formula":"order"}`)
        .status()
      == 400
    expect owner.get("/types").body == before
  })
}

test "a formula's mistake is the same in a field as in a search, which also names its parameter" {
  with_server(() => {
    shop = five_lines()
    as_field = put_formula(shop.owner, "line", "x", "qty + nope")
    expect as_field.status() == 400
    expect as_field.body
      == `{"error":"bad_formula","message":"there's no field line.nope","position":7}`
    as_sum = shop.search("line", "sum=qty + nope")
    expect fault_in(as_sum) == "bad_formula in sum at 7"
    expect as_sum.text_at("message") == as_field.text_at("message")

    too_long = "qty".pad_end(2_001)
    expect fault_in(put_formula(shop.owner, "line", "x", too_long)) == "bad_request in formula"
    expect fault_in(shop.search("line", "sum={too_long}")) == "bad_formula in sum at 1"
  })
}

test "the 201st type is refused, and so is a type's 201st field" {
  set_time_limit(120s)
  with_server(() => {
    owner = five_lines().owner
    for i in 1..200 {
      expect owner.post("/types", json.object().put("name", "t{i}").finish()).status() == 201
    }

    for i in 3..200 { define(owner, "line", "f{i}", `{"kind":"text"}`) }

    one_more_type = owner.post("/types", `{"name":"extra"}`)
    one_more_field = owner.put("/types/line/fields/extra", `{"kind":"text"}`)
    for refused in [one_more_type, one_more_field] {
      expect refused.status() == 409 and refused.text_at("error") == "conflict"
    }

    expect one_more_type.text_at("message") == "There can be at most 200 types."
    expect one_more_field.text_at("message") == "A type can have at most 200 fields."
  })
}

test "a field can be deleted once no formula reads it, and its values go with it" {
  with_server(() => {
    owner = open_shop_with_totals()
    order = "/types/order/records/{add(owner, "order", "'paid':true")}"
    expect owner.delete("/types/order/fields/paid").text_at("message")
      == "order.paid is used by customer.spent"
    expect owner.delete("/types/order/fields/customer").status() == 409
    expect put_formula(owner, "customer", "spent", "sum(order.customer, total)").status() == 200
    expect owner.delete("/types/order/fields/paid").status() == 204
    expect owner.delete("/types/order/fields/paid").status() == 404

    define(owner, "order", "paid", `{"kind":"date"}`)
    expect owner.get(order).json_at("values.paid") == "null"
  })
}

test "a type can be deleted once it's empty and no other type uses it" {
  with_server(() => {
    owner = open_shop_with_totals()
    line = add(owner, "line", "")
    expect owner.delete("/types/line").text_at("message") == "line still has records"
    _ = owner.delete("/types/line/records/{line}")
    expect owner.delete("/types/line").text_at("message") == "line is used by order.total"
    expect owner.delete("/types/customer").text_at("message")
      == "customer is used by order.customer"

    expect put_formula(owner, "order", "total", "0").status() == 200
    expect owner.delete("/types/line").status() == 204
    expect owner.post("/types", `{"name":"line"}`).json_at("fields") == `{}`
  })
}

// `simulate` runs these many times. With `only: []`, just the order of the server's tasks changes.
test "two formulas that would only loop together aren't both accepted" {
  with_server(() => {
    owner = open_shop()
    for field in ["x", "y"] { _ = put_formula(owner, "line", field, "1") }
    pairs = [("x", "y + 1"), ("y", "x + 1")]
    statuses = simulate(
      only: [],
      () => tasks.map_index(2, i => put_formula(owner, "line", pairs[i].0, pairs[i].1).status()),
    )
    expect statuses.sorted() == [200, 409]
  })
}
