// Asking how a value was reached, and who entered it.
import json
import time
import server/scenarios { TestClient, anonymous, checkpoint, kill, start, wait }
import ./client {
  add, changes_in, define, fault_in, ids_in, member_in_role, members_seen_by, put_formula, search,
  values, with_server,
}
import ./samples { five_lines, open_shop, open_shop_with_totals }

with scenarios

// Returns who last changed a plain value of the record at `path`, if its explanation says.
fn changed_by(viewer: TestClient, path: Str, field: Str) -> Text? {
  why = viewer.get("{path}/explain/{field}")
  expect why.status() == 200
  if why.contains("entered") { why.text_at("values.0.entered.name") } else { none }
}

test "a viewer can ask how a value was reached, and who entered what it came from" {
  with_server(() => {
    _ = open_shop_with_totals()
    (ed, vi) = (member_in_role("ed", :editor), member_in_role("vi", :viewer))
    id = add(ed, "line", "'price':2.5,'quantity':2")
    path = "/types/line/records/{id}/explain"
    why = vi.get("{path}/amount")
    expect why.json_at("is_complete") == "true" and why.int_at("values.size") == 3
    expect why.text_at("values.0.formula") == "price * quantity"
      and why.text_at("values.0.value") == "5"
    expect why.text_at("values.0.steps.0.part") == "price"
      and why.text_at("values.0.steps.0.value") == "2.5"
    expect why.text_at("values.0.steps.0.reads.0.id") == id
    expect why.text_at("values.1.field") == "price" and why.text_at("values.1.entered.name") == "ed"

    expect vi.get("{path}/amount?from_step=2").int_at("values.0.steps.size") == 1
    expect vi.get("{path}/colour").status() == 404
    expect vi.get("/types/order/records/{id}/explain/total").status() == 404
    expect anonymous().get("{path}/amount").status() == 401
  })
}

test "an explanation whose steps are long texts comes in pages of a modest size" {
  with_server(() => {
    owner = open_shop()
    id = add(owner, "customer", "'name':'{"x".repeat(10_000)}'")
    source = "length(name{"&''".repeat(600)})"
    expect put_formula(owner, "customer", "size", source).status() == 200
    why = owner.get("/types/customer/records/{id}/explain/size")
    size = why.body.size
    expect size < 1_200_000
    expect why.text_at("values.0.value") == "10000"
    expect why.int_at("values.0.next_step") == why.int_at("values.0.steps.size")
  })
}

test "entering the value that a field has already doesn't change who entered it" {
  with_server(() => {
    owner = open_shop()
    line = "/types/line/records/{add(member_in_role("ed", :editor), "line", "'price':2.5")}"
    expect changes_in(owner.patch(line, values("'price':'2.50'"))) == []
    expect owner.get("{line}/explain/price").text_at("values.0.entered.name") == "ed"
    _ = owner.patch(line, values("'price':3"))
    expect owner.get("{line}/explain/price").text_at("values.0.entered.name") == "owner"
  })
}

test "an explanation says who cleared a value and when, until it's filled in again" {
  with_server(() => {
    (owner, ed) = (open_shop_with_totals(), member_in_role("ed", :editor))
    define(owner, "order", "discount", `{"kind":"number"}`)
    expect put_formula(owner, "order", "due", "total - discount").status() == 200
    order = "/types/order/records/{add(owner, "order", "'discount':5")}"
    wait(1s)
    began = checkpoint().at
    expect changes_in(ed.patch(order, values("'discount':null")))
      == [`order.discount: "5" to null`, `order.due: "-5" to null`]
    ended = checkpoint().at

    why = owner.get("{order}/explain/due")
    expect why.text_at("values.2.field") == "discount" and why.json_at("values.2.value") == "null"
    expect why.text_at("values.2.entered.name") == "ed"
    expect time.parse(why.text_at("values.2.entered.at")) is some(at) and began <= at.ms() <= ended

    wait(1s)
    expect changes_in(owner.patch(order, values("'discount':null"))) == []
    expect owner.get("{order}/explain/due").body == why.body
    kill()
    start([])
    expect owner.get("{order}/explain/due").body == why.body
    _ = owner.patch(order, values("'discount':3"))
    expect changed_by(owner, order, "discount") == "owner"
  })
}

test "a cleared text or link names who cleared it, and is like any other blank" {
  with_server(() => {
    (owner, ed) = (open_shop(), member_in_role("ed", :editor))
    define(owner, "order", "discount", `{"kind":"number"}`)
    define(owner, "order", "remark", `{"kind":"text"}`)
    (acme, id) = (add(owner, "customer", ""), add(owner, "order", "'discount':null"))
    order = "/types/order/records/{id}"
    expect changed_by(owner, order, "discount") is none

    _ = owner.patch(order, values("'remark':'rush','customer':'{acme}'"))
    _ = ed.patch(order, values("'remark':'','customer':null"))
    for field in ["remark", "customer"] { expect changed_by(owner, order, field) == "ed" }
    expect ids_in(search(owner, "order", "where=is_blank(remark)")) == [id]
    expect owner.delete("/types/customer/records/{acme}").status() == 200

    expect owner.delete("/types/order/fields/remark").status() == 204
    define(owner, "order", "remark", `{"kind":"text"}`)
    expect changed_by(owner, order, "remark") is none
    expect changes_in(owner.delete(order)) == []
  })
}

test "an explanation refuses a bad `from_step`, and ignores a parameter that it doesn't have" {
  with_server(() => {
    shop = five_lines()
    path = "{shop.path("L1")}/explain/twice"
    expect shop.viewer.get("{path}?from_stp=1").body == shop.viewer.get(path).body
    later = shop.viewer.get("{path}?from_step=1")
    expect later.int_at("values.0.steps.size") == 1 and later.json_at("is_complete") == "false"
    expect later.text_at("values.0.steps.0.part") == "qty * 2"
    expect fault_in(shop.viewer.get("{path}?from_step=x")) == "bad_request in from_step"
  })
}

test "a value that a removed member cleared keeps their id, and is no change when its record goes" {
  with_server(() => {
    shop = five_lines()
    path = "{shop.path("L1")}/explain/remark"
    before = shop.viewer.get(path)
    expect before.json_at("values.0.value") == "null"
    expect before.text_at("values.0.entered.name") == "ed"

    ed_id = members_seen_by(shop.owner, "id")["ed"]
    expect shop.owner.delete("/members/{ed_id}").status() == 204
    entered = json.object().put("member", ed_id).put("at", before.text_at("values.0.entered.at"))
    expect shop.viewer.get(path).json_at("values.0.entered") == entered.finish()

    deleted = shop.owner.delete(shop.path("L1"))
    expect changes_in(deleted) == [`line.qty: "1" to null`, `line.twice: "2" to null`]
    expect deleted.int_at("recomputed") == 0
  })
}
