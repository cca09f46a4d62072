// Editing records, and the totals that follow.
import tasks
import server/scenarios { Reply, TestClient, anonymous, set_disk_fault }
import ./client { add, changes_in, member_in_role, values, with_server }
import ./samples { open_shop, open_shop_with_totals }

with scenarios

test "an editor changes plain values and is told which changed, and a viewer only reads" {
  with_server(() => {
    _ = open_shop()
    (ed, vi) = (member_in_role("ed", :editor), member_in_role("vi", :viewer))
    line = "/types/line/records/{add(ed, "line", "'price':123456789012345678.10,'quantity':'2'")}"
    expect vi.get(line).json_at("values")
      == `{"order":null,"price":"123456789012345678.1","quantity":"2"}`
    expect changes_in(ed.patch(line, values("'price':null,'quantity':2.0")))
      == [`line.price: "123456789012345678.1" to null`]

    expect vi.patch(line, values("'price':1")).status() == 403 and vi.delete(line).status() == 403
    expect vi.post("/types/line/records", values("")).status() == 403
    expect anonymous().get(line).status() == 401

    _ = add(ed, "line", "")
    next = vi.get("/types/line/records?limit=1").text_at("next")
    expect vi.get("/types/line/records?from={next}").int_at("items.size") == 1
    expect changes_in(ed.delete(line)) == [`line.quantity: "2" to null`]
    expect vi.get(line).status() == 404 and ed.patch(line, values("")).status() == 404
  })
}

test "an edit with one bad value saves none" {
  with_server(() => {
    owner = open_shop()
    id = add(owner, "order", "'placed':'2027-01-31'")
    for bad in ["'placed':'2027-02-30'", "'placed':5", "'colour':1", "'customer':'{id}'"] {
      expect owner.patch("/types/order/records/{id}", values("'paid':true,{bad}")).text_at("error")
        == "bad_value"
    }

    expect owner.get("/types/order/records/{id}").json_at("values")
      == `{"customer":null,"paid":null,"placed":"2027-01-31"}`
    for bad in ["'price':0.0000000000001", "'price':1e18", "'order':'{"x".repeat(50_000)}'"] {
      expect owner.post("/types/line/records", values(bad)).status() == 400
    }

    expect owner.post("/types/customer/records", values("'name':'{"x".repeat(10_001)}'")).status()
      == 400
    expect owner.get("/types/line/records").int_at("items.size") == 0
  })
}

test "totals follow an edit, a move and a deletion" {
  with_server(() => {
    owner = open_shop_with_totals()
    (ann, bo) = (add(owner, "customer", ""), add(owner, "customer", ""))
    order = add(owner, "order", "'customer':'{ann}','paid':true")
    _ = add(owner, "line", "'order':'{order}','price':0.1,'quantity':1")
    line = "/types/line/records/{add(owner, "line", "'order':'{order}','price':0.1,'quantity':1")}"

    edited = owner.patch(line, values("'quantity':2"))
    expect edited.int_at("recomputed") == 3
      and changes_in(edited) == [
        `line.quantity: "1" to "2"`,
        `line.amount: "0.1" to "0.2"`,
        `order.total: "0.2" to "0.3"`,
        `customer.spent: "0.2" to "0.3"`,
      ]

    // The amount comes out the same, so nothing that reads it is recomputed.
    expect owner.patch(line, values("'price':0.2,'quantity':1")).int_at("recomputed") == 1

    moved = owner.patch("/types/order/records/{order}", values("'customer':'{bo}'"))
    expect changes_in(moved)[1..]
      == [`customer.spent: "0.3" to "0"`, `customer.spent: "0" to "0.3"`]
    expect moved.text_at("changes.1.id") == ann and moved.text_at("changes.2.id") == bo

    expect owner.patch(line, values("'amount':null")).text_at("error") == "computed"
    expect changes_in(owner.delete(line)).last() == `customer.spent: "0.3" to "0.1"`
  })
}

// Job 0 moves the order to `buyer`, and each of the others adds a line that's worth 3.
fn work_on_order(editor: TestClient, job: Int, order: Str, buyer: Str) -> Reply {
  client = editor.with_header("idempotency-key", "job-{job}")
  if job == 0 {
    return client.patch("/types/order/records/{order}", values("'customer':'{buyer}'"))
  }

  client.post("/types/line/records", values("'order':'{order}','price':1.5,'quantity':2"))
}

fn spent(viewer: TestClient, customer: Str) -> Text {
  viewer.get("/types/customer/records/{customer}").text_at("values.spent")
}

// Each run has another fault: a crash, a power loss, a full disk or a failed sync.
test "whatever fails while editors work at once, totals are right and a retry counts once" {
  set_time_limit(120s)
  with_server(() => {
    owner = open_shop_with_totals()
    (ann, bo) = (add(owner, "customer", ""), add(owner, "customer", ""))
    order = add(owner, "order", "'customer':'{ann}','paid':true")
    replies = simulate(() => tasks.map_index(3, i => work_on_order(owner, i, order, bo)))

    lines = owner.get("/types/line/records")
    for reply in replies[1..] {
      if reply.end is :status(201) { expect lines.contains(reply.text_at("id")) }
    }

    buyer = owner.get("/types/order/records/{order}").text_at("values.customer")
    if replies[0].end is :status(200) { expect buyer == bo }
    for customer in [ann, bo] {
      expect spent(owner, customer)
        == if customer == buyer { "{lines.int_at("items.size") * 3}" } else { "0" }
    }

    for i in 0..3 {
      expect work_on_order(owner, i, order, bo).status() == if i == 0 { 200 } else { 201 }
    }

    expect spent(owner, ann) == "0" and spent(owner, bo) == "6"
  })
}

test "a write that the disk stops isn't told that it kept others waiting" {
  with_server(() => {
    owner = open_shop()
    is_full = each(false, true)
    set_disk_fault(if is_full { :full } else { :error })
    for _ in 0..2 {
      refused = owner.post("/types/line/records", values(""))
      expect refused.status() == if is_full { 507 } else { 503 }
      expect not refused.contains("waiting")
    }
  })
}
