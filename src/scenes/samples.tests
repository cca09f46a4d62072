// The types and records that scenes start from.
import server/scenarios { Reply, TestClient }
import ../names { RecordId }
import ./client { add, add_member_by, define, ids_in, log_in, put_formula, search, values }

// Defines customers, their orders and the orders' lines, and returns the owner.
pub fn open_shop() -> TestClient {
  owner = log_in("owner")
  for name in ["customer", "order", "line"] { _ = owner.post("/types", `{"name":"` + name + `"}`) }
  define(owner, "customer", "name", `{"kind":"text"}`)
  define(owner, "order", "customer", `{"kind":"link","to":"customer"}`)
  define(owner, "order", "placed", `{"kind":"date"}`)
  define(owner, "order", "paid", `{"kind":"boolean"}`)
  define(owner, "line", "order", `{"kind":"link","to":"order"}`)
  define(owner, "line", "price", `{"kind":"number"}`)
  define(owner, "line", "quantity", `{"kind":"number"}`)
  owner
}

// Like `open_shop`, with each line's amount, each order's total and each customer's spending.
pub fn open_shop_with_totals() -> TestClient {
  owner = open_shop()
  expect put_formula(owner, "line", "amount", "price * quantity").status() == 200
  expect put_formula(owner, "order", "total", "sum(line.order, amount)").status() == 200
  expect put_formula(owner, "customer", "spent", "sum(order.customer where paid, total)").status()
    == 200
  owner
}

// A shop whose records a scene calls by names of its own, such as "Ann" or "A1".
pub data Shop {
  owner: TestClient,
  editor: TestClient,
  viewer: TestClient,
  records: Map<Text, RecordId> = Map(),
}

pub fn Shop.new(take owner: TestClient) -> Shop {
  _ = add_member_by(owner, "ed", :editor)
  _ = add_member_by(owner, "vi", :viewer)
  Shop { owner, editor: log_in("ed"), viewer: log_in("vi") }
}

pub fn Shop.add(edit self, name: Str, type_name: Str, members: Str) {
  @records[name] = RecordId { type_name, id: add(@editor, type_name, members) }
}

pub fn Shop.id(self, name: Str) -> Text { @records[name].id }

pub fn Shop.path(self, name: Str) -> Text {
  "/types/{@records[name].type_name}/records/{@id(name)}"
}

pub fn Shop.link(self, name: Str, field: Str, to: Str) -> Reply {
  @editor.patch(@path(name), values("'{field}':'{@id(to)}'"))
}

pub fn Shop.delete(self, name: Str, links: Str) -> Reply {
  @editor.delete("{@path(name)}?with={links}")
}

pub fn Shop.search(self, type_name: Str, query: Str) -> Reply { search(@viewer, type_name, query) }

// Returns the records in one of the reply's lists, as in "A A1 A2".
pub fn Shop.names_in(self, reply: Reply, list: Str = "items") -> Text {
  ids_in(reply, list).map(id => @records.keys().filter(name => @id(name) == id)[0]).join(" ")
}

// The only type is `line`, which has no records yet.
pub fn no_lines() -> Shop {
  owner = log_in("owner")
  _ = owner.post("/types", `{"name":"line"}`)
  define(owner, "line", "qty", `{"kind":"number"}`)
  define(owner, "line", "remark", `{"kind":"text"}`)
  expect put_formula(owner, "line", "twice", "qty * 2").status() == 200
  Shop(owner)
}

pub fn Shop.add_line(edit self, qty: Int) { @add("L{qty}", "line", "'qty':{qty}") }

// The lines L1 to L5 have a `qty` of 1 to 5. The editor has set L1's `remark`, and then cleared it.
pub fn five_lines() -> Shop {
  var shop = no_lines()
  for qty in 1..=5 { shop.add_line(qty) }
  for remark in ["'rush'", "null"] {
    expect shop.editor.patch(shop.path("L1"), values("'remark':{remark}")).status() == 200
  }

  shop
}
