// The types and records that scenes start from.
import server/scenarios { TestClient }
import ./client { define, log_in, put_formula }

// Defines customers, their orders and the orders' lines, and returns the owner.
pub fn open_shop() -> TestClient {
  owner = log_in("owner")
  for name in ["customer", "order", "line"] { _ = owner.post("/types", `{"name":"` + name + `"}`) }
  define(owner, "customer", "name", `{"kind":"text"}`)
  define(owner, "order", "customer", `{"kind":"link","to":"customer"}`)
  define(owner, "order", "placed", `{"kind":"date"}`)
  define(owner, "order", "paid", `{"kind":"boolean"}`)
  define(owner, "line", "order", `{"kind":"link","to":"order"}`)
  define(owner, "line", "price", `{"kind":"number"}`)
  define(owner, "line", "quantity", `{"kind":"number"}`)
  owner
}

// Like `open_shop`, with each line's amount, each order's total and each customer's spending.
pub fn open_shop_with_totals() -> TestClient {
  owner = open_shop()
  expect put_formula(owner, "line", "amount", "price * quantity").status() == 200
  expect put_formula(owner, "order", "total", "sum(line.order, amount)").status() == 200
  expect put_formula(owner, "customer", "spent", "sum(order.customer where paid, total)").status()
    == 200
  owner
}
