// Deletes an order of 100,000 lines on the built server, in one request.
import json { Json }
import tasks
import web
import ./client { Item, add, add_types, define, log_in, start, stop, value_of }

data Deleted is Json { deleted: List<Item> }

const editors = 40
const lines = 100_000

fn add_line(api: web.Client, order: Str, qty: Int, product: Str) {
  _ = add(api, "line", json.object().put("order", order).put("qty", qty).put("product", product))
}

fn check_totals(api: web.Client, ann: Str, spend: Str, pen: Str, sold: Str) {
  if value_of(api, "customer", ann, "spend") != spend
      or value_of(api, "product", pen, "sold") != sold {
    panic("a total is wrong")
  }
}

fn main() {
  server = start()
  api = log_in()
  add_types(api, ["customer", "order", "line", "product"])
  define(api, "product", "price", `{"kind":"number"}`)
  define(api, "order", "customer", `{"kind":"link","to":"customer"}`)
  define(api, "line", "order", `{"kind":"link","to":"order"}`)
  define(api, "line", "product", `{"kind":"link","to":"product"}`)
  define(api, "line", "qty", `{"kind":"number"}`)
  pen = add(api, "product", json.object().put("price", 2))
  ink = add(api, "product", json.object().put("price", 5))
  ann = add(api, "customer", json.object())
  orders = List.filled_by(4, _ => add(api, "order", json.object().put("customer", ann)))
  add_line(api, orders[0], 3, pen)
  add_line(api, orders[0], 2, ink)
  add_line(api, orders[1], 1, pen)
  large = orders[3]
  _ = tasks.map_index(editors, _ => for _ in 0..lines / editors { add_line(api, large, 1, pen) })

  // The formulas come last, or each new line would have all the others summed again.
  define(api, "line", "amount", `{"kind":"number","formula":"qty * product.price"}`)
  define(api, "order", "total", `{"kind":"number","formula":"sum(line.order, amount)"}`)
  define(api, "customer", "spend", `{"kind":"number","formula":"sum(order.customer, total)"}`)
  define(api, "product", "sold", `{"kind":"number","formula":"sum(line.product, qty)"}`)
  check_totals(api, ann, "200018", pen, "100004")

  request = web.Request { method: "DELETE", max_body: 128 << 20 }
  response = api.request("/types/order/records/{large}?with=line.order", request)
  ids = json.decode<Deleted>(response.body).deleted.map(item => item.id)
  if ids.size != lines + 1 or Set.of(ids).size != ids.size { panic("each record is listed once") }
  if ids[0] != large or not ids[1..].is_sorted() { panic("the deleted records are out of order") }
  check_totals(api, ann, "18", pen, "4")
  stop(server)
}
