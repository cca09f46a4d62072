// Tries the built server, for what a simulation can't show: real sockets and files, and speed.
import exec
import json { Json }
import tasks
import web
import ./client { Edited, Item, add, add_types, define, log_in, send, start, stop, value_of }

data Explanation is Json { is_complete: Bool }
data Found is Json { items: List<Item>, next: Text?, count: Int, sum: Text }

const editors = 40
const lines = 100_000

fn check_total(api: web.Client, order: Str, expected: Str) {
  if value_of(api, "order", order, "total") != expected { panic("the order's total is wrong") }
}

// Every line has the same amount, so the second page has to go on from the first by id.
fn check_search(api: web.Client, order: Str) {
  var from = "", ids = List<Text>()
  for _ in 0..2 {
    found = api.get_json<Found>(
      "/types/line/search?linked=order:{order}&sort=amount&sum=amount&limit=200&from={from}"
    )
    if found.count != lines or found.sum != "21000" { panic("the search's totals are wrong") }
    ids += found.items.map(item => item.id)
    from = found.next else panic("the search should have more pages")
  }

  if Set.of(ids).size != 400 or not ids.is_sorted() { panic("the search's pages are wrong") }
}

// One order has 100,000 lines, all for one product, whose price then changes.
fn main() {
  var server = start()
  api = log_in()
  add_types(api, ["order", "line", "product"])
  define(api, "product", "price", `{"kind":"number"}`)
  define(api, "line", "order", `{"kind":"link","to":"order"}`)
  define(api, "line", "product", `{"kind":"link","to":"product"}`)
  define(api, "line", "amount", `{"kind":"number","formula":"3 * product.price"}`)
  order = add(api, "order", json.object())
  product = add(api, "product", json.object().put("price", "0.1"))
  _ = tasks.map_index(
    editors,
    _ => for _ in 0..lines / editors {
      _ = add(api, "line", json.object().put("order", order).put("product", product))
    },
  )

  define(api, "order", "total", `{"kind":"number","formula":"sum(line.order, amount)"}`)
  define(api, "line", "share", `{"kind":"number","formula":"amount / order.total"}`)
  check_total(api, order, "30000")

  // The price, each amount and the total change. Each share is worked out, and comes out the same.
  edited =
    send<Edited>(api, "PATCH", "/types/product/records/{product}", `{"values":{"price":0.07}}`)
  if edited.changes.size != lines + 2 or edited.recomputed != 2 * lines + 1 {
    panic("the edit didn't reach just what depends on it")
  }

  if api.get_json<Explanation>("/types/order/records/{order}/explain/total").is_complete {
    panic("a long explanation should be cut short")
  }

  // The longest formula, which is also the deepest.
  deepest = json.object().put("kind", "number").put("formula", "1" + "+1".repeat(999)).finish()
  define(api, "order", "deepest", deepest)

  _ = exec.stop(server, :kill, 0s)
  server = start()
  check_total(api, order, "21000")
  check_search(api, order)
  stop(server)
}
