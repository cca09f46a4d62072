// Finding, sorting and totalling records, a page at a time.
import tasks
import server/scenarios { Reply, anonymous, kill, start }
import ./client { add, define, fault_in, ids_in, put_formula, search, with_server }
import ./samples { Shop, five_lines, open_shop, open_shop_with_totals }

with scenarios

// Ann and Bob have the orders A to D, and E is nobody's. Each line is named by its amount.
fn five_orders() -> Shop {
  owner = open_shop()
  define(owner, "order", "guests", `{"kind":"number"}`)
  define(owner, "line", "amount", `{"kind":"number"}`)
  expect put_formula(owner, "order", "total", "sum(line.order, amount)").status() == 200
  var shop = Shop(owner)
  for name in ["Ann", "Bob"] { shop.add(name, "customer", "'name':'{name}'") }
  (ann, bob) = ("'customer':'{shop.id("Ann")}'", "'customer':'{shop.id("Bob")}'")
  orders = [
    ("A", "{ann},'paid':true,'placed':'2027-01-05','guests':2", "0.1 0.2"),
    ("B", "{bob},'paid':false,'placed':'2026-12-31','guests':0", "100"),
    ("C", "{ann}", "9"),
    ("D", "{ann},'paid':true,'placed':'2027-01-05','guests':4", "60 40"),
    ("E", "'paid':false,'placed':'2027-01-02','guests':1", ""),
  ]

  for (letter, members, amounts) in orders {
    shop.add(letter, "order", members)
    for amount in amounts.words() {
      shop.add(amount, "line", "'order':'{shop.id(letter)}','amount':{amount}")
    }
  }

  shop
}

fn sort_values(page: Reply) -> Text {
  List.filled_by(ids_in(page).size, i => page.json_at("items.{i}.sort_value")).join(" ")
}

fn totals_in(page: Reply) -> (Int, Int, Text) {
  (page.int_at("count"), page.int_at("undecided"), page.json_at("sum"))
}

test "a search pages through the records that match, and counts them all on each page" {
  with_server(() => {
    shop = five_orders()
    first = shop.search("order", "where=not paid&limit=2&from=")
    last = shop.search("order", "where=not paid&limit=2&from={first.text_at("next")}")
    expect shop.names_in(first) == "B C" and first.int_at("count") == 3
    expect shop.names_in(last) == "E" and last.int_at("count") == 3
    expect last.json_at("next") == "null"
    expect shop.search("order", "where=not paid&limit=3").json_at("next") == "null"

    expect shop.viewer.get("/types/order/search").json_at("items")
      == shop.viewer.get("/types/order/records").json_at("items")
    expect shop.search("order", "where=false").body
      == `{"items":[],"next":null,"count":0,"undecided":0}`
  })
}

test "a record whose `where` is an error doesn't match, and is counted as undecided" {
  with_server(() => {
    shop = five_orders()
    found = shop.search("order", "where=total / guests > 1")
    expect shop.names_in(found) == "D"
    expect found.json_at("count") == "1" and found.json_at("undecided") == "1"
  })
}

test "a search that's refused names the parameter, even if there are no records" {
  with_server(() => {
    owner = open_shop_with_totals()
    refused: List<(Text, Text)> = [
      ("where=total", "bad_formula in where at 1"),
      ("where='é' = customer.nam", "bad_formula in where at 7"),
      ("where=", "bad_formula in where at 1"),
      ("where=paid{" ".repeat(1_997)}", "bad_formula in where at 1"),
      ("where=paid&where=paid", "bad_request in where"),
      ("sort=paid", "bad_formula in sort at 1"),
      ("sort=customer", "bad_formula in sort at 1"),
      ("descending=1", "bad_request in descending"),
      ("descending", "bad_request in descending"),
      ("linked=total:1", "bad_request in linked"),
      ("linked=customer", "bad_request in linked"),
      ("linked=customer:", "bad_request in linked"),
      ("linked=customer.:1", "bad_request in linked"),
      ("linked=customer.name:1", "bad_request in linked"),
      ("linked={"x".repeat(50_000)}:1", "bad_request in linked"),
      ("linked=:1", "bad_request in linked"),
      ("linked=", "bad_request in linked"),
      ("sum=total +", "bad_formula in sum at 8"),
      ("sum=placed", "bad_formula in sum at 1"),
      ("wher=paid", "bad_request in wher"),
      ("filter=paid", "bad_request in filter"),
      ("paid", "bad_request in paid"),
      ("from=zzz", "bad_request in from"),
      ("limit=0", "bad_request in limit"),
      ("limit=201", "bad_request in limit"),
      ("limit=many", "bad_request in limit"),
    ]

    for (query, fault) in refused { expect fault_in(search(owner, "order", query)) == fault }
    expect search(owner, "shop", "where=paid").status() == 404
    expect search(anonymous(), "order", "").status() == 401
  })
}

test "a search's page of large records ends where a list's does" {
  with_server(() => {
    owner = open_shop()
    for i in 0..30 { define(owner, "customer", "note{i}", `{"kind":"text"}`) }
    notes = List.filled_by(30, i => "'note{i}':'{"x".repeat(10_000)}'").join(",")
    ids = List.filled_by(6, _ => add(owner, "customer", notes))
    first = search(owner, "customer", "")
    expect ids_in(first) == ids[..4] and ids_in(owner.get("/types/customer/records")) == ids[..4]
    expect ids_in(search(owner, "customer", "from={first.text_at("next")}")) == ids[4..]
  })
}

test "a search sorts either way, with blanks and then errors last, and ties by id" {
  with_server(() => {
    shop = five_orders()
    orders: List<(Text, Text)> = [
      ("sort=total / guests", "E A D C B"),
      ("sort=total / guests&descending=true", "D A E C B"),
      ("sort=placed&descending=false", "B E A D C"),
      ("sort=placed&descending=true", "D A E B C"),
      ("descending=true", "E D C B A"),
    ]

    for (query, names) in orders { expect shop.names_in(shop.search("order", query)) == names }
    expect sort_values(shop.search("order", "sort=total / guests"))
      == `"0" "0.15" "25" null {"error":"division_by_zero"}`

    spending = "sum(order.customer where year(placed) = 2027, total)"
    best = shop.search("customer", "sort={spending}&descending=true")
    expect shop.names_in(best) == "Ann Bob" and sort_values(best) == `"100.3" "0"`
  })
}

test "a search goes on from where it ended, after that record is deleted and the service restarts" {
  with_server(() => {
    (shop, query) = (five_orders(), "sort=total&limit=2")
    first = shop.search("order", query)
    expect shop.names_in(first) == "E A"
    for name in ["0.1", "0.2", "A"] { expect shop.owner.delete(shop.path(name)).status() == 200 }

    kill()
    start([])
    second = shop.search("order", "{query}&from={first.text_at("next")}")
    expect shop.names_in(second) == "C B" and second.int_at("count") == 4
    last = shop.search("order", "{query}&from={second.text_at("next")}")
    expect shop.names_in(last) == "D" and last.json_at("next") == "null"
  })
}

test "a search refuses a `from` of another type, sort, direction or kind" {
  with_server(() => {
    shop = five_orders()
    next = shop.search("order", "sort=total&limit=2").text_at("next")
    for other in ["sort=placed", "sort=guests", "sort=total&descending=true", "limit=2"] {
      expect fault_in(shop.search("order", "{other}&from={next}")) == "bad_request in from"
    }

    of_lines = shop.search("line", "limit=2").text_at("next")
    expect fault_in(shop.search("order", "from={of_lines}")) == "bad_request in from"

    of_numbers = shop.search("order", "sort=guests&limit=2").text_at("next")
    expect shop.owner.delete("/types/order/fields/guests").status() == 204
    define(shop.owner, "order", "guests", `{"kind":"text"}`)
    expect fault_in(shop.search("order", "sort=guests&from={of_numbers}")) == "bad_request in from"
  })
}

test "all of a search but its `sort` may change between pages" {
  with_server(() => {
    shop = five_lines()
    next = shop.search("line", "sort=qty&limit=2").text_at("next")
    page = shop.search("line", "sort=qty&where=qty != 3&sum=twice&limit=1&from={next}")
    expect shop.names_in(page) == "L4" and totals_in(page) == (4, 0, `"24"`)
    expect fault_in(shop.search("line", "sort=(qty)&from={next}")) == "bad_request in from"
  })
}

// Pads a formula to 2,000 bytes, with tabs, which take three bytes each in a URL.
fn longest(formula: Str) -> Text { formula.pad_end(2_000, '\t') }

test "a search with the longest formulas pages through the longest texts" {
  with_server(() => {
    (owner, stem) = (open_shop(), each("x", `\u0001`).repeat(9_999))
    ids = ["c", "a", "b"].map(last => add(owner, "customer", "'name':'{stem}{last}'"))
    query = "where={longest("true")}&sort={longest("name")}&sum={longest("1")}&limit=1"
    var page = search(owner, "customer", query)
    expect ids_in(page) == [ids[1]]
    for id in [ids[2], ids[0]] {
      page = search(owner, "customer", "{query}&from={page.text_at("next")}")
      expect ids_in(page) == [id]
    }

    expect page.json_at("next") == "null"
  })
}

test "a search keeps the records that a link, or a path of links, leads from" {
  with_server(() => {
    shop = five_orders()
    expect shop.names_in(shop.search("line", "linked=order:{shop.id("A")}")) == "0.1 0.2"
    of_ann = "linked=order.customer:{shop.id("Ann")}"
    expect shop.names_in(shop.search("line", of_ann)) == "0.1 0.2 9 60 40"
    expect shop.link("60", "order", to: "B").status() == 200
    expect shop.link("0.1", "order", to: "D").status() == 200
    expect shop.names_in(shop.search("line", of_ann)) == "0.1 0.2 9 40"

    for id in [shop.id("E"), shop.id("Ann"), "{shop.id("A")}:", "\0", "x".repeat(50_000)] {
      expect shop.search("line", "linked=order:{id}").int_at("count") == 0
    }

    expect fault_in(shop.search("order", "linked=guests:{shop.id("A")}")) == "bad_request in linked"
  })
}

test "a search's sum is exact, and follows a line that moves" {
  with_server(() => {
    shop = five_orders()
    of_a = shop.search("line", "linked=order:{shop.id("A")}&sum=amount")
    expect totals_in(of_a) == (2, 0, `"0.3"`) and of_a.json_at("next") == "null"
    of_ann = "linked=order.customer:{shop.id("Ann")}&sum=amount"
    expect totals_in(shop.search("line", of_ann)) == (5, 0, `"109.3"`)
    expect shop.link("60", "order", to: "B").status() == 200
    expect totals_in(shop.search("line", of_ann)) == (4, 0, `"49.3"`)
    expect shop.search("line", "linked=order:{shop.id("E")}&sum=amount").body
      == `{"items":[],"next":null,"count":0,"undecided":0,"sum":"0"}`
  })
}

test "a search's count and sum cover all of its pages" {
  with_server(() => {
    (shop, query) = (five_orders(), "where=not paid&sort=total&descending=true&sum=total&limit=2")
    first = shop.search("order", query)
    last = shop.search("order", "{query}&from={first.text_at("next")}")
    expect shop.names_in(first) == "B C" and sort_values(first) == `"100" "9"`
    expect shop.names_in(last) == "E" and last.json_at("next") == "null"
    for page in [first, last] { expect totals_in(page) == (3, 0, `"109"`) }
  })
}

test "a search's sum is an error just if a rollup's would be" {
  with_server(() => {
    (shop, query) = (five_orders(), "where=total / guests > 1&sum=total")
    expect totals_in(shop.search("order", query)) == (1, 1, `{"error":"division_by_zero"}`)
    of_ann = shop.search("order", "{query}&linked=customer:{shop.id("Ann")}")
    expect shop.names_in(of_ann) == "D" and totals_in(of_ann) == (1, 0, `"100"`)

    sums: List<(Text, Text)> = [
      ("where=paid&sum=total / guests", `"25.15"`),
      ("sum=999999999999999999", `{"error":"number_too_large"}`),
      // A's error is the result, since its id is lower than B's.
      ("sum=round(1 / guests, total)&descending=true", `{"error":"not_a_whole_number"}`),
      ("where=1 / guests > 0&sum=round(1, total)", `{"error":"not_a_whole_number"}`),
    ]

    for (asked, sum) in sums { expect shop.search("order", asked).json_at("sum") == sum }
  })
}

test "a search shows the data at one moment, while editors move lines" {
  with_server(() => {
    shop = five_orders()
    _ = simulate(only: [], () => tasks.map_index(3, i => match i {
      0 => { expect shop.link("60", "order", to: "B").status() == 200 }
      1 => { expect shop.link("9", "order", to: "E").status() == 200 }
      else => {
        page = shop.search("order", "where=total = sum(line.order, amount)&sum=total")
        expect totals_in(page) == (5, 0, `"209.3"`)
      }
    }))
  })
}
