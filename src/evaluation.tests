import ./model_functions { Datum, functions }
import ./shop { empty_shop, from_model, in_model, record, save, shown }
import ./state { Cell }
import ./syntax
import ./typing

// Order 1 has three lines, one with no product. Its `paid` and `discount` are blank.
fn sample() -> State {
  var state = empty_shop()
  _ = save(edit state, "customer 1", "'name':' Zoë '")
  _ = save(edit state, "order 1", "'customer':'1','placed':'2028-01-31'")
  _ = save(edit state, "product 1", "'price':0.1")
  _ = save(edit state, "line 1", "'order':'1','product':'1','quantity':2")
  _ = save(edit state, "line 2", "'order':'1','product':'1','quantity':1")
  _ = save(edit state, "line 3", "'order':'1','quantity':0")
  _ = save(edit state, "line 4", "'quantity':100")
  state
}

// Like the service, this only evaluates a formula that the type checker accepts.
fn on_order(source: Str) -> Text {
  (state, expr) = (sample(), syntax.parse(source))
  _ = typing.kind_of(state, "order", expr)
  shown(evaluate(state, record("order 1"), expr))
}

test "arithmetic" {
  expect on_order("0.1 + 0.2 * 3 - -1 / 4") == "0.95"
    and on_order("round(abs(-2.675), 2)") == "2.68"
  expect on_order("min(2, 10) - max(2, 10)") == "-8"
  expect on_order("1000000000 * 1000000000") == "number_too_large"
  expect on_order("round(1, 0.5)") == "not_a_whole_number"
}

test "text" {
  expect on_order("upper(trim(customer.name)) & lower('-É') & text(1.50)") == "ZOË-é1.5"
  expect on_order("length(customer.name)") == "5"
    and on_order("contains(customer.name, 'oë')") == "true"
  expect on_order("text(placed) & text(true) & text(discount)") == "2028-01-31true"
  expect on_order("'{"x".repeat(10_000)}' & 'x'") == "text_too_long"
}

test "dates" {
  expect on_order("placed + 30") == "2028-03-01" and on_order("placed - 31") == "2027-12-31"
  expect on_order("add_months(placed, 1)") == "2028-02-29"
  expect on_order("date(2028, 1, 1) - placed") == "-30"
  expect on_order("year(placed) * 10000 + month(placed) * 100 + day(placed)") == "20280131"
  expect on_order("placed + 0.5") == "not_a_whole_number"
  far = each("999999999999999999", "-999999999999999999")
  expect on_order(
    each(
      "placed + {far}",
      "placed - {far}",
      "add_months(placed, {far})",
      "date({far}, {far}, 1)",
      "date(2027, 2, 29)",
    )
  ) == "no_such_date"
}

test "comparisons" {
  (low, high) = each(("2", "10"), ("'a'", "'b'"), ("placed", "placed + 1"))
  for operator, holds in Map.of_pairs([
    ("<", "tff"),
    ("<=", "ttf"),
    ("=", "ftf"),
    ("!=", "tft"),
    (">=", "ftt"),
    (">", "fft"),
  ]) {
    answers = [(low, high), (low, low), (high, low)].map(((a, b)) => on_order("{a} {operator} {b}"))
    expect answers.map(answer => "{answer[..1]}").join("") == holds
  }
}

test "a blank spreads through arithmetic, is empty as text, and is false as a condition" {
  expect on_order(each("1 - discount", "1 / discount", "placed + discount", "max(1, discount)"))
    == "blank"
  expect on_order("customer.referrer.name") == "blank" and on_order("coalesce(discount, 5)") == "5"
  expect on_order("customer.referrer.name & 'x'") == "x" and on_order("coalesce(1, 5)") == "1"
  expect on_order(
    each("not paid", "paid = false", "is_blank(trim(' '))", "customer.referrer.name = ''")
  ) == "true"
  expect on_order(
    each("discount < 1", "discount >= discount", "discount = 0", "true and paid", "paid or paid")
  ) == "false"
  expect on_order("if(paid, 1, 2)") == "2"
}

test "a division by zero is an error, unless a condition avoids it or if_error catches it" {
  expect on_order(
    each(
      "1 / 0 + discount",
      "discount / 0",
      "coalesce(1 / 0, 1)",
      "if(1 / 0 > 1, 1, 2)",
      "true and 1 / 0 > 1",
      "is_blank(0 / 0)",
    )
  ) == "division_by_zero"
  expect on_order(each("if(true, 7, 1 / 0)", "if_error(1 / 0, 7)", "if_error(7, 1 / 0)")) == "7"
  expect on_order("false and 1 / 0 > 1") == "false" and on_order("true or 1 / 0 > 1") == "true"
}

test "a rollup covers the linked records that pass its filter, and skips blanks" {
  expect on_order("sum(line.order, quantity * product.price)") == "0.3"
  expect on_order("count(line.order)") == "3"
    and on_order("count(line.order where quantity > 0)") == "2"
  expect on_order("sum(line.order where false, 1)") == "0"
  expect on_order(each("sum(line.order, 1 / quantity)", "count(line.order where 1 / quantity > 0)"))
    == "division_by_zero"
  expect on_order("sum(line.order where quantity != 0, 1 / quantity)") == "1.5"
  expect on_order("sum(line.order, 400000000000000000)") == "number_too_large"
}

test "a rollup with different errors is the error of the lowest id that it includes" {
  // A quantity of 0 divides by zero, 0.5 isn't a number of places, and 2 is fine.
  faulty = "round(1 / quantity, quantity)"
  (source, without_zero) = each(
    ("sum(line.order, {faulty})", "sum(line.order where quantity != 0, {faulty})"),
    (
      "count(line.order where {faulty} > 0)",
      "count(line.order where quantity != 0 and {faulty} > 0)",
    ),
    (
      "sum(line.order where 1 / quantity > 0, {faulty})",
      "sum(line.order where quantity != 0, {faulty})",
    ),
  )

  (zero, half) = each(("2", "3"), ("3", "2"))
  var state = empty_shop()
  _ = save(edit state, "order 1", "")
  var lines = [("1", "2"), (zero, "0"), (half, "0.5")]
  if each(false, true) { lines.reverse() }  // The order of entry doesn't matter.
  for (id, quantity) in lines {
    _ = save(edit state, "line {id}", "'order':'1','quantity':{quantity}")
  }

  expect shown(evaluate(state, record("order 1"), syntax.parse(source)))
    == if zero < half { "division_by_zero" } else { "not_a_whole_number" }
  expect shown(evaluate(state, record("order 1"), syntax.parse(without_zero)))
    == "not_a_whole_number"
}

// One or two of each kind, with a blank and an error among them.
const samples: List<Text> = [
  "-1.5", "0", "999999999999999999", "discount", "1 / 0", "'ß'", "''", "placed",
  "placed + discount", "true", "paid", "customer", "customer.referrer",
]

test "whatever the type checker accepts gives a value of the kind that it said" {
  state = sample()
  parts = samples.map(source => syntax.parse(source))
  var lists = parts.map(a => List.filled(1, a))
  for a in parts {
    for b in parts {
      lists.push([a, b])
      for c in parts { lists.push([a, b, c]) }
    }
  }

  operation = each(Operation.all)
  var accepted = 0
  for operands in lists {
    expr = Expr { start: 0, end: 0, form: :apply(operation, operands) }
    kind = typing.kind_of(state, "order", expr) catch _ { continue }
    expect evaluate(state, record("order 1"), expr).fits(kind)
    accepted += 1
  }

  expect accepted > 0
}

test "each operator and function agrees with the model, on every mix of sample values" {
  function = functions[each(0..functions.size)]
  var lists: List<List<Datum>> = [[]]
  for index, sort in function.takes {
    (usual, extreme) = model_functions.samples(sort)
    error = Datum.error(["text_too_long", "no_such_date", "number_too_large"][index])
    lists = lists.flat_map(list => (usual + extreme + [:blank, error]).map(last => list + [last]))
  }

  names: List<Text> = ["x", "y", "z"]
  expr = syntax.parse(function.written(names[..function.takes.size]))
  for operands in lists {
    var state = State {}
    for index, operand in operands {
      state.cells.put(("a", names[index], "1"), Cell { value: from_model(operand) })
    }

    expect in_model(evaluate(state, record("a 1"), expr)) == function.of(operands)
  }
}

test "the model has every operation" {
  used = Set.of(functions.filter_map(function => {
    form = syntax.parse(function.written(function.takes.map(_ => "x"))).form
    if form is :apply(operation, _) { operation } else { none }
  }))

  expect used == Set.of(Operation.all)
}
