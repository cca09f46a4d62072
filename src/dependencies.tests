import ./shop { empty_shop, save }
import ./syntax

// Each customer has one order, with one line, for one product, and all four have the same id.
// Customer 3's line is the exception, and is for product 1.
fn sample() -> State {
  var state = empty_shop()
  for id in 1..=3 {
    _ = save(edit state, "customer {id}", "")
    _ = save(edit state, "product {id}", "")
    _ = save(edit state, "order {id}", "'customer':'{id}'")
    _ = save(edit state, "line {id}", "'order':'{id}','product':'{if id == 3 { 1 } else { id }}'")
  }

  state
}

// Makes an edit, and returns the ids of the records in which this formula has to be recomputed.
fn due_in(type_name: Str, source: Str, edited: Str, members: Str) -> List<Text> {
  var state = sample()
  spec before = state
  changed = save(edit state, edited, members).changes
    .group_by(change => FieldId { type_name: change.record.type_name, name: change.field })
  affected(state, proof_only(before), type_name, syntax.parse(source), changed).keys().sorted()
}

test "a path is affected by its field and by each link on the way" {
  source = "order.customer.name"
  expect due_in("line", source, "customer 2", "'name':'Bo'") == ["2"]
  expect due_in("line", source, "order 1", "'customer':'2'") == ["1"]
  expect due_in("line", source, "line 3", "'order':null") == ["3"]
  expect due_in("line", source, "order 1", "'paid':true").is_empty()
}

test "a rollup is affected by what its records read, and a move affects both parents" {
  source = "sum(order.customer where paid, sum(line.order, product.price))"
  expect due_in("customer", source, "product 1", "'price':5") == ["1", "3"]
  expect due_in("customer", source, "order 2", "'paid':true") == ["2"]
  expect due_in("customer", source, "line 1", "'order':'2'") == ["1", "2"]
  expect due_in("customer", source, "order 3", "'customer':'1'") == ["1", "3"]
  expect due_in("customer", source, "line 1", "'quantity':2").is_empty()
}
