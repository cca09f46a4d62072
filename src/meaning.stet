// What a formula comes to, as NOTES.md defines it. Only claims use this: evaluation.stet is proved
// to give the same value.
import ./names { Place, RecordId }
import ./number { Number, fits, fraction_fits, is_nearest }
import ./operations
import ./state { State }
import ./syntax { Expr, FieldPath, Operation, Rollup }
import ./value { Value }

pub spec fn meaning(state: State, record: RecordId, expr: Expr) -> Value {
  match expr.form {
    :literal(literal) => literal
    :path(path) => at_end(state, record, path, 0)
    :apply(operation, operands) =>
      combined(operation, operands.map(operand => meaning(state, record, operand)))
    :rollup(rollup) => total(shares(state, state.linked(record.id, rollup.link), rollup))
  }
}

// The value that the path leads to from `record`, which its first `taken` links have reached.
pub spec fn at_end(state: State, record: RecordId, path: FieldPath, taken: Int) -> Value {
  decreases path.links.size - taken

  if not 0 <= taken < path.links.size { return state.at(Place { record, field: path.field }) }
  :link(target) = state.at(Place { record, field: path.links[taken] }) else return :blank
  at_end(state, target, path, taken + 1)
}

// A condition ignores the operands that it doesn't need.
pub spec fn combined(operation: Operation, values: [Value]) -> Value {
  first = values.get(0) else :blank
  second = values.get(1) else :blank
  match operation {
    :if_error => if first is :error(_) { second } else { first }
    :coalesce => if first is :blank { second } else { first }
    :choose | :both | :either if first is :error(_) => first
    :choose => if first is :boolean(true) { second } else { values.get(2) else :blank }
    :both => if first is :boolean(true) { as_condition(second) } else { :boolean(false) }
    :either => if first is :boolean(true) { first } else { as_condition(second) }
    else => applied(operation, values)
  }
}

// The evaluator gives no value where the operation panics, so any will do here.
spec fn applied(operation: Operation, values: [Value]) -> Value {
  if values.size > Size.max_items() { return :blank }
  if operations.apply(operation, values) returns value { return value }
  :blank
}

spec fn as_condition(value: Value) -> Value {
  if value is :error(_) { value } else { :boolean(value is :boolean(true)) }
}

// Each record's share, in their order.
pub spec fn shares(state: State, children: [RecordId], rollup: Rollup) -> [Value] {
  last = children.last() else return []
  shares(state, children[..children.size - 1], rollup) + [share(state, last, rollup)]
}

// What one linked record adds to a rollup.
pub spec fn share(state: State, child: RecordId, rollup: Rollup) -> Value {
  if rollup.filter is some(filter) {
    passes = meaning(state, child, filter)
    if passes is :error(_) { return passes }
    if passes is not :boolean(true) { return :blank }
  }

  term = rollup.term else return :number(Number { units: 1_000_000_000_000 })
  meaning(state, child, term)
}

// The first error, or else the exact sum.
pub spec fn total(shares: [Value]) -> Value {
  if shares.find_where(value => value is :error(_)) is some(at) { return shares[at] }
  exactly(shares.sum(units_of))
}

pub spec fn units_of(value: Value) -> Int {
  if value is :number(n) { n.units } else { 0 }
}

// The number that has this many trillionths, if it fits.
pub spec fn exactly(units: Int) -> Value {
  if fits(units) { :number(Number { units }) } else { :error(:number_too_large) }
}

// Whether `answer` is right for this operator on two numbers. Any answer will do for a function.
pub spec fn is_right_answer(operation: Operation, a: Number, b: Number, answer: Value) -> Bool {
  one = 1_000_000_000_000
  match operation {
    :add => answer == exactly(a.units + b.units)
    :subtract => answer == exactly(a.units - b.units)
    :multiply => match answer {
      :number(product) => is_nearest(product.units, a.units * b.units, one)
      :error(_) => not fraction_fits(a.units * b.units, one)
      else => false
    }
    :divide => match answer {
      :number(quotient) => b.units != 0 and is_nearest(quotient.units, a.units * one, b.units)
      :error(problem) => (problem is :division_by_zero) == (b.units == 0)
      else => false
    }
    else => true
  }
}
