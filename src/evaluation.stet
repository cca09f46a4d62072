// Works out a checked formula for one record, from the values that are stored now.
import ./meaning { at_end, combined, is_right_answer, meaning, share, shares, total, units_of }
import ./names { RecordId }
import ./number { Number }
import ./operations
import ./state { State }
import ./syntax { Expr, FieldPath, Operation, Rollup }
import ./value { Value }

// Is told the value of each part of a formula as it's worked out, and the record that it was for.
// It fails to stop the work there.
pub type Observer<E> = fn(RecordId, Expr, Value) fails E

pub fn evaluate(state: State, record: RecordId, expr: Expr) -> Value {
  claim result == meaning(state, record, expr)

  // A formula's + and - are exact, its * and / are as near as can be, and / never hides a zero.
  claim if expr.form is :apply(operation, [left, right])
      and meaning(state, record, left) is :number(a)
      and meaning(state, record, right) is :number(b) {
    is_right_answer(operation, a, b, result)
  }

  evaluate_observed(state, record, expr, (_, _, _) => {})
}

pub fn evaluate_observed<E>(
  state: State,
  record: RecordId,
  expr: Expr,
  observe: Observer<E>,
) -> Value fails E {
  claim if succeeds { result == meaning(state, record, expr) }

  value: Value = match expr.form {
    :literal(literal) => literal
    :path(path) => follow(state, record, path)
    :apply(operation, operands) => apply(state, record, operation, operands, observe)
    :rollup(rollup) => roll_up(state, record, rollup, observe)
  }

  observe(record, expr, value)
  value
}

// A path through a blank link is blank.
fn follow(state: State, record: RecordId, path: FieldPath) -> Value {
  claim result == at_end(state, record, path, 0)

  var reached = record
  for at, link in path.links {
    invariant at_end(state, reached, path, at) == at_end(state, record, path, 0)

    :link(target) = state.value(reached, link) else return :blank
    reached = target
  }

  state.value(reached, path.field)
}

// Conditions work out only the operands that they need, so `if(n = 0, 0, 1 / n)` is never an error.
fn apply<E>(
  state: State,
  record: RecordId,
  operation: Operation,
  operands: [Expr],
  observe: Observer<E>,
) -> Value fails E {
  claim if succeeds {
    result == combined(operation, operands.map(operand => meaning(state, record, operand)))
  }

  if operation is not :choose | :both | :either | :coalesce | :if_error {
    var values = List<Value>()
    for at, operand in operands {
      invariant values == operands[..at].map(each_one => meaning(state, record, each_one))

      values.push(evaluate_observed(state, record, operand, observe))
    }

    return operations.apply(operation, values)
  }

  first = evaluate_observed(state, record, operands[0], observe)
  match (operation, first) {
    (:if_error, :error(_)) | (:coalesce, :blank) =>
      evaluate_observed(state, record, operands[1], observe)
    (:if_error | :coalesce, _) | (_, :error(_)) => first
    (:choose, _) =>
      evaluate_observed(state, record, operands[if first.is_true() { 1 } else { 2 }], observe)
    (:both, _) if not first.is_true() => :boolean(false)
    (:either, :boolean(true)) => first
    else => match evaluate_observed(state, record, operands[1], observe) {
      :error(problem) => :error(problem)
      second => :boolean(second.is_true())
    }
  }
}

// An error in any record that's included is the result, since a total without it would be wrong.
fn roll_up<E>(state: State, parent: RecordId, rollup: Rollup, observe: Observer<E>) -> Value
    fails E {
  claim if succeeds {
    result == total(shares(state, state.linked(parent.id, rollup.link), rollup))
  }

  spec parts = shares(state, state.linked(parent.id, rollup.link), rollup)
  proof each_child_has_a_share(state, state.linked(parent.id, rollup.link), rollup)
  var terms = List<Number>()
  link = Value.link(parent)
  for at, child in state.children(parent.id, rollup.link) {
    invariant every i in 0..at { parts[i] is not :error(_) }
    invariant terms.sum(term => term.units) == parts[..at].sum(units_of)

    prove parts[at] == share(state, child, rollup)
    observe(child, rollup.link_part, link)
    if rollup.filter is some(filter) {
      passes = evaluate_observed(state, child, filter, observe)
      if passes is :error(_) { return passes }
      if not passes.is_true() { continue }
    }

    term = rollup.term else {
      terms.push(Number.one())
      continue
    }

    match evaluate_observed(state, child, term, observe) {
      :number(amount) => terms.push(amount)
      :blank => {}
      :error(problem) => return :error(problem)
      else => panic("a checked formula only sums numbers")
    }
  }

  Value.number(number.sum(terms)) catch problem { :error(problem) }
}

proof fn each_child_has_a_share(state: State, children: [RecordId], rollup: Rollup) {
  claim shares(state, children, rollup).size == children.size
  claim every i, child in children {
    shares(state, children, rollup)[i] == share(state, child, rollup)
  }

  if not children.is_empty() {
    each_child_has_a_share(state, children[..children.size - 1], rollup)
  }
}
