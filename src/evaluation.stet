// Works out a checked formula for one record, from the values that are stored now.
import ./names { RecordId }
import ./number { Number }
import ./operations
import ./state { State }
import ./syntax { Expr, FieldPath, Operation, Rollup }
import ./value { Value }

// Is told the value of each part of a formula as it's worked out, and the record that it was for.
pub type Observer = fn(RecordId, Expr, Value)

pub fn evaluate(state: State, record: RecordId, expr: Expr) -> Value {
  evaluate_observed(state, record, expr, (_, _, _) => {})
}

pub fn evaluate_observed(state: State, record: RecordId, expr: Expr, observe: Observer) -> Value {
  value: Value = match expr.form {
    :literal(literal) => literal
    :path(path) => follow(state, record, path)
    :apply(operation, operands) =>
      apply(operation, operands, operand => evaluate_observed(state, record, operand, observe))
    :rollup(rollup) => roll_up(state, record, rollup, observe)
  }

  observe(record, expr, value)
  value
}

// A path through a blank link is blank.
fn follow(state: State, record: RecordId, path: FieldPath) -> Value {
  var reached = record
  for link in path.links {
    :link(target) = state.value(reached, link) else return :blank
    reached = target
  }

  state.value(reached, path.field)
}

// Conditions work out only the operands that they need, so `if(n = 0, 0, 1 / n)` is never an error.
fn apply(operation: Operation, operands: [Expr], value_of: fn(Expr) -> Value) -> Value {
  if operation is not :choose | :both | :either | :coalesce | :if_error {
    return operations.apply(operation, operands.map(value_of))
  }

  first = value_of(operands[0])
  match (operation, first) {
    (:if_error, :error(_)) | (:coalesce, :blank) => value_of(operands[1])
    (:if_error | :coalesce, _) | (_, :error(_)) => first
    (:choose, _) => value_of(operands[if first.is_true() { 1 } else { 2 }])
    (:both, _) if not first.is_true() => :boolean(false)
    (:either, :boolean(true)) => first
    else => match value_of(operands[1]) {
      :error(problem) => :error(problem)
      second => :boolean(second.is_true())
    }
  }
}

// An error in any record that's included is the result, since a total without it would be wrong.
fn roll_up(state: State, parent: RecordId, rollup: Rollup, observe: Observer) -> Value {
  var terms = List<Number>()
  link = Value.link(parent)
  for child in state.children(parent, rollup.link) {
    observe(child, rollup.link_part, link)
    if rollup.filter is some(filter) {
      passes = evaluate_observed(state, child, filter, observe)
      if passes is :error(_) { return passes }
      if not passes.is_true() { continue }
    }

    term = rollup.term else {
      terms.push(Number.one())
      continue
    }

    match evaluate_observed(state, child, term, observe) {
      :number(amount) => terms.push(amount)
      :blank => {}
      :error(problem) => return :error(problem)
      else => panic("a checked formula only sums numbers")
    }
  }

  Value.number(number.sum(terms)) catch problem { :error(problem) }
}
