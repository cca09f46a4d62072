// Works out a checked formula for one record, from the values that are stored now.
import ./names { RecordId }
import ./number { Number }
import ./operations
import ./state { State }
import ./syntax { Expr, FieldPath, Operation, Rollup }
import ./value { Value }

pub fn evaluate(state: State, record: RecordId, expr: Expr) -> Value {
  match expr.form {
    :literal(value) => value
    :path(path) => follow(state, record, path)
    :apply(operation, operands) =>
      apply(operation, operands, operand => evaluate(state, record, operand))
    :rollup(rollup) => roll_up(state, record, rollup)
  }
}

// A path through a blank link is blank.
fn follow(state: State, record: RecordId, path: FieldPath) -> Value {
  var reached = record
  for link in path.links {
    :link(target) = state.value(reached, link) else return :blank
    reached = target
  }

  state.value(reached, path.field)
}

// Conditions work out only the operands that they need, so `if(n = 0, 0, 1 / n)` is never an error.
fn apply(operation: Operation, operands: [Expr], value_of: fn(Expr) -> Value) -> Value {
  if operation is not :choose | :both | :either | :coalesce | :if_error {
    return operations.apply(operation, operands.map(value_of))
  }

  first = value_of(operands[0])
  match (operation, first) {
    (:if_error, :error(_)) | (:coalesce, :blank) => value_of(operands[1])
    (:if_error | :coalesce, _) | (_, :error(_)) => first
    (:choose, _) => value_of(operands[if first.is_true() { 1 } else { 2 }])
    (:both, _) if not first.is_true() => :boolean(false)
    (:either, :boolean(true)) => first
    else => match value_of(operands[1]) {
      :error(problem) => :error(problem)
      second => :boolean(second.is_true())
    }
  }
}

// An error in any record that's included is the result, since a total without it would be wrong.
fn roll_up(state: State, parent: RecordId, rollup: Rollup) -> Value {
  var terms = List<Number>()
  for child in state.children(parent, rollup.link) {
    if rollup.filter is some(filter) {
      passes = evaluate(state, child, filter)
      if passes is :error(_) { return passes }
      if not passes.is_true() { continue }
    }

    term = rollup.term else {
      terms.push(Number.one())
      continue
    }

    match evaluate(state, child, term) {
      :number(amount) => terms.push(amount)
      :blank => {}
      :error(problem) => return :error(problem)
      else => panic("a checked formula only sums numbers")
    }
  }

  Value.number(number.sum(terms)) catch problem { :error(problem) }
}
