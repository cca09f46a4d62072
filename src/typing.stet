// Checks a formula's names and kinds against the fields that are defined.
import ./names { FieldId }
import ./state { State }
import ./syntax { Expr, FieldPath, Operation, Rollup }
import ./value { Kind }

// `offset` is where the faulty part begins in the formula's text.
pub data Mismatch { offset: Size, message: Text }

fn mismatch(expr: Expr, take message: Text) -> Mismatch { Mismatch { offset: expr.start, message } }

// Fails unless `expr`, in a record of that type, always gives a value of the `wanted` kind.
pub fn check(state: State, type_name: Str, expr: Expr, wanted: Kind) {
  found = kind_of(state, type_name, expr)
  if found != wanted {
    fail mismatch(expr, "this is {found}, where {wanted} is needed")
  }
}

// Fails unless `expr` gives values that `<` can compare.
pub fn check_ordered(state: State, type_name: Str, expr: Expr) {
  found = kind_of(state, type_name, expr)
  if not is_ordered(found) {
    fail mismatch(expr, "this is {found}, where a number, text or a date is needed")
  }
}

pub fn kind_of(state: State, type_name: Str, expr: Expr) -> Kind {
  match expr.form {
    :literal(:number(_)) => :number
    :literal(:boolean(_)) => :boolean
    :literal(_) => :text
    :path(path) => kind_of_path(state, type_name, expr, path)
    :rollup(rollup) => {
      check_rollup(state, type_name, expr, rollup)
      :number
    }
    :apply(operation, operands) => {
      kinds = operands.map(operand => kind_of(state, type_name, operand))
      result_kind(operation, kinds) else {
        given = kinds.map(kind => "{kind}").join(" and ")
        fail mismatch(expr, "'{operation.spelling}' can't be used with {given}")
      }
    }
  }
}

fn kind_of_field(state: State, expr: Expr, field: FieldId) -> Kind {
  state.fields.get(field.key())?.kind else fail mismatch(expr, "there's no field {field}")
}

fn kind_of_path(state: State, type_name: Str, expr: Expr, path: FieldPath) -> Kind {
  var reached: Text = type_name
  for name in path.links {
    link = FieldId { type_name: reached, name }
    :link(target) = kind_of_field(state, expr, link) else fail mismatch(expr, "{link} isn't a link")
    reached = target
  }

  kind_of_field(state, expr, FieldId { type_name: reached, name: path.field })
}

fn check_rollup(state: State, type_name: Str, expr: Expr, rollup: Rollup) {
  if kind_of_field(state, expr, rollup.link) != :link(type_name) {
    fail mismatch(expr, "{rollup.link} isn't a link to {type_name}")
  }

  if rollup.filter is some(filter) { check(state, rollup.link.type_name, filter, :boolean) }
  if rollup.term is some(term) { check(state, rollup.link.type_name, term, :number) }
}

// Returns none if the operation doesn't take operands of these kinds.
fn result_kind(operation: Operation, operands: [Kind]) -> Kind? {
  match (operation, operands) {
    (:either | :both, [:boolean, :boolean]) | (:invert, [:boolean]) => Kind.boolean
    (:equal | :unequal, [a, b]) if a == b => Kind.boolean
    (:less | :at_most | :greater | :at_least, [a, b]) if a == b and is_ordered(a) => Kind.boolean
    (:min | :max, [a, b]) if a == b and is_ordered(a) => a

    (:choose, [:boolean, a, b]) | (:if_error | :coalesce, [a, b]) if a == b => a
    (:is_blank, [_]) => Kind.boolean

    (:add | :subtract | :multiply | :divide | :round, [:number, :number]) => Kind.number
    (:negate | :abs, [:number]) => Kind.number

    (:join, [:text, :text]) | (:upper | :lower | :trim, [:text]) => Kind.text
    (:text, [:number | :date | :boolean | :text]) => Kind.text
    (:length, [:text]) => Kind.number
    (:contains, [:text, :text]) => Kind.boolean

    (:date, [:number, :number, :number]) => Kind.date
    (:add | :subtract | :add_months, [:date, :number]) => Kind.date
    (:subtract, [:date, :date]) | (:year | :month | :day, [:date]) => Kind.number
    else => none
  }
}

fn is_ordered(kind: Kind) -> Bool { kind is :number | :date | :text }
