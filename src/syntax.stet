// Reads a formula's text as a tree.
import scan { Scanner }
import ./names { FieldId, Name, is_keyword, name_letters }
import ./number { Number }
import ./value { Value }

pub type Source = Text where it.size <= 2_000

// A part of a formula, which is the bytes `start..end` of its text.
pub data Expr { start: Size, end: Size, form: Form }

pub type Form =
  | literal(Value)  // The only blank literal is the empty text.
  | path(FieldPath)
  | apply(Operation, List<Expr>)
  | rollup(Box<Rollup>)

// A field of the record that some links lead to, as in `order.customer.name`.
pub data FieldPath { links: List<Text>, field: Text }

// Sums `term` over the records whose `link` leads to this one and that pass `filter`. With no term,
// it counts them. The filter and the term read the fields of those records, and so does
// `link_part`, which is the link as a part of the formula.
pub data Rollup { link: FieldId, link_part: Expr, filter: Expr?, term: Expr? }

pub table Operation | spelling: Str {
  either            | "or"
  both              | "and"
  invert            | "not"
  equal             | "="
  unequal           | "!="
  less              | "<"
  at_most           | "<="
  greater           | ">"
  at_least          | ">="
  join              | "&"
  add               | "+"
  subtract          | "-"
  multiply          | "*"
  divide            | "/"
  negate            | "-"
  choose            | "if"
  if_error          | "if_error"
  coalesce          | "coalesce"
  is_blank          | "is_blank"
  round             | "round"
  abs               | "abs"
  min               | "min"
  max               | "max"
  text              | "text"
  upper             | "upper"
  lower             | "lower"
  trim              | "trim"
  length            | "length"
  contains          | "contains"
  date              | "date"
  year              | "year"
  month             | "month"
  day               | "day"
  add_months        | "add_months"
}

// The binary operators, from the loosest to the tightest. `<=` has to be tried before `<`.
const levels: List<List<Operation>> = [
  [:either],
  [:both],
  [:equal, :unequal, :at_most, :less, :at_least, :greater],
  [:join],
  [:add, :subtract],
  [:multiply, :divide],
]

// `not` applies to a whole comparison.
const comparison_level = 2

const digits = ascii_set("0123456789.")

pub fn parse(source: Str) -> Expr fails scan.ParseError {
  var input = scan.new(source)
  expr = parse_level(edit input, 0) catch TooDeep(_) { fail input.error("it's nested too deeply") }
  input.expect_end()
  expr
}

// Reads operands that are joined by the operators of this level, or of tighter ones.
fn parse_level(edit input: Scanner, level: Size) -> Expr {
  max_depth 500  // A pair of brackets takes seven.

  _ = input.skip_to_token()
  start = input.offset()
  if level == comparison_level and input.eat_keyword("not", name_letters) {
    return applied(start, :invert, [parse_level(edit input, level)])
  }

  if level == levels.size {
    if input.eat_token("-") {
      return applied(start, :negate, [parse_level(edit input, level)])
    }

    form = parse_operand(edit input)
    return Expr { start, end: input.offset(), form }
  }

  var left = parse_level(edit input, level + 1)
  while eat_operator(edit input, levels[level]) is some(operator) {
    left = applied(start, operator, [left, parse_level(edit input, level + 1)])
  }

  left
}

fn applied(start: Size, operator: Operation, take operands: List<Expr>) -> Expr {
  end = operands.last()?.end else panic("an operator has an operand")
  Expr { start, end, form: :apply(operator, operands) }
}

fn eat_operator(edit input: Scanner, operators: [Operation]) -> Operation? {
  for operator in operators {
    word = operator.spelling
    found = if is_keyword(word) {
      input.eat_keyword(word, name_letters)
    } else {
      input.eat_token(word)
    }

    if found { return operator }
  }

  none
}

fn parse_operand(edit input: Scanner) -> Form {
  if input.eat_keyword("true", name_letters) { return :literal(:boolean(true)) }
  if input.eat_keyword("false", name_letters) { return :literal(:boolean(false)) }
  if input.eat_token("(") {
    inner = parse_level(edit input, 0)
    input.expect_token(")")
    return inner.form
  }

  match input.peek_byte() {
    some('0'..='9') => parse_number(edit input)
    some('"') => parse_text(edit input, "\"")
    some('\'') => parse_text(edit input, "'")
    some('a'..='z') => parse_named(edit input)
    else => fail input.error("expected a value, a field or a function")
  }
}

fn parse_number(edit input: Scanner) -> Form {
  start = input.offset()
  number = Number.read(input.eat_while(digits))
    else fail input.error_at(start, "expected a number of at most 18 digits and 12 decimal places")
  :literal(:number(number))
}

// A quote inside the text is written twice.
fn parse_text(edit input: Scanner, quote: Str) -> Form {
  start = input.offset()
  var pieces = List<Text>()
  while input.eat(quote) {
    pieces.push(input.eat_until_text(quote))
    if not input.eat(quote) { fail input.error_at(start, "this text has no closing quote") }
  }

  :literal(Value.of_text(pieces.join(quote)) catch _ {
    fail input.error_at(start, "this text is too long")
  })
}

// Reads a path, or a call of a function. A field may have a function's name.
fn parse_named(edit input: Scanner) -> Form {
  start = input.offset()
  name = parse_name(edit input)
  var ahead = copy input
  if ahead.eat_token("(") {
    input = ahead
    form: Form = match name {
      "sum" | "count" => :rollup(Box.of(parse_rollup(edit input, has_term: name == "sum")))
      else => {
        function = Operation.all.first_where(operation => operation.spelling == name)
          else fail input.error_at(start, "there's no function called {name}")
        :apply(function, parse_arguments(edit input))
      }
    }

    input.expect_token(")")
    return form
  }

  var path = FieldPath { links: [], field: name }
  while input.eat(".") {
    path.links.push(replace(edit path.field, parse_name(edit input)))
  }

  :path(path)
}

fn parse_arguments(edit input: Scanner) -> List<Expr> {
  var arguments: List<Expr> = [parse_level(edit input, 0)]
  while input.eat_token(",") { arguments.push(parse_level(edit input, 0)) }
  arguments
}

// Reads what's in the brackets of `sum(line.order where taxed, price)` or `count(line.order)`.
fn parse_rollup(edit input: Scanner, has_term: Bool) -> Rollup {
  _ = input.skip_to_token()
  start = input.offset()
  type_name = parse_name(edit input)
  if not input.eat(".") {
    fail input.error("expected a type and its link, as in line.order")
  }

  name = parse_name(edit input)
  link_part = Expr { start, end: input.offset(), form: :path(FieldPath { links: [], field: name }) }
  var rollup = Rollup { link: FieldId { type_name, name }, link_part, filter: none, term: none }
  if input.eat_keyword("where", name_letters) { rollup.filter = parse_level(edit input, 0) }
  if has_term {
    input.expect_token(",")
    rollup.term = parse_level(edit input, 0)
  }

  rollup
}

fn parse_name(edit input: Scanner) -> Text {
  start = input.offset()
  Name.of(input.eat_while(name_letters)) else fail input.error_at(start, "expected a name")
}
