// Writes a tree with all of its brackets.
fn shape(expr: Expr) -> Text {
  match expr.form {
    :literal(:number(number)) => "{number}"
    :literal(:text(text)) => "<{text}>"
    :literal(value) => "{value}"
    :path(path) => (path.links + [path.field]).join("/")
    :apply(operation, operands) => "({operation.spelling} {operands.map(shape).join(" ")})"
    :rollup(rollup) => {
      "[{rollup.link} {rollup.filter.map(shape) else "all"} {rollup.term.map(shape) else "count"}]"
    }
  }
}

test "operators bind as in arithmetic, and from the left" {
  expect shape(parse("1 - 2 - 3 * -4.50")) == "(- (- 1 2) (* 3 (- 4.5)))"
  expect shape(parse("(1 - 2) / 3")) == "(/ (- 1 2) 3)"
  expect shape(parse("a or not b <= 1 and c & d != e"))
    == "(or a (and (not (<= b 1)) (!= (& c d) e)))"
}

test "a name may begin like a keyword, or be a function's" {
  expect shape(parse("notes or order.customer.trueness")) == "(or notes order/customer/trueness)"
  expect shape(parse("year (date) + count")) == "(+ (year date) count)"
}

test "text is in either kind of quote" {
  expect shape(parse(`'it''s' & "é'"`)) == "(& <it's> <é'>)"
}

test "a rollup names a link, and may have a filter" {
  expect shape(parse("count( line.order )")) == "[line.order all count]"
  expect shape(parse("sum(line.order where a > 1, a * b)")) == "[line.order (> a 1) (* a b)]"
}

test "each part knows where its text is" {
  source = " (a + b) * c  > 1 "
  :apply(_, [left, _]) = parse(source).form else panic("it's a comparison")
  expect source[left.start..left.end] == "(a + b) * c"
}

test "a mistake is reported where it is" {
  expect parse("1 + ") fails scan.ParseError { column: 5, .. }
  expect parse("1 + today()") fails scan.ParseError { column: 5, .. }
  expect parse("a & 'b") fails scan.ParseError { column: 5, .. }
  expect parse(
    each("", "1 2", "1.2.3", "a.", "A", "and", "(1", "sum(line, a)", "sum(line.order)")
  ) fails scan.ParseError { .. }
  expect parse("0.0000000000001") fails scan.ParseError { .. }
}

test "nesting is limited" {
  _ = parse("(".repeat(60) + "1" + ")".repeat(60))
  expect parse(each("(", "-", "not ", "abs(").repeat(2_000)) fails scan.ParseError {
    message: "it's nested too deeply",
    ..,
  }
}

test "any text is read without a panic" (text: Text) {
  _ = parse(text) catch _ { return }
}
