// The model's values, operators and functions. They're written from README.md and NOTES.md, and
// call none of the service's code.
import big { Integer }
import time { Date }
import unicode

// The model has two types of record, a and b.
pub type Sort = number | text | date | boolean | link(Text)

pub type Datum =
  | blank
  | number(i128)  // in trillionths
  | text(Text)
  | date(Date)
  | boolean(Bool)
  | link(Text)  // a record's name, such as "a 1"
  | error(Text)

const one: i128 = 1_000_000_000_000
const largest: i128 = 1_000_000_000_000_000_000 * one - 1

pub fn whole(n: Int) -> Datum { :number(i128(n) * one) }

// Values that an editor might enter, and then a few at the edges of what's allowed.
pub fn samples(sort: Sort) -> (List<Datum>, List<Datum>) {
  match sort {
    :number => (
      [whole(0), whole(1), whole(2), whole(-1), :number(one / 10), :number(5 * one / 2)],
      [whole(31), whole(2028), :number(-one / 2), :number(1), :number(largest), :number(-largest)],
    )
    :text => ([:text("a"), :text("B"), :text("ab"), :text(" é ")], [:text("ß".repeat(2_600))])
    :date =>
      ([day(2028, 1, 31), day(2028, 2, 29), day(2027, 12, 31)], [day(0, 1, 1), day(9999, 12, 31)])
    :boolean => ([:boolean(true), :boolean(true), :boolean(false)], [])
    :link(target) => (List.filled_by(3, id => Datum.link("{target} {id}")), [])
  }
}

// `pattern` is how it's written in a formula, with a # for each operand.
pub data Function { pattern: Text, takes: List<Sort>, gives: Sort }

pub const functions: List<Function> = list_functions()

fn list_functions() -> List<Function> {
  (number, text, date, boolean) = (Sort.number, Sort.text, Sort.date, Sort.boolean)
  var rows: List<(List<Text>, List<Sort>, Sort)> = [
    (["(# + #)", "(# - #)", "(# * #)", "(# / #)", "round(#, #)"], [number, number], number),
    (["(-#)", "abs(#)"], [number], number),
    (["(# & #)"], [text, text], text),
    (["upper(#)", "lower(#)", "trim(#)"], [text], text),
    (["length(#)"], [text], number),
    (["contains(#, #)"], [text, text], boolean),
    (["date(#, #, #)"], [number, number, number], date),
    (["(# + #)", "(# - #)", "add_months(#, #)"], [date, number], date),
    (["(# - #)"], [date, date], number),
    (["year(#)", "month(#)", "day(#)"], [date], number),
    (["(# and #)", "(# or #)"], [boolean, boolean], boolean),
    (["(not #)"], [boolean], boolean),
  ]

  for sort in [number, text, date, boolean, :link("a"), :link("b")] {
    rows.push((["(# = #)", "(# != #)"], [sort, sort], boolean))
    rows.push((["is_blank(#)"], [sort], boolean))
    rows.push((["if(#, #, #)"], [boolean, sort, sort], sort))
    rows.push((["coalesce(#, #)", "if_error(#, #)"], [sort, sort], sort))
    if sort is not :link(_) { rows.push((["text(#)"], [sort], text)) }
    if sort is :number | :text | :date {
      rows.push((["(# < #)", "(# <= #)", "(# > #)", "(# >= #)"], [sort, sort], boolean))
      rows.push((["min(#, #)", "max(#, #)"], [sort, sort], sort))
    }
  }

  rows.flat_map(((patterns, takes, gives)) => {
    patterns.map(pattern => Function { pattern, takes, gives })
  })
}

pub fn Function.written(self, operands: [Text]) -> Text {
  var source = ""
  for index, piece in @pattern.split('#').list() {
    source += "{piece}{operands.get(index) else ""}"
  }

  source
}

// Whether the operand that follows `earlier` is needed.
pub fn Function.needs_next(self, earlier: [Datum]) -> Bool {
  first = earlier.first() else return true
  match @pattern[..] {
    "if_error(#, #)" => first is :error(_)
    "coalesce(#, #)" => first is :blank
    "(# and #)" => first is :boolean(true)
    "(# or #)" => first is :boolean(false) | :blank
    "if(#, #, #)" => if earlier.size == 1 {
      first is :boolean(true)
    } else {
      first is :boolean(false) | :blank
    }
    else => true
  }
}

pub fn Function.of(self, operands: [Datum]) -> Datum {
  var needed = List<Datum>()
  for index, operand in operands {
    if @needs_next(operands[..index]) { needed.push(operand) }
  }

  last = needed[needed.size - 1]
  if @pattern[..] is "if(#, #, #)" | "if_error(#, #)" | "coalesce(#, #)" { return last }
  if needed.first_where(operand => operand is :error(_)) is some(error) { return error }
  match (@pattern[..], needed[..]) {
    ("(# and #)" | "(# or #)", _) => :boolean(last is :boolean(true))
    ("(not #)", _) => :boolean(last is not :boolean(true))
    ("is_blank(#)", _) => :boolean(last is :blank)
    ("(# = #)", [a, b]) => :boolean(a.or_false() == b.or_false())
    ("(# != #)", [a, b]) => :boolean(a.or_false() != b.or_false())
    ("(# < #)", [a, b]) => :boolean(compare(a, b) is some(-1))
    ("(# <= #)", [a, b]) => :boolean(compare(a, b) is some(-1 | 0))
    ("(# > #)", [a, b]) => :boolean(compare(a, b) is some(1))
    ("(# >= #)", [a, b]) => :boolean(compare(a, b) is some(0 | 1))
    ("(# & #)", [a, b]) => text(a.spelled() + b.spelled())
    ("text(#)", _) => text(last.spelled())
    ("upper(#)", _) => text(unicode.upper(last.spelled()))
    ("lower(#)", _) => text(unicode.lower(last.spelled()))
    ("trim(#)", _) => text(last.spelled().trim())
    ("length(#)", _) => whole(last.spelled().char_list().size)
    ("contains(#, #)", [a, b]) => :boolean(a.spelled().contains(b.spelled()))
    ("(# / #)", [_, :number(0)]) => :error("division_by_zero")
    else => if needed.has(:blank) { :blank } else { calculate(@pattern, needed) }
  }
}

fn calculate(pattern: Str, operands: [Datum]) -> Datum {
  match (pattern, operands) {
    ("min(#, #)", [a, b]) => if compare(a, b) is some(1) { b } else { a }
    ("max(#, #)", [a, b]) => if compare(a, b) is some(1) { a } else { b }
    ("(# + #)", [:number(a), :number(b)]) => number(a + b)
    ("(# - #)", [:number(a), :number(b)]) => number(a - b)
    ("(# * #)", [:number(a), :number(b)]) => fraction(a, b, one)
    ("(# / #)", [:number(a), :number(b)]) => fraction(a, one, b)
    ("(-#)", [:number(a)]) => number(-a)
    ("abs(#)", [:number(a)]) => number(max(a, -a))
    ("(# - #)", [:date(a), :date(b)]) => whole(Int(a.day_number()) - Int(b.day_number()))
    ("year(#)", [:date(a)]) => whole(a.year)
    ("month(#)", [:date(a)]) => whole(a.month)
    ("day(#)", [:date(a)]) => whole(a.day)
    else => {
      counts = if pattern == "round(#, #)" { operands[1..] } else { operands }
      if counts.any(count => count is :number(n) and n % one != 0) {
        return :error("not_a_whole_number")
      }

      calculate_by_counts(pattern, operands)
    }
  }
}

fn calculate_by_counts(pattern: Str, operands: [Datum]) -> Datum {
  match (pattern, operands) {
    ("round(#, #)", [:number(a), :number(places)]) => {
      var step: i128 = 1
      for _ in 0..(12 - Int(places / one)).clamp(0, 31) { step *= 10 }
      size = (a.abs() + step / 2) / step * step
      number(if a < 0 { -size } else { size })
    }
    ("date(#, #, #)", [:number(y), :number(m), :number(d)]) =>
      day(Int(y / one), Int(m / one), Int(d / one))
    ("(# + #)", [:date(a), :number(days)]) => date(a.plus_days(Int(days / one)))
    ("(# - #)", [:date(a), :number(days)]) => date(a.plus_days(-Int(days / one)))
    ("add_months(#, #)", [:date(a), :number(count)]) => {
      months = a.year * 12 + a.month - 1 + Int(count / one)
      (year, month) = (months.floor_div(12), months.floor_mod(12) + 1)
      date([0, 1, 2, 3].filter_map(back => Date.of(year, month, a.day - back)).first())
    }
    else => panic("the model has no such function")
  }
}

pub fn number(units: i128) -> Datum {
  if units.abs() <= largest { :number(units) } else { :error("number_too_large") }
}

// Returns a * b / divisor, with a tie going to the even digit.
fn fraction(a: i128, b: i128, divisor: i128) -> Datum {
  product = Integer.from_i128(a).mul(Integer.from_i128(b))
  number(product.div_rounded(Integer.from_i128(divisor), :half_even)?.to_i128() else largest + 1)
}

fn text(content: Str) -> Datum {
  match content.size {
    0 => :blank
    1..=10_000 => :text(content)
    else => :error("text_too_long")
  }
}

fn day(year: Int, month: Int, of_month: Int) -> Datum { date(Date.of(year, month, of_month)) }

fn date(found: Date?) -> Datum { :date(found else return :error("no_such_date")) }

fn Datum.or_false(self) -> Datum {
  if self is :blank { :boolean(false) } else { self }
}

// Returns -1, 0 or 1, or none if either is blank.
pub fn compare(left: Datum, right: Datum) -> Int? {
  is_less = match (left, right) {
    (:number(a), :number(b)) => a < b
    (:text(a), :text(b)) => a.char_list() < b.char_list()
    (:date(a), :date(b)) => "{a}" < "{b}"
    else => return none
  }

  if left == right { 0 } else if is_less { -1 } else { 1 }
}

pub fn Datum.spelled(self) -> Text {
  match self {
    :blank => ""
    :number(units) => {
      (before, after) = (Int(units.abs() / one), Int(units.abs() % one))
      var digits = "{if units < 0 { "-" } else { "" }}{before}.{after.zero_pad(12)}"
      while digits.ends_with("0") { _ = digits.pop() }
      digits.trim_suffix(".")
    }
    :text(content) | :error(content) => content
    :date(date) => "{date.year.zero_pad(4)}-{date.month.zero_pad(2)}-{date.day.zero_pad(2)}"
    :boolean(is_true) => if is_true { "true" } else { "false" }
    :link(record) => record[2..]
  }
}
