// What each operator and function gives for the values of its operands. The formula has passed
// typing.check, so an operand of the wrong kind is a bug.
import time { Date }
import unicode
import ./meaning { is_right_answer }
import ./number { Number }
import ./problem { Problem }
import ./syntax { Operation }
import ./value { Value }

// An operand that's an error makes the result the same error.
pub fn apply(operation: Operation, operands: [Value]) -> Value {
  // Whatever is divided by zero, even a blank, the result is never a number or a blank.
  claim if operation is :divide and operands is [_, :number(divisor)] and divisor.units == 0 {
    result is :error(_)
  }

  claim if operands is [:number(a), :number(b)] { is_right_answer(operation, a, b, result) }

  if operands.first_where(operand => operand is :error(_)) is some(problem) { return problem }
  calculate(operation, operands) catch problem { :error(problem) }
}

fn calculate(operation: Operation, operands: [Value]) -> Value fails Problem {
  match (operation, operands) {
    (:is_blank, [a]) => :boolean(a is :blank)
    (:invert, [a]) => :boolean(not a.is_true())
    (:equal, [a, b]) => :boolean(are_equal(a, b))
    (:unequal, [a, b]) => :boolean(not are_equal(a, b))
    (:less, [a, b]) => :boolean(is_less(a, b))
    (:greater, [a, b]) => :boolean(is_less(b, a))
    (:at_most, [a, b]) => :boolean(is_less(a, b) or (a == b and a is not :blank))
    (:at_least, [a, b]) => :boolean(is_less(b, a) or (a == b and a is not :blank))

    (:join, [a, b]) => Value.of_text(text_of(a) + text_of(b))
    (:text, [a]) => Value.of_text(text_of(a))
    (:upper, [a]) => Value.of_text(unicode.upper(text_of(a)))
    (:lower, [a]) => Value.of_text(unicode.lower(text_of(a)))
    (:trim, [a]) => Value.of_text(unicode.trim(text_of(a)))
    (:length, [a]) => :number(Number.of_int(text_of(a).char_count()))
    (:contains, [a, b]) => :boolean(text_of(a).contains(text_of(b)))

    (:divide, [:blank, :number(divisor)]) if divisor.is_zero() => :error(:division_by_zero)
    else => if operands.has(:blank) {
      :blank
    } else {
      calculate_without_blanks(operation, operands)
    }
  }
}

fn calculate_without_blanks(operation: Operation, operands: [Value]) -> Value fails Problem {
  match (operation, operands) {
    (:min, [a, b]) => if is_less(b, a) { b } else { a }
    (:max, [a, b]) => if is_less(a, b) { b } else { a }

    (:add, [:number(a), :number(b)]) => :number(a.plus(b))
    (:subtract, [:number(a), :number(b)]) => :number(a.minus(b))
    (:multiply, [:number(a), :number(b)]) => :number(a.times(b))
    (:divide, [:number(a), :number(b)]) => :number(a.divided_by(b))
    (:round, [:number(a), :number(places)]) => :number(a.rounded(places.to_int()))
    (:negate, [:number(a)]) => :number(a.negated())
    (:abs, [:number(a)]) => :number(a.abs())

    (:date, [:number(year), :number(month), :number(day)]) =>
      date_value(Date.of(year.to_int(), month.to_int(), day.to_int()))
    (:add, [:date(date), :number(days)]) => date_value(date.plus_days(days.to_int()))
    (:subtract, [:date(date), :number(days)]) => date_value(date.plus_days(-days.to_int()))
    (:add_months, [:date(date), :number(months)]) => date_value(date.plus_months(months.to_int()))
    (:subtract, [:date(a), :date(b)]) => :number(Number.of_int(time.days_between(b, a)))
    (:year, [:date(date)]) => :number(Number.of_int(date.year))
    (:month, [:date(date)]) => :number(Number.of_int(date.month))
    (:day, [:date(date)]) => :number(Number.of_int(date.day))
    else => panic("a checked formula gives each operation the kinds that it takes")
  }
}

fn date_value(date: Date?) -> Value { :date(date else fail Problem.no_such_date) }

// A box that nobody has ticked equals false.
fn are_equal(a: Value, b: Value) -> Bool {
  if a is :boolean(_) or b is :boolean(_) { a.is_true() == b.is_true() } else { a == b }
}

// A blank is neither less nor greater than anything.
pub fn is_less(left: Value, right: Value) -> Bool {
  match (left, right) {
    (:blank, _) | (_, :blank) => false
    (:number(a), :number(b)) => a < b
    (:date(a), :date(b)) => a < b
    (:text(a), :text(b)) => a < b
    else => panic("a checked formula only orders numbers, dates and text")
  }
}

fn text_of(value: Value) -> Text {
  match value {
    :blank => ""
    :number(number) => "{number}"
    :text(text) => text
    :date(date) => "{date}"
    :boolean(is_true) => "{is_true}"
    :link(_) | :error(_) => panic("a checked formula doesn't use a link as text")
  }
}
