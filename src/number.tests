const largest = "999999999999999999.999999999999"

fn number(text: Str) -> Number { Number.read(text) else panic("that's a number") }

test "a number is read exactly or not at all" {
  expect "{number("-012.50")}" == "-12.5" and "{number("1e3")}" == "1000"
  expect "{number("-0.0")}" == "0" and "{number("0e999999999999999999999")}" == "0"
  expect "{number(largest)}" == largest and "{number("1e-12")}" == "0.000000000001"
  expect Number.read(each("", "-", " 1", "1,5", "nan", "1e18", "1e-13", "1e99999999999999999999"))
    is none
}

test "a number's text reads back" (x: Number) { expect Number.read("{x}") == x }

test "any text is read without a panic" (text: Text) { _ = Number.read(text) }

test "sums are exact, and only their total has to fit" {
  expect number("0.1").plus(number("0.2")) == number("0.3")
  expect sum(List.filled(1000, number("0.001"))) == number("1")
  expect sum([number(largest), number(largest), number("-{largest}")]) == number(largest)
  expect sum([number(largest), number("1e-12")]) fails :number_too_large
  expect number("-{largest}").minus(number("1e-12")) fails :number_too_large
}

test "products and quotients round at the twelfth place, with ties to even" {
  expect number("19.99").times(number("3")) == number("59.97")
  expect number("1e-12").times(number("0.5")) == number("0")
  expect number("3e-12").times(number("0.5")) == number("2e-12")
  expect number(largest).times(number("1")) == number(largest)
  expect number(largest).times(number(each(largest, "1.000000000001"))) fails :number_too_large
  expect number("2").divided_by(number("-3")) == number("-0.666666666667")
  expect number(largest).divided_by(number(largest)) == number("1")
  expect number(largest).divided_by(number(each("0.1", "1e-12"))) fails :number_too_large
  expect number(each("0", "1")).divided_by(number("0")) fails :division_by_zero
}

test "rounding sends ties away from zero" {
  expect number("2.665").rounded(2) == number("2.67") and number("-2.5").rounded(0) == number("-3")
  expect number("1250").rounded(-2) == number("1300")
    and number("1e-12").rounded(99) == number("1e-12")
  expect number(largest).rounded(-19) == number("0")
  expect number(largest).rounded(each(11, 0, -18)) fails :number_too_large
}

test "only a whole number converts to an Int" {
  expect number("-7").to_int() == -7 and Number.of_int(-7) == number("-7")
  expect number("1.5").to_int() fails :not_a_whole_number
}
