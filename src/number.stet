// Decimal numbers with up to 18 digits before the point and 12 after it. A result that's too large
// is a failure, and only products and quotients are ever rounded.
import bytes { Bytes }
import decimal
import ./problem { Problem }

const places = 12
const one: i128 = 1_000_000_000_000
const limit: i128 = 1_000_000_000_000_000_000 * one

// `units` counts trillionths.
pub data Number { units: i128 } where -limit < units < limit
pub Number is Ordered, Bytes

fn of_units(units: i128) -> Number {
  if not -limit < units < limit { fail Problem.number_too_large }
  Number { units }
}

fn power_of_ten(exponent: Int) -> i128 {
  require 0 <= exponent <= 30

  var power: i128 = 1
  for _ in 0..exponent { power *= 10 }
  power
}

// Reads text such as -12.50 or 1e3. Returns none if it isn't a number, or can't be held exactly.
pub fn Number.read(text: Str) -> Number? {
  written = try decimal.split(text)
  (digits, exponent) = written.significant()
  if digits.is_empty() { return Number { units: 0 } }
  if exponent < -places or digits.size + exponent > 18 { return none }
  units = (i128.parse(digits) catch _ { panic("30 digits fit in an i128") })
    * power_of_ten(exponent + places)
  Number { units: if written.is_negative { -units } else { units } }
}

pub Number is Shown {
  fn text(self) -> Text { decimal.text(@units, places).without_trailing_zeros() }
}

pub fn Number.one() -> Number { Number { units: one } }

pub fn Number.of_int(whole: Int) -> Number { of_units(i128(whole) * one) }

pub fn Number.to_int(self) -> Int {
  if @units % one != 0 { fail Problem.not_a_whole_number }
  Int(@units / one)
}

pub fn Number.is_zero(self) -> Bool { @units == 0 }

pub fn Number.negated(self) -> Number { Number { units: -@units } }

pub fn Number.abs(self) -> Number { Number { units: @units.abs() } }

pub fn Number.plus(self, other: Number) -> Number {
  claim if fits(@units + other.units) {
    succeeds and result.units == @units + other.units
  } else {
    fails Problem.number_too_large
  }

  of_units(@units + other.units)
}

pub fn Number.minus(self, other: Number) -> Number {
  claim if fits(@units - other.units) {
    succeeds and result.units == @units - other.units
  } else {
    fails Problem.number_too_large
  }

  of_units(@units - other.units)
}

// Only the total has to fit, so the order of the terms never matters.
pub fn sum(terms: [Number]) -> Number {
  claim if fits(terms.sum(term => term.units)) {
    succeeds and result.units == terms.sum(term => term.units)
  } else {
    fails Problem.number_too_large
  }

  of_units(terms.sum(term => term.units))
}

pub fn Number.times(self, other: Number) -> Number {
  claim if fraction_fits(@units * other.units, 1_000_000_000_000) { succeeds }
  claim if succeeds {
    is_nearest(result.units, @units * other.units, 1_000_000_000_000)
  }

  of_units(@units.mul_div(other.units, one, :half_even) else fail Problem.number_too_large)
}

pub fn Number.divided_by(self, divisor: Number) -> Number {
  claim (fails Problem.division_by_zero) == (divisor.units == 0)
  tested claim if fraction_fits(@units * 1_000_000_000_000, divisor.units) { succeeds }
  claim if succeeds {
    is_nearest(result.units, @units * 1_000_000_000_000, divisor.units)
  }

  if divisor.is_zero() { fail Problem.division_by_zero }
  dividend = if divisor.units < 0 { -@units } else { @units }
  of_units(
    dividend.mul_div(one, divisor.units.abs(), :half_even) else fail Problem.number_too_large
  )
}

// Ties go away from zero, as in a spreadsheet. With -2 places, it rounds to hundreds.
pub fn Number.rounded(self, kept_places: Int) -> Number {
  if kept_places >= places { return self }
  if kept_places < -18 { return Number { units: 0 } }
  step = power_of_ten(places - kept_places)
  of_units((@units.div_round(step, :half_up) else panic("a step is at least 1")) * step)
}

// Whether this many trillionths have at most 18 digits before the point.
pub spec fn fits(units: Int) -> Bool { units.abs() < 1_000_000_000_000_000 * 1_000_000_000_000_000 }

// The same for an exact fraction, whichever way it's rounded.
pub spec fn fraction_fits(numerator: Int, denominator: Int) -> Bool {
  largest = 1_000_000_000_000_000 * 1_000_000_000_000_000 - 1
  denominator != 0 and numerator.abs() <= largest * denominator.abs()
}

// Whether no whole number is nearer than `answer` to the exact fraction.
pub spec fn is_nearest(answer: Int, numerator: Int, denominator: Int) -> Bool {
  2 * (answer * denominator - numerator).abs() <= denominator.abs()
}
