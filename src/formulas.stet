// Reads a formula that a caller has sent, whether for a field or for a search.
import ./refusal { Refusal }
import ./syntax { Expr, Source }
import ./typing { Mismatch }

// Parses a formula and has `check` look at its names and kinds. Any fault is a `bad_formula`.
pub fn read(source: Str, check: fn(Expr) fails Mismatch) -> Expr fails Refusal {
  if Source.of(source) is none { fail bad_formula(source, 0, "this formula is too long") }
  expr = syntax.parse(source) catch e { fail bad_formula(source, e.offset, e.message) }
  check(expr) catch e { fail bad_formula(source, e.offset, e.message) }
  expr
}

fn bad_formula(source: Str, offset: Size, message: Str) -> Refusal {
  Refusal { reason: :bad_formula, message, position: source.first_bytes(offset).char_count() + 1 }
}
