// A slow, plain version of the service, which calls none of its code. It stores only what editors
// entered, and works out every formula from scratch whenever it's asked.
//
// There are two types, a and b. Each has the links to_a and to_b, the whole numbers p and q, and
// may have the formulas f, g and h. Records are named as in "a 1", and fields as in "a.p".
import random { Rng }

pub const types: List<Text> = ["a", "b"]
pub const formula_names: List<Text> = ["f", "g", "h"]

pub type Term =
  | constant(Int)
  | field(Text)
  | through(Text, Term)  // the link to this type, and then a `field` or another `through`
  | plus(Term, Term)
  | zero_over(Term)
  | or_zero(Term)
  | if_positive(Term, Term, Term)
  | sum(Text, Term, Term)  // over the linked records of this type, where the first term is positive
  | count(Text)

pub fn pick(edit rng: Rng, choices: [Text]) -> Text { choices[rng.below(choices.size)] }

pub fn random_term(edit rng: Rng, depth: Int) -> Term {
  match rng.below(if depth == 0 { 4 } else { 11 }) {
    0 => :constant(rng.below(3))
    1 | 2 => random_path(edit rng)
    3 => :count(pick(edit rng, types))
    4 | 5 => :plus(random_term(edit rng, depth - 1), random_term(edit rng, depth - 1))
    6 => :zero_over(random_term(edit rng, depth - 1))
    7 => :or_zero(random_term(edit rng, depth - 1))
    8 => :if_positive(
      random_path(edit rng),
      random_term(edit rng, depth - 1),
      random_path(edit rng),
    )
    else => {
      filter: Term = if rng.below(2) == 0 { :constant(1) } else { random_path(edit rng) }
      :sum(pick(edit rng, types), filter, random_term(edit rng, depth - 1))
    }
  }
}

fn random_path(edit rng: Rng) -> Term {
  if rng.below(5) < 2 {
    return :through(pick(edit rng, types), random_path(edit rng))
  }

  :field(pick(edit rng, ["p", "p", "q", "f", "g", "h"]))
}

// Writes the term as a formula of the type `own`.
pub fn Term.source(self, own: Str) -> Text {
  match self {
    :constant(n) => "{n}"
    :field(name) => name
    :through(target, rest) => "to_{target}.{rest.source(target)}"
    :plus(a, b) => "({a.source(own)} + {b.source(own)})"
    :zero_over(a) => "(0 / {a.source(own)})"
    :or_zero(a) => "coalesce({a.source(own)}, 0)"
    :if_positive(a, b, c) => "if({a.source(own)} > 0, {b.source(own)}, {c.source(own)})"
    :sum(child, filter, term) =>
      "sum({child}.to_{own} where {filter.source(child)} > 0, {term.source(child)})"
    :count(child) => "count({child}.to_{own})"
  }
}

// Returns the numbers and formulas that the term names.
pub fn Term.fields(self, own: Str) -> List<Text> {
  match self {
    :constant(_) | :count(_) => []
    :field(name) => ["{own}.{name}"]
    :through(target, rest) => rest.fields(target)
    :plus(a, b) => a.fields(own) + b.fields(own)
    :zero_over(a) | :or_zero(a) => a.fields(own)
    :if_positive(a, b, c) => a.fields(own) + b.fields(own) + c.fields(own)
    :sum(child, filter, term) => filter.fields(child) + term.fields(child)
  }
}

// A link's value is the number in its target's name.
pub data Model { records: Map<Text, Map<Text, Int>> = Map(), formulas: Map<Text, Term> = Map() }

data DivisionByZero {}

pub fn type_of(record: Str) -> Str { record.cut(' ').0 }

fn Model.entered(self, record: Str, field: Str) -> Int? { (try @records.get(record)).get(field) }

fn Model.parent(self, record: Str, target: Str) -> Text? {
  "{target} {try @entered(record, "to_{target}")}"
}

pub fn Model.children(self, record: Str, child_type: Str) -> List<Text> {
  @records.keys()
    .sorted()
    .filter(child => type_of(child) == child_type and @parent(child, type_of(record)) == record)
}

fn Model.work_out(self, record: Str, term: Term) -> Int? fails DivisionByZero {
  match term {
    :constant(n) => n
    :field(name) => match @formulas.get("{type_of(record)}.{name}") {
      some(formula) => @work_out(record, formula)
      none => @entered(record, name)
    }
    :through(target, rest) => @work_out(try @parent(record, target), rest)
    :plus(a, b) => {
      (left, right) = (@work_out(record, a), @work_out(record, b))
      (try left) + (try right)
    }
    :zero_over(a) => if (try @work_out(record, a)) == 0 { fail DivisionByZero {} } else { 0 }
    :or_zero(a) => @work_out(record, a) else 0
    :if_positive(a, b, c) =>
      @work_out(record, if (@work_out(record, a) else 0) > 0 { b } else { c })
    :sum(child_type, filter, amount) => {
      var total = 0
      for child in @children(record, child_type) {
        if (@work_out(child, filter) else 0) > 0 { total += @work_out(child, amount) else 0 }
      }

      total
    }
    :count(child_type) => @children(record, child_type).size
  }
}

// The full recalculation: every value that isn't blank, by its record and its field's name.
pub fn Model.values(self) -> Map<(Text, Text), Text> {
  var values = Map<(Text, Text), Text>()
  for record, _ in @records {
    for name in formula_names + ["p", "q", "to_a", "to_b"] {
      value = @work_out(record, :field(name)) catch _ {
        values[(record, name)] = "division_by_zero"
        continue
      }

      if value is some(n) { values[(record, name)] = "{n}" }
    }
  }

  values
}

// Whether the term names a value of a record that's among `changed`, or rolls up other records than
// it did `before`.
pub fn Model.is_touched(
  self,
  before: Model,
  changed: Set<(Text, Text)>,
  record: Str,
  term: Term,
) -> Bool {
  var parts = List<(Text, Term)>()
  match term {
    :constant(_) => {}
    :field(name) => return changed.has((record, name))
    :through(target, rest) => {
      if changed.has((record, "to_{target}")) { return true }
      if @parent(record, target) is some(parent) { parts = [(parent, rest)] }
    }
    :plus(a, b) => parts = [(record, a), (record, b)]
    :zero_over(a) | :or_zero(a) => parts = [(record, a)]
    :if_positive(a, b, c) => parts = [(record, a), (record, b), (record, c)]
    :count(child_type) =>
      return @children(record, child_type) != before.children(record, child_type)
    :sum(child_type, filter, amount) => {
      children = @children(record, child_type)
      if children != before.children(record, child_type) { return true }
      for child in children { parts += [(child, filter), (child, amount)] }
    }
  }

  parts.any(((at, part)) => @is_touched(before, changed, at, part))
}

// Returns the numbers and formulas that a field's formula names.
pub fn Model.inputs(self, field: Str) -> List<Text> {
  (@formulas.get(field) else return []).fields(field.cut('.').0)
}

// Whether `field` reads `goal` in at most that many steps.
pub fn Model.reaches(self, field: Str, goal: Str, steps: Int) -> Bool {
  steps > 0
    and Set.of(@inputs(field)).any(input => input == goal or @reaches(input, goal, steps - 1))
}
