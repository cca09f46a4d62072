// Draws values and formulas for the model.
import random { Rng }
import ./model { Model, Term, formula_fields, plain_fields, target_of, types }
import ./model_functions { Datum, Sort, functions, samples, whole }

pub fn pick<T: Copy + Owned>(edit rng: Rng, choices: [T]) -> T { choices[rng.below(choices.size)] }

pub fn random_datum(edit rng: Rng, sort: Sort) -> Datum {
  (usual, extreme) = samples(sort)
  if rng.below(if sort is :link(_) { 3 } else { 8 }) == 0 { return :blank }
  pick(edit rng, if rng.below(6) == 0 and not extreme.is_empty() { extreme } else { usual })
}

// Returns a term of that sort, for a formula of the type `own`.
pub fn random_term(edit rng: Rng, model: Model, own: Str, sort: Sort, depth: Int) -> Term {
  roll = rng.below(10)
  if depth == 0 or roll == 0 {
    if rng.below(4) == 0 and random_constant(edit rng, sort) is some(constant) { return constant }
    return random_path(edit rng, model, own, sort, 3)
  }

  if sort is :number and roll <= 4 {
    (child, link) = (pick(edit rng, types), pick(edit rng, names_of(plain_fields, :link(own))))
    var filter: Term? = none, amount: Term? = none
    if rng.below(2) == 0 {
      filter = random_term(edit rng, model, child, :boolean, rng.below(depth))
    }

    if rng.below(4) > 0 {
      amount = random_term(edit rng, model, child, :number, depth - 1)
    }

    return :rollup(child, link, filter, amount)
  }

  // The pattern is drawn first, so that one which takes many sorts doesn't crowd out the others.
  fitting = functions.filter(function => function.gives == sort)
  pattern = pick(edit rng, Set.of(fitting.map(function => function.pattern)).keys())
  function = pick(edit rng, fitting.filter(function => function.pattern == pattern))
  :call(function, function.takes.map(taken => random_term(edit rng, model, own, taken, depth - 1)))
}

// A formula has no way to write a link, and a negative number or a date is an operation.
fn random_constant(edit rng: Rng, sort: Sort) -> Term? {
  match pick(edit rng, samples(sort).0) {
    :link(_) => none
    :number(units) => Term.constant(:number(units.abs()))
    :date(date) => Term.call(
      try functions.first_where(function => function.pattern.starts_with("date")),
      [date.year, date.month, date.day].map(part => Term.constant(whole(part))),
    )
    datum => Term.constant(datum)
  }
}

// Now and then, the path ends at a formula that isn't defined.
fn random_path(edit rng: Rng, model: Model, own: Str, sort: Sort, max_links: Int) -> Term {
  if max_links > 0 and rng.below(5) < 2 {
    link = pick(edit rng, names_of(plain_fields, :link(pick(edit rng, types))))
    return :through(link, random_path(edit rng, model, target_of(link), sort, max_links - 1))
  }

  computed = names_of(formula_fields, sort)
    .filter(name => model.has_field("{own}.{name}") or rng.below(10) == 0)
  :field(pick(edit rng, names_of(plain_fields, sort) + computed))
}

fn names_of(fields: Map<Text, Sort>, sort: Sort) -> List<Text> {
  fields.keys().filter(name => fields[name] == sort)
}
