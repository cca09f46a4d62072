// Pages through random searches while the records are edited, and compares each page with the
// model.
import random { Rng }
import ./model { Term, target_of, types }
import ./model_draws { pick, random_term }
import ./model_functions { Sort }
import ./model_pair { Pair }
import ./model_search { Query, Row }
import ./shop { in_model }
import ./syntax

const records_per_type = 10

fn edit_a_record(edit pair: Pair, edit rng: Rng) {
  name = "{pick(edit rng, types)} {rng.below(records_per_type)}"
  var next = copy pair
  outcome = if rng.below(8) == 0 { next.delete(edit rng, name) } else { next.save(edit rng, name) }
  if outcome is not none { pair = next }
}

fn maybe_term(edit rng: Rng, pair: Pair, type_name: Str, sort: Sort) -> Term? {
  term = random_term(edit rng, pair.model, type_name, sort, rng.below(3))
  names_exist = term.fields(type_name).all(field => pair.model.has_field(field))
  if names_exist and rng.below(4) > 0 { term } else { none }
}

fn random_query(edit rng: Rng, pair: Pair) -> Query {
  type_name = pick(edit rng, types)
  links =
    List.filled_by(pick(edit rng, [0, 0, 0, 1, 2, 3]), _ => pick<Text>(edit rng, ["to_a", "to_b"]))
  Query {
    type_name,
    links,
    target: "{target_of(links.last() else type_name)} {rng.below(3)}",
    filter: maybe_term(edit rng, pair, type_name, :boolean),
    sort: maybe_term(edit rng, pair, type_name, pick(edit rng, [Sort.number, :text, :date])),
    is_descending: rng.below(2) == 0,
    amount: maybe_term(edit rng, pair, type_name, :number),
  }
}

fn parsed(term: Term?) -> Expr? { syntax.parse((try term).source()) }

fn search_for(query: Query) -> Search {
  links = List.filled_by(query.links.size, at => FieldId {
    type_name: if at == 0 { query.type_name } else { target_of(query.links[at - 1]) },
    name: query.links[at],
  })

  Search {
    type_name: query.type_name,
    linked: if links.is_empty() { none } else { Linked { links, id: query.target[2..] } },
    filter: parsed(query.filter),
    sort: parsed(query.sort),
    direction: if query.is_descending { :descending } else { :ascending },
    term: parsed(query.amount),
  }
}

fn row_of(query: Query, position: Position) -> Row {
  Row { record: "{query.type_name} {position.id}", sort_value: in_model(position.sort_value) }
}

// The model's sort is stable, so `last` lands behind any row that has the very same place.
fn rows_after(query: Query, rows: List<Row>, last: Row?) -> List<Row> {
  marker = last else return rows
  merged = query.in_order(rows + [marker])
  copy merged[(merged.find_last_where(row => row == marker) else panic("it was added")) + 1..]
}

test "each page is the model's, and a record that keeps its place comes once" (seed: u64) {
  set_time_limit(120s)
  var rng = random.new(seed), pair = Pair()
  for _ in 0..30 { _ = pair.step(edit rng) }
  for _ in 0..50 { edit_a_record(edit pair, edit rng) }
  for _ in 0..10 {
    query = random_query(edit rng, pair)
    var from: Position? = none, seen = List<Text>()
    var steady = query.answer(pair.model.recalculated()).rows
    loop {
      (expected, limit) = (query.answer(pair.model.recalculated()), 1 + rng.below(4))
      found = search_for(query).run(pair.state, from, limit)
      rows = found.first.map(position => row_of(query, position))
      rest = rows_after(query, expected.rows, from.map(position => row_of(query, position)))
      expect rows == rest.first_items(limit)
      expect found.count == expected.rows.size and found.undecided == expected.undecided
      expect found.sum.map(in_model) == query.amount.map(_ => expected.sum)

      seen += rows.map(row => row.record)
      steady.retain(row => expected.rows.has(row))
      if rest.size <= limit { break }
      from = found.first.last()
      for _ in 0..rng.below(4) { edit_a_record(edit pair, edit rng) }
    }

    for row in steady { expect seen.count(record => record == row.record) == 1 }
  }
}
