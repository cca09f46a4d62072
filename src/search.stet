// Finds the records of a type that match a search. Nothing is kept between pages, so each one goes
// through the records again.
import ./evaluation { evaluate }
import ./meaning { meaning, total, units_of }
import ./names { AnyName, FieldId, RecordId }
import ./number { Number }
import ./ranking { Direction, Position }
import ./state { State }
import ./syntax { Expr }
import ./value { Value }

part proofs/search

// Keeps the records from which these links, one after another, lead to the record with that id.
pub data Linked { links: List<FieldId>, id: Text }

// Its formulas have passed the type checker.
pub data Search {
  type_name: Text,
  linked: Linked?,
  filter: Expr?,
  sort: Expr?,
  direction: Direction,
  term: Expr?,  // what it sums
}

// `first` has the matches that were asked for. The rest is about the whole search.
pub data Found { first: List<Position>, count: Int, undecided: Int, sum: Value? }

// Finds the first `wanted` matches that come after `from`.
pub fn Search.run(self, state: State, from: Position?, wanted: Size) -> Found {
  spec kept = @candidates(state)
  claim @are_first_matches(state, kept, from, wanted, result.first)
  claim result.count == kept.count(record => @expected_verdict(state, record) is :boolean(true))
  claim result.undecided == kept.count(record => @expected_verdict(state, record) is :error(_))
  claim if @term is some(term) {
    result.sum == total(kept.map(record => @share(state, record, term)))
  }

  // A sum that may have left something out is never shown as a number.
  claim if result.undecided > 0 { result.sum is none or result.sum is some(:error(_)) }

  records = @candidates(state)
  verdicts = records.map(record => @verdict(state, record))
  Found {
    first: @first_matches(state, records, verdicts, from, wanted),
    count: verdicts.count(verdict => verdict.is_true()),
    undecided: verdicts.count(verdict => verdict is :error(_)),
    sum: @term.map(term => @add_up(state, records, verdicts, term)),
  }
}

fn Search.first_matches(
  self,
  state: State,
  records: [RecordId],
  verdicts: [Value],
  from: Position?,
  wanted: Size,
) -> List<Position> {
  proved require is_by_id(records)
  proved require verdicts == records.map(record => @expected_verdict(state, record))
  claim @are_first_matches(state, records, from, wanted, result)

  var first = List<Position>()
  for at, record in records {
    // Only matches after `from` are kept.
    invariant every kept in first {
      any i in 0..at {
        @is_match_after(state, records[i], from) and kept == @expected_position(state, records[i])
      }
    }

    // A match is only dropped for others that come before it.
    invariant every i in 0..at {
      if @is_match_after(state, records[i], from) {
        @direction.has_its_turn(@expected_position(state, records[i]), first, wanted)
      }
    }

    if not verdicts[at].is_true() { continue }
    position = @position(state, record)
    if from is some(last) and not @direction.puts_before(last, position) { continue }
    @direction.offer(edit first, position, wanted)
  }

  first
}

// As in a rollup, the first error is the result, whether it's the filter's or the term's.
fn Search.add_up(self, state: State, records: [RecordId], verdicts: [Value], term: Expr) -> Value {
  proved require verdicts == records.map(record => @expected_verdict(state, record))
  spec parts = records.map(record => @share(state, record, term))
  claim result == total(parts)

  var amounts = List<Number>()
  for at, verdict in verdicts {
    invariant every i in 0..at { parts[i] is not :error(_) }
    invariant amounts.sum(amount => amount.units) == parts[..at].sum(units_of)

    if verdict is :error(_) { return verdict }
    if not verdict.is_true() { continue }
    match evaluate(state, records[at], term) {
      :number(amount) => amounts.push(amount)
      :blank => {}
      :error(problem) => return :error(problem)
      else => panic("a checked formula only sums numbers")
    }
  }

  Value.number(number.sum(amounts)) catch problem { :error(problem) }
}

// Returns the records that the filter is tried on.
fn Search.candidates(self, state: State) -> List<RecordId> {
  claim is_by_id(result)
  claim every record: RecordId { result.has(record) == @is_candidate(state, record) }

  ids = if @linked is some(linked) { linked.ids(state) } else { all_ids(state, @type_name) }
  ids.map(id => RecordId { type_name: @type_name, id })
}

fn all_ids(state: State, type_name: Str) -> List<Text> {
  claim every j in 0..result.size {
    every i in 0..j { result[i] < result[j] }
  }

  claim every record: RecordId {
    if record.type_name == type_name { result.has(record.id) == state.has_record(record) }
  }

  keys = state.records.all().under(type_name).keys()
  prove every key in keys { key.0 == type_name }
  keys.map(key => key.1)
}

// Walks the links backward by their index, so it never meets a record that links elsewhere.
fn Linked.ids(self, state: State) -> List<Text> {
  claim every j in 0..result.size {
    every i in 0..j { result[i] < result[j] }
  }

  claim every id: AnyName { result.has(id) == @leads_from(state, id, 0) }

  var reached = Set.of([@id])
  for taken, link in reverse @links {
    invariant every id: AnyName { reached.has(id) == @leads_from(state, id, taken) }

    reached = children_of(state, reached, link)
  }

  reached.keys().sorted()
}

fn children_of(state: State, parents: Set<Text>, link: FieldId) -> Set<Text> {
  claim every id: AnyName {
    result.has(id) == (state.at(link.in_record(id)) is :link(target) and parents.has(target.id))
  }

  var children = Set<Text>()
  for parent in parents {
    invariant every id: AnyName {
      children.has(id)
        == (state.at(link.in_record(id)) is :link(target)
          and parents.has(target.id)
          and not _rest.has(target.id))
    }

    ids = state.children(parent, link).map(child => child.id)
    prove every id: AnyName {
      ids.has(id) == state.is_child(RecordId { type_name: link.type_name, id }, parent, link)
    }

    children.extend(ids)
  }

  children
}

fn Search.verdict(self, state: State, record: RecordId) -> Value {
  claim result == @expected_verdict(state, record)

  if @filter is some(filter) { evaluate(state, record, filter) } else { :boolean(true) }
}

// With no `sort`, all records tie.
fn Search.position(self, state: State, record: RecordId) -> Position {
  claim result == @expected_position(state, record)

  sort_value: Value = if @sort is some(sort) { evaluate(state, record, sort) } else { :blank }
  Position { sort_value, id: record.id }
}
