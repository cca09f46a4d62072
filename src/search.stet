// Finds the records of a type that match a search. Nothing is kept between pages, so each one goes
// through the records again.
import ./evaluation { evaluate }
import ./names { FieldId, RecordId }
import ./number { Number }
import ./ranking { Direction, Position }
import ./state { State }
import ./syntax { Expr }
import ./value { Value }

// Keeps the records from which these links, one after another, lead to the record with that id.
pub data Linked { links: List<FieldId>, id: Text } where links.size >= 1

// Its formulas have passed the type checker.
pub data Search {
  type_name: Text,
  linked: Linked?,
  filter: Expr?,
  sort: Expr?,
  direction: Direction,
  term: Expr?,  // what it sums
}

// `first` has the matches that were asked for. The rest is about the whole search.
pub data Found { first: List<Position>, count: Int, undecided: Int, sum: Value? }

// A record, and what the filter came to in it.
data Tried { record: RecordId, verdict: Value }

// Finds the first `wanted` matches that come after `from`.
pub fn Search.run(self, state: State, from: Position?, wanted: Size) -> Found {
  tried = @candidates(state).map(record => Tried { record, verdict: @verdict(state, record) })
  Found {
    first: @first_matches(state, tried, from, wanted),
    count: tried.count(one => one.verdict.is_true()),
    undecided: tried.count(one => one.verdict is :error(_)),
    sum: @term.map(term => add_up(state, tried, term)),
  }
}

fn Search.first_matches(
  self,
  state: State,
  tried: [Tried],
  from: Position?,
  wanted: Size,
) -> List<Position> {
  var first = List<Position>()
  for one in tried {
    if not one.verdict.is_true() { continue }
    position = @position(state, one.record)
    if from is some(last) and not @direction.puts_before(last, position) { continue }
    @direction.offer(edit first, position, wanted)
  }

  first
}

// As in a rollup, the first error is the result, whether it's the filter's or the term's.
fn add_up(state: State, tried: [Tried], term: Expr) -> Value {
  var amounts = List<Number>()
  for one in tried {
    if one.verdict is :error(_) { return one.verdict }
    if not one.verdict.is_true() { continue }
    match evaluate(state, one.record, term) {
      :number(amount) => amounts.push(amount)
      :blank => {}
      :error(problem) => return :error(problem)
      else => panic("a checked formula only sums numbers")
    }
  }

  Value.number(number.sum(amounts)) catch problem { :error(problem) }
}

// Returns the records that the filter is tried on, in the order of their ids.
fn Search.candidates(self, state: State) -> List<RecordId> {
  if @linked is some(linked) { return linked.records(state) }
  keys = state.records.all().under(@type_name).keys()
  keys.map(key => RecordId { type_name: @type_name, id: key.1 })
}

// Walks the links backward by their index, so it never meets a record that links elsewhere.
fn Linked.records(self, state: State) -> List<RecordId> {
  last = @links.size - 1
  var reached = state.children(@id, @links[last])
  for link in reverse @links[..last] {
    reached = reached.flat_map(parent => state.children(parent.id, link))
  }

  reached.sort_with((a, b) => a.id < b.id)
  reached
}

fn Search.verdict(self, state: State, record: RecordId) -> Value {
  if @filter is some(filter) { evaluate(state, record, filter) } else { :boolean(true) }
}

// With no `sort`, all records tie.
fn Search.position(self, state: State, record: RecordId) -> Position {
  sort_value: Value = if @sort is some(sort) { evaluate(state, record, sort) } else { :blank }
  Position { sort_value, id: record.id }
}
