// Finds the records of a type that match a search. Nothing is kept between pages, so each one goes
// through the records again.
import ./evaluation { evaluate }
import ./names { FieldId, RecordId }
import ./ranking { Direction, Position }
import ./state { State }
import ./syntax { Expr }
import ./value { Value }

// Keeps the records from which these links, one after another, lead to the record with that id.
pub data Linked { links: List<FieldId>, id: Text } where links.size >= 1

// Its formulas have passed the type checker.
pub data Search {
  type_name: Text,
  linked: Linked?,
  filter: Expr?,
  sort: Expr?,
  direction: Direction,
}

// `first` has the matches that were asked for. The rest is about the whole search.
pub data Found { first: List<Position>, count: Int, undecided: Int }

// Finds the first `wanted` matches that come after `from`.
pub fn Search.run(self, state: State, from: Position?, wanted: Size) -> Found {
  var found = Found { first: [], count: 0, undecided: 0 }
  for record in @candidates(state) {
    verdict = @verdict(state, record)
    if verdict is :error(_) { found.undecided += 1 }
    if not verdict.is_true() { continue }
    found.count += 1
    position = @position(state, record)
    if from is some(last) and not @direction.puts_before(last, position) { continue }
    @direction.offer(edit found.first, position, wanted)
  }

  found
}

// Returns the records that the filter is tried on, in the order of their ids.
fn Search.candidates(self, state: State) -> List<RecordId> {
  if @linked is some(linked) { return linked.records(state) }
  keys = state.records.all().under(@type_name).keys()
  keys.map(key => RecordId { type_name: @type_name, id: key.1 })
}

// Walks the links backward by their index, so it never meets a record that links elsewhere.
fn Linked.records(self, state: State) -> List<RecordId> {
  last = @links.size - 1
  var reached = state.children(@id, @links[last])
  for link in reverse @links[..last] {
    reached = reached.flat_map(parent => state.children(parent.id, link))
  }

  reached.sort_with((a, b) => a.id < b.id)
  reached
}

fn Search.verdict(self, state: State, record: RecordId) -> Value {
  if @filter is some(filter) { evaluate(state, record, filter) } else { :boolean(true) }
}

// With no `sort`, all records tie.
fn Search.position(self, state: State, record: RecordId) -> Position {
  sort_value: Value = if @sort is some(sort) { evaluate(state, record, sort) } else { :blank }
  Position { sort_value, id: record.id }
}
