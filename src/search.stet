// Finds the records of a type that match a search. Nothing is kept between pages, so each one goes
// through the records again.
import ./evaluation { evaluate }
import ./names { RecordId }
import ./ranking { Direction, Position }
import ./state { State }
import ./syntax { Expr }
import ./value { Value }

// Its formulas have passed the type checker.
pub data Search { type_name: Text, filter: Expr?, sort: Expr?, direction: Direction }

// `first` has the matches that were asked for. The rest is about the whole search.
pub data Found { first: List<Position>, count: Int, undecided: Int }

// Finds the first `wanted` matches that come after `from`.
pub fn Search.run(self, state: State, from: Position?, wanted: Size) -> Found {
  var found = Found { first: [], count: 0, undecided: 0 }
  for record in @candidates(state) {
    verdict = @verdict(state, record)
    if verdict is :error(_) { found.undecided += 1 }
    if not verdict.is_true() { continue }
    found.count += 1
    position = @position(state, record)
    if from is some(last) and not @direction.puts_before(last, position) { continue }
    @direction.offer(edit found.first, position, wanted)
  }

  found
}

// Returns the records that the filter is tried on, in the order of their ids.
fn Search.candidates(self, state: State) -> List<RecordId> {
  keys = state.records.all().under(@type_name).keys()
  keys.map(key => RecordId { type_name: @type_name, id: key.1 })
}

fn Search.verdict(self, state: State, record: RecordId) -> Value {
  if @filter is some(filter) { evaluate(state, record, filter) } else { :boolean(true) }
}

// With no `sort`, all records tie.
fn Search.position(self, state: State, record: RecordId) -> Position {
  sort_value: Value = if @sort is some(sort) { evaluate(state, record, sort) } else { :blank }
  Position { sort_value, id: record.id }
}
