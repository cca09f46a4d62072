// The order of a search's matches.
import bytes { Bytes }
import ./value { Value }

pub type Direction = ascending | descending

// A record's place in the order. It's still a place once the record has changed or gone.
pub data Position { sort_value: Value, id: Text }
pub Position is Bytes { is_saved = false }

// Either way, blanks follow all values, and errors come last.
pub fn Direction.puts_before(self, a: Position, b: Position) -> Bool {
  if tier(a.sort_value) != tier(b.sort_value) { return tier(a.sort_value) < tier(b.sort_value) }
  if self is :ascending { is_lower(a, b) } else { is_lower(b, a) }
}

// One search only has values of one kind. Each kind has a tier so that any positions have an order.
fn tier(value: Value) -> Int {
  match value {
    :number(_) => 0
    :text(_) => 1
    :date(_) => 2
    :boolean(_) | :link(_) => 3
    :blank => 4
    :error(_) => 5
  }
}

fn is_lower(a: Position, b: Position) -> Bool {
  if a.sort_value is :number(x) and b.sort_value is :number(y) and x != y { return x < y }
  if a.sort_value is :text(x) and b.sort_value is :text(y) and x != y { return x < y }
  if a.sort_value is :date(x) and b.sort_value is :date(y) and x != y { return x < y }
  a.id < b.id
}

// Adds a position to those that come first, unless `wanted` of them are before it. Sorting them all
// instead would take a gigabyte for 100,000 long texts.
pub fn Direction.offer(self, edit first: List<Position>, take position: Position, wanted: Size) {
  at = first.partition_point(kept => @puts_before(kept, position))
  first.insert(at, position)
  first.truncate(wanted)
}
