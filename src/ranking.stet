// The order of a search's matches.
import bytes { Bytes }
import ./operations
import ./value { Value }

pub type Direction = ascending | descending

// Where a record comes in the order. It's still a position once the record has changed or gone.
pub data Position { sort_value: Value, id: Text }
pub Position is Bytes { is_saved = false }

// Either way, blanks follow all values, and errors come last.
pub fn Direction.puts_before(self, a: Position, b: Position) -> Bool {
  spec x = a.sort_value
  spec y = b.sort_value
  claim if operations.is_less(x, y) returns is_less and is_less { result == (self is :ascending) }
  claim if operations.is_less(y, x) returns is_less and is_less { result == (self is :descending) }
  claim if x == y or (x is :error(_) and y is :error(_)) {
    result == if self is :ascending { a.id < b.id } else { a.id > b.id }
  }

  claim if y is :blank and x is not :blank | :error(_) { result }
  claim if y is :error(_) and x is not :error(_) { result }

  if tier(a.sort_value) != tier(b.sort_value) { return tier(a.sort_value) < tier(b.sort_value) }
  if self is :ascending { is_lower(a, b) } else { is_lower(b, a) }
}

// One search only has values of one kind. Each kind has a tier so that any positions have an order.
fn tier(value: Value) -> Int {
  match value {
    :number(_) => 0
    :text(_) => 1
    :date(_) => 2
    :boolean(_) | :link(_) => 3
    :blank => 4
    :error(_) => 5
  }
}

fn is_lower(a: Position, b: Position) -> Bool {
  if a.sort_value is :number(x) and b.sort_value is :number(y) and x != y { return x < y }
  if a.sort_value is :text(x) and b.sort_value is :text(y) and x != y { return x < y }
  if a.sort_value is :date(x) and b.sort_value is :date(y) and x != y { return x < y }
  a.id < b.id
}

// No two records tie, so a position divides all the others into those before it and those after.
pub proof fn is_an_order(direction: Direction, a: Position, b: Position, c: Position) {
  claim not (direction.puts_before(a, b) and direction.puts_before(b, a))
  claim a.id == b.id or direction.puts_before(a, b) or direction.puts_before(b, a)
  claim if direction.puts_before(a, b) and direction.puts_before(b, c) {
    direction.puts_before(a, c)
  }
}

pub spec fn Direction.is_sorted(self, positions: [Position]) -> Bool {
  every j in 0..positions.size {
    every i in 0..j { @puts_before(positions[i], positions[j]) }
  }
}

// Whether the position is among the first, unless `wanted` others come before it.
pub spec fn Direction.has_its_turn(
  self,
  position: Position,
  first: [Position],
  wanted: Int,
) -> Bool {
  first.has(position)
    or (first.size == wanted and every kept in first { @puts_before(kept, position) })
}

// Adds a position to those that come first, unless `wanted` of them are before it. Sorting them all
// instead would take a gigabyte for 100,000 long texts.
pub fn Direction.offer(self, edit first: List<Position>, take position: Position, wanted: Size) {
  proved require @is_sorted(first), first.size <= wanted
  proved require every kept in first { kept.id != position.id }
  claim @is_sorted(first) and first.size <= wanted
  claim every kept in first { kept == old position or (old first).has(kept) }
  claim @has_its_turn(old position, first, wanted)
  claim every other: Position {
    if @has_its_turn(other, old first, wanted) { @has_its_turn(other, first, wanted) }
  }

  at = first.partition_point(kept => @puts_before(kept, position))
  first.insert(at, position)
  first.truncate(wanted)
}
