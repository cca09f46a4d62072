// The order in which formulas are worked out, and the loops that would leave them with none.
import graph
import ./names { FieldId }
import ./state { State }

// Returns `starts` and every formula that depends on them, each after the fields that it reads. If
// there's no such order, it returns a loop in which each field reads the next.
//
// The graph library makes no claims about its sort, so the order is checked here.
pub fn downstream(state: State, starts: [FieldId]) -> graph.SortResult<FieldId> {
  claim if result is :sorted(order) {
    is_good_order(state, order) and every start in starts { order.has(start) }
  }

  fields = graph.reachable(starts, field => state.readers_of(field)).keys()
  edges = fields.flat_map(field => state.readers_of(field).map(reader => (reader, field)))
  found = graph.dependency_order(fields, edges)
  if found is :sorted(order) { check_order(state, starts, order) }
  found
}

fn check_order(state: State, starts: [FieldId], order: [FieldId]) {
  claim is_good_order(state, order) and every start in starts { order.has(start) }

  var later = Set<FieldId>()
  for at, field in reverse order {
    invariant every other: FieldId {
      later.has(other) == any i in at..order.size { order[i] == other }
    }

    invariant every i in at..order.size {
      every j in i + 1..order.size { order[i] != order[j] }
    }

    invariant every i in at..order.size {
      every reader: FieldId {
        if state.reads(reader, order[i]) {
          any j in i + 1..order.size { order[j] == reader }
        }
      }
    }

    if later.has(field) or not state.readers_of(field).all(reader => later.has(reader)) {
      panic("a field comes once, and before its readers")
    }

    later.add(field)
  }

  if not starts.all(start => later.has(start)) { panic("no field is left out") }
}

// Whether each field comes once, and all of its readers come after it.
pub spec fn is_good_order(state: State, order: [FieldId]) -> Bool {
  (every i in 0..order.size {
    every j in i + 1..order.size { order[i] != order[j] }
  })
    and (every field in order {
      every reader: FieldId {
        if state.reads(reader, field) { order.has(reader) }
      }
    })
    and (every i in 0..order.size {
      every j in 0..=i { not state.reads(order[j], order[i]) }
    })
}

// Returns a loop from `id` round to `id` again, if there's one. There mustn't be any other loop.
pub fn loop_through(state: State, id: FieldId) -> List<FieldId>? {
  claim match result {
    some(found) => is_loop(state, found) and found[0] == id
    none => every fields: List<FieldId> { not (is_loop(state, fields) and fields.has(id)) }
  }

  match downstream(state, [id]) {
    :sorted(order) => {
      prove every fields: List<FieldId> { not (is_loop(state, fields) and fields.has(id)) } by {
        no_loop_is_in_order(state, order, fields, id)
      }

      none
    }
    :cycle(cycle) => {
      start = cycle.find(id) else panic("there was no loop before this field's formula was put in")
      found = cycle[start..] + cycle[..=start]
      for i in 1..found.size {
        if not state.readers_of(found[i]).has(found[i - 1]) { panic("each field reads the next") }
      }

      found
    }
  }
}

// Whether each field reads the next, and the last is the first again.
pub spec fn is_loop(state: State, fields: [FieldId]) -> Bool {
  fields.size >= 2
    and fields[0] == fields[fields.size - 1]
    and every i in 1..fields.size { state.reads(fields[i - 1], fields[i]) }
}

pub spec fn has_no_loop(state: State) -> Bool {
  every fields: List<FieldId> { not is_loop(state, fields) }
}

// Going back along a loop leads ever later in the order, so it can't come round.
proof fn no_loop_is_in_order(state: State, order: [FieldId], fields: [FieldId], id: FieldId) {
  require is_good_order(state, order), order.has(id)
  claim not (is_loop(state, fields) and fields.has(id))

  if is_loop(state, fields) and fields.find(id) is some(at) {
    readers_come_later(state, order, fields, at)
    readers_come_later(state, order, fields, fields.size - 1)
  }
}

proof fn readers_come_later(state: State, order: [FieldId], fields: [FieldId], at: Int) {
  require is_good_order(state, order), is_loop(state, fields)
  require 0 <= at < fields.size, order.has(fields[at])
  claim order.has(fields[0])
  claim if at > 0 {
    (order.find(fields[0]) else 0) > (order.find(fields[at]) else 0)
  }

  if at > 0 { readers_come_later(state, order, fields, at - 1) }
}
