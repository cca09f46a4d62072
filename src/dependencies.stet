// What a formula reads, and so which records a change can affect. No dependencies between records
// are stored, so none can go stale: they're found by walking the links backward from a change.
import ./names { FieldId, RecordId }
import ./state { Change, State }
import ./syntax { Expr }

// One step along a link field: up to the record that it leads to, or down to those that lead here.
type Hop = up(FieldId) | down(FieldId)

// A formula reads `field` in each record that `route` leads to. If `is_membership`, the field is a
// rollup's link instead, and what's read is which records it leads here from.
pub type Read { route: List<Hop>, pub readonly field: FieldId, is_membership: Bool = false }

// Returns all that a checked formula may read, in either branch of a condition. Each link on a
// route is a Read of its own.
pub fn reads_of(state: State, type_name: Str, expr: Expr) -> Set<Read> {
  var reads = Set<Read>()
  collect(state, type_name, [], expr, edit reads)
  reads
}

fn collect(state: State, type_name: Str, route: [Hop], expr: Expr, edit reads: Set<Read>) {
  match expr.form {
    :literal(_) => {}
    :apply(_, operands) => for operand in operands {
      collect(state, type_name, route, operand, edit reads)
    }
    :path(path) => {
      var reached: Text = type_name, hops = copy route
      for name in path.links {
        link = FieldId { type_name: reached, name }
        reads.add(Read { route: copy hops, field: link })
        some(:link(target)) =
          state.fields.get(link.key())?.kind else panic("a checked path follows links")
        reached = target
        hops.push(:up(link))
      }

      reads.add(Read { route: hops, field: FieldId { type_name: reached, name: path.field } })
    }
    :rollup(rollup) => {
      reads.add(Read { route: copy route, field: rollup.link, is_membership: true })
      var hops = copy route
      hops.push(:down(rollup.link))
      if rollup.filter is some(filter) {
        collect(state, rollup.link.type_name, hops, filter, edit reads)
      }

      if rollup.term is some(term) {
        collect(state, rollup.link.type_name, hops, term, edit reads)
      }
    }
  }
}

// Returns the ids of the records for which this read meets one of `changes`, which are to its
// field.
//
// It's enough to walk the links as they are after the edit. If a record's route used to lead
// somewhere else, then some link on it changed first. The route up to that link is as it was, and
// that link's own Read finds the record.
pub fn Read.affected_by(self, state: State, changes: [Change]) -> Set<Text> {
  var reached = Set<Text>()
  for change in changes {
    if @is_membership {
      // A record that moves changes the parent that it left, as well as the one that it joined.
      if change.was is :link(parent) { reached.add(parent.id) }
      if change.now is :link(parent) { reached.add(parent.id) }
    } else {
      reached.add(change.record.id)
    }
  }

  for hop in reverse @route { reached = step_back(state, hop, reached) }
  reached
}

fn step_back(state: State, hop: Hop, ends: Set<Text>) -> Set<Text> {
  var starts = Set<Text>()
  for id in ends {
    match hop {
      :up(link) => for child in state.children(id, link) { starts.add(child.id) }
      :down(link) => {
        child = RecordId { type_name: link.type_name, id }
        if state.value(child, link.name) is :link(parent) { starts.add(parent.id) }
      }
    }
  }

  starts
}
