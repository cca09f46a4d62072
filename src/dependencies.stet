// What a formula reads, and so which records a change can affect. No dependencies between records
// are stored, so none can go stale: they're found by walking the links backward from a change.
import ./changes { covers, covers_all }
import ./meaning { at_end, meaning, share }
import ./names { AnyName, FieldId, Place, RecordId }
import ./state { Change, Fields, State, target_of }
import ./syntax { Expr, FieldPath }

part proofs/dependencies

// One step along a link field: up to the record that it leads to, or down to those that lead here.
type Hop = up(FieldId) | down(FieldId)

// A formula reads `field` in each record that `route` leads to. If `is_membership`, the field is a
// rollup's link instead, and what's read is which records it leads here from.
type Read { route: List<Hop>, field: FieldId, is_membership: Bool = false }

// Returns all that a checked formula may read, in either branch of a condition. Each link on a
// route is a Read of its own.
fn reads_of(state: State, type_name: Str, expr: Expr) -> Set<Read> {
  claim every need: Need {
    if needs(state.fields, type_name, [], expr, need) {
      any read in result { read.need() == need }
    }
  }

  var reads = Set<Read>()
  collect(state, type_name, [], expr, edit reads)
  reads
}

fn collect(state: State, type_name: Str, route: [Hop], expr: Expr, edit reads: Set<Read>) {
  claim every read in old reads { reads.has(read) }
  claim every need: Need {
    if needs(state.fields, type_name, route, expr, need) {
      any read in reads { read.need() == need }
    }
  }

  match expr.form {
    :literal(_) => {}
    :apply(_, operands) => for done, operand in operands {
      // All that the earlier operands need has been collected.
      invariant every need: Need {
        every i in 0..done {
          if needs(state.fields, type_name, route, operands[i], need) {
            any read in reads { read.need() == need }
          }
        }
      }

      collect(state, type_name, route, operand, edit reads)
    }
    :path(path) => {
      var reached: Text = type_name, hops = copy route
      for taken, name in path.links {
        invariant every read in old reads { reads.has(read) }
        invariant every need: Need {
          if path_needs(state.fields, type_name, route, path, 0, need) {
            path_needs(state.fields, reached, hops, path, taken, need)
              or any read in reads { read.need() == need }
          }
        }

        link = FieldId { type_name: reached, name }
        reads.add(Read { route: copy hops, field: link })
        some(:link(target)) =
          state.fields.get(link.key())?.kind else panic("a checked path follows links")
        reached = target
        hops.push(:up(link))
      }

      reads.add(Read { route: hops, field: FieldId { type_name: reached, name: path.field } })
    }
    :rollup(rollup) => {
      reads.add(Read { route: copy route, field: rollup.link, is_membership: true })
      var hops = copy route
      hops.push(:down(rollup.link))
      if rollup.filter is some(filter) {
        collect(state, rollup.link.type_name, hops, filter, edit reads)
      }

      if rollup.term is some(term) {
        collect(state, rollup.link.type_name, hops, term, edit reads)
      }
    }
  }
}

// Returns the fields that a checked formula may read.
pub fn inputs_of(state: State, type_name: Str, expr: Expr) -> List<FieldId> {
  claim reads_only(state.fields, type_name, expr, result)

  Set.of(reads_of(state, type_name, expr).map(read => read.field)).keys()
}

pub spec fn reads_only(fields: Fields, type_name: AnyName, expr: Expr, inputs: [FieldId]) -> Bool {
  every need: Need {
    if needs(fields, type_name, [], expr, need) { inputs.has(need.field) }
  }
}

// Returns the ids of the records in which a formula reads something that has changed since
// `before`.
pub fn affected(
  state: State,
  before: ProofOnly<State>,
  type_name: Str,
  expr: Expr,
  changed: Map<FieldId, List<Change>>,
) -> Set<Text> {
  // In every other record, it comes to what it did before.
  claim if state.values_belong() and covers_all(changed, before, state) {
    every record: RecordId {
      if record.type_name == type_name and not result.has(record.id) {
        meaning(before, record, expr) == meaning(state, record, expr)
      }
    }
  }

  var ids = Set<Text>()
  reads = reads_of(state, type_name, expr)
  for read in reads {
    invariant if covers_all(changed, before, state) {
      every done in reads {
        every record: RecordId {
          _rest.has(done) or ids.has(record.id) or is_quiet(before, state, record, done.need(), 0)
        }
      }
    }

    if changed.get(read.field) is some(changes) {
      ids.add_all(read.affected_by(state, changes))
    } else {
      prove every record: RecordId {
        if covers_all(changed, before, state) { is_quiet(before, state, record, read.need(), 0) }
      } by {
        unchanged_field_is_quiet(before, state, record, read.need(), 0)
      }
    }
  }

  prove every record: RecordId {
    if state.values_belong()
        and covers_all(changed, before, state)
        and record.type_name == type_name
        and not ids.has(record.id) {
      meaning(before, record, expr) == meaning(state, record, expr)
    }
  } by {
    quiet_reads_keep_value(before, state, record, [], expr)
  }

  ids
}

// Returns the ids of the records for which this read meets one of `changes`, which are to its
// field.
//
// It's enough to walk the links as they are after the edit. If a record's route used to lead
// somewhere else, then some link on it changed first. The route up to that link is as it was, and
// that link's own Read finds the record.
fn Read.affected_by(self, state: State, changes: [Change]) -> Set<Text> {
  claim every before: State {
    if covers(changes, @field, before, state) {
      every record: RecordId {
        result.has(record.id) or is_quiet(before, state, record, @need(), 0)
      }
    }
  }

  var reached = Set<Text>()
  for done, change in changes {
    invariant every earlier in changes[..done] {
      if @is_membership {
        (if earlier.was is :link(parent) { reached.has(parent.id) })
          and (if earlier.now is :link(parent) { reached.has(parent.id) })
      } else {
        reached.has(earlier.record.id)
      }
    }

    if @is_membership {
      // A record that moves changes the parent that it left, as well as the one that it joined.
      if change.was is :link(parent) { reached.add(parent.id) }
      if change.now is :link(parent) { reached.add(parent.id) }
    } else {
      reached.add(change.record.id)
    }
  }

  for taken, hop in reverse @route {
    invariant every before: State {
      if covers(changes, @field, before, state) {
        every record: RecordId {
          reached.has(record.id) or is_quiet(before, state, record, @need(), taken)
        }
      }
    }

    reached = step_back(state, hop, reached)
  }

  reached
}

fn step_back(state: State, hop: Hop, ends: Set<Text>) -> Set<Text> {
  claim every from: RecordId {
    every to: RecordId {
      if leads(state, from, hop, to) and ends.has(to.id) { result.has(from.id) }
    }
  }

  var starts = Set<Text>()
  for id in ends {
    invariant every from: RecordId {
      every to: RecordId {
        if leads(state, from, hop, to) and ends.has(to.id) and not _rest.has(to.id) {
          starts.has(from.id)
        }
      }
    }

    match hop {
      :up(link) => for child in state.children(id, link) { starts.add(child.id) }
      :down(link) => {
        child = RecordId { type_name: link.type_name, id }
        if state.value(child, link.name) is :link(parent) { starts.add(parent.id) }
      }
    }
  }

  starts
}
