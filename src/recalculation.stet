// Brings computed values up to date after a change, and recomputes only those that depend on it.
import ./dependencies
import ./evaluation
import ./names { FieldId, RecordId }
import ./ordering { downstream }
import ./state { Cell, Change, State }

// `changes` has each value that's now different, after those that it was worked out from.
// `recomputed` counts the values that were worked out, whether or not they changed.
pub data Outcome { changes: List<Change>, recomputed: Int }

// `edits` have been made already. `due` has the values that are needed whatever their inputs did,
// which are those of a new record or a new formula.
pub fn recalculate(
  edit state: State,
  take edits: List<Change>,
  due: Map<FieldId, List<RecordId>> = Map(),
) -> Outcome {
  var changed = Map<FieldId, List<Change>>()
  for change in edits {
    changed.get_or_insert(FieldId { type_name: change.record.type_name, name: change.field }, [])
      .push(change)
  }

  :sorted(fields) = downstream(state, changed.keys() + due.keys())
    else panic("a formula that would make a loop is refused")

  // A field's inputs are all final when its turn comes, so no value is worked out twice.
  var outcome = Outcome { changes: edits, recomputed: 0 }
  for field in fields {
    formula = state.fields.get(field.key())?.formula else continue
    expr = formula.expr()
    var records = Set.of(due.get(field) else [])
    for read in dependencies.reads_of(state, field.type_name, expr) {
      if changed.get(read.field) is some(changes) {
        records.add_all(read.affected_by(state, changes))
      }
    }

    for record in records {
      if not state.records.has(record.key()) { continue }  // The edit deleted it.
      outcome.recomputed += 1
      cell = Cell { value: evaluation.evaluate(state, record, expr) }
      change = state.set_cell(record, field.name, cell) else continue
      changed.get_or_insert(field, []).push(change)
      outcome.changes.push(change)
    }
  }

  outcome
}
