// Brings computed values up to date after a change, and recomputes only those that depend on it.
import ./changes { lists_exactly, lists_join }
import ./dependencies
import ./evaluation
import ./names { FieldId, Place, RecordId }
import ./ordering { downstream }
import ./state { Cell, Change, State }
import ./syntax { Expr }

// `changes` has each value that's now different, after those that it was worked out from.
// `recomputed` counts the values that were worked out, whether or not they changed.
pub data Outcome { changes: List<Change>, recomputed: Int }

// `edits` have been made already, to the state that was `before`. `due` has the records, by id, in
// which a field is needed whatever its inputs did: a new record, or all of a new formula's.
pub fn recalculate(
  edit state: State,
  before: ProofOnly<State>,
  take edits: List<Change>,
  due: Map<FieldId, List<Text>> = Map(),
) -> Outcome {
  proved require lists_exactly(edits, before, state)
  proved require every change in edits { not state.is_computed(change.place()) }
  claim lists_exactly(result.changes, before, state)
  claim state.differs_only_in_values(old state)
  claim every place: Place {
    state.is_computed(place) or state.at(place) == (old state).at(place)
  }

  var changed = Map<FieldId, List<Change>>()
  for change in edits {
    changed.get_or_insert(FieldId { type_name: change.record.type_name, name: change.field }, [])
      .push(change)
  }

  :sorted(fields) = downstream(state, changed.keys() + due.keys())
    else panic("a formula that would make a loop is refused")

  // A field's inputs are all final when its turn comes, so no value is worked out twice.
  var outcome = Outcome { changes: edits, recomputed: 0 }
  for done, field in fields {
    invariant state.differs_only_in_values(old state)
    invariant lists_exactly(outcome.changes, before, state)
    invariant every place: Place {
      state.at(place) == (old state).at(place)
        or (state.is_computed(place) and fields[..done].has(place.field_id()))
    }

    formula = state.fields.get(field.key())?.formula else continue
    expr = formula.expr()
    var ids = Set.of(due.get(field) else [])
    ids.add_all(dependencies.affected(state, before, field.type_name, expr, changed))
    spec between = state
    step = recompute(edit state, field, expr, ids.keys())
    proof lists_join(outcome.changes, step.changes, before, between, state)
    changed.get_or_insert(field, []).extend(step.changes)
    outcome.changes.append(step.changes)
    outcome.recomputed += step.recomputed
  }

  outcome
}

// Works out one field in each of the records that have these ids.
fn recompute(edit state: State, field: FieldId, expr: Expr, ids: [Text]) -> Outcome {
  proved require ids.all_distinct(id => id)
  claim lists_exactly(result.changes, old state, state)
  claim state.differs_only_in_values(old state)
  claim every place: Place {
    state.at(place) == (old state).at(place)
      or (place.field_id() == field and state.has_record(place.record))
  }

  var outcome = Outcome { changes: [], recomputed: 0 }
  for done, id in ids {
    invariant state.differs_only_in_values(old state)
    invariant lists_exactly(outcome.changes, old state, state)
    invariant every place: Place {
      state.at(place) == (old state).at(place)
        or (place.field_id() == field
          and state.has_record(place.record)
          and ids[..done].has(place.record.id))
    }

    record = RecordId { type_name: field.type_name, id }
    if not state.records.has(record.key()) { continue }  // The edit deleted it.
    outcome.recomputed += 1
    cell = Cell { value: evaluation.evaluate(state, record, expr) }
    if state.set_cell(record, field.name, cell) is some(change) { outcome.changes.push(change) }
  }

  outcome
}
