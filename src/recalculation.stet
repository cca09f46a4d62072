// Brings computed values up to date after a change, and recomputes only those that depend on it.
import ./changes { covers_all, lists_exactly, lists_join }
import ./dependencies { unread_fields_dont_matter }
import ./evaluation
import ./freshness {
  follows_from, has_same_inputs, is_fresh, is_well_formed, same_inputs_give_same_values,
}
import ./names { FieldId, Place, RecordId }
import ./ordering { downstream }
import ./state { Cell, Change, State }
import ./syntax { Expr }

// `changes` has each value that's now different, after those that it was worked out from.
// `recomputed` counts the values that were worked out, whether or not they changed.
pub data Outcome { changes: List<Change>, recomputed: Int }

// `edits` have been made already, to the state that was `before`. `due` has the records, by id, in
// which a field is needed whatever its inputs did: a new record, or all of a new formula's.
pub fn recalculate(
  edit state: State,
  before: ProofOnly<State>,
  take edits: List<Change>,
  due: Map<FieldId, List<Text>> = Map(),
) -> Outcome {
  proved require lists_exactly(edits, before, state)
  proved require every change in edits { not state.is_computed(change.place()) }
  claim lists_exactly(result.changes, before, state)
  claim state.differs_only_in_values(old state)
  claim every place: Place {
    state.is_computed(place) or state.at(place) == (old state).at(place)
  }

  claim keeps_entries(old state, state)

  // If each value that isn't due was right before the edits, then none is stale afterward.
  spec was_fresh = is_well_formed(old state)
    and every place: Place { is_due(due, place) or follows_from(old state, before, place) }
  claim if was_fresh { is_fresh(state) }

  var changed = Map<FieldId, List<Change>>()
  for done, change in edits {
    invariant is_grouped(edits[..done], changed)

    changed.get_or_insert(FieldId { type_name: change.record.type_name, name: change.field }, [])
      .push(change)
  }

  :sorted(fields) = downstream(state, changed.keys() + due.keys())
    else panic("a formula that would make a loop is refused")

  // A field's inputs are all final when its turn comes, so no value is worked out twice.
  var outcome = Outcome { changes: edits, recomputed: 0 }
  for done, field in fields {
    invariant state.differs_only_in_values(old state) and keeps_entries(old state, state)
    invariant lists_exactly(outcome.changes, before, state)
    invariant every place: Place {
      state.at(place) == (old state).at(place)
        or (state.is_computed(place) and fields[..done].has(place.field_id()))
    }

    invariant is_grouped(outcome.changes, changed)
    invariant if was_fresh { is_well_formed(state) }
    invariant if was_fresh {
      every place: Place {
        if fields[..done].has(place.field_id()) { follows_from(state, state, place) }
      }
    }

    formula = state.fields.get(field.key())?.formula else continue
    expr = formula.expr()
    var ids = Set.of(due.get(field) else [])
    ids.add_all(dependencies.affected(state, before, field.type_name, expr, changed))

    // The records that were left out have the right value already.
    spec between = state
    prove covers_all(changed, before, state)
    prove if was_fresh {
      every place: Place {
        if place.field_id() == field {
          ids.has(place.record.id) or follows_from(state, state, place)
        }
      }
    }

    step = recompute(edit state, field, expr, ids.keys())
    proof lists_join(outcome.changes, step.changes, before, between, state)

    // No field so far reads this one, so they all stay right.
    proof same_inputs_give_same_values(between, state)
    prove if was_fresh {
      every place: Place {
        if fields[..=done].has(place.field_id()) { follows_from(state, between, place) }
      }
    }

    prove every earlier in fields[..=done] { has_same_inputs(between, state, earlier) }
    changed.get_or_insert(field, []).extend(step.changes)
    outcome.changes.append(step.changes)
    outcome.recomputed += step.recomputed
  }

  // A field that isn't downstream has no input that is.
  proof same_inputs_give_same_values(before, state)
  prove every place: Place {
    before.at(place) == state.at(place) or fields.has(place.field_id())
  }

  prove every field: FieldId { fields.has(field) or has_same_inputs(before, state, field) }
  prove every place: Place {
    if is_due(due, place) { fields.has(place.field_id()) }
  }

  prove if was_fresh {
    every place: Place {
      fields.has(place.field_id()) or follows_from(state, before, place)
    }
  }

  outcome
}

spec fn keeps_entries(before: State, after: State) -> Bool {
  every place: Place {
    after.is_computed(place) or after.entry_at(place) == before.entry_at(place)
  }
}

spec fn is_due(due: Map<FieldId, List<Text>>, place: Place) -> Bool {
  due.get(place.field_id()) is some(ids) and ids.has(place.record.id)
}

spec fn is_grouped(changes: [Change], by_field: Map<FieldId, List<Change>>) -> Bool {
  every change in changes {
    by_field.get(change.place().field_id()) is some(group) and group.has(change)
  }
}

// Works out one field in each of the records that have these ids.
fn recompute(edit state: State, field: FieldId, expr: Expr, ids: [Text]) -> Outcome {
  proved require ids.all_distinct(id => id)
  claim lists_exactly(result.changes, old state, state)
  claim state.differs_only_in_values(old state)
  claim every place: Place {
    state.at(place) == (old state).at(place)
      or (place.field_id() == field and state.has_record(place.record) and ids.has(place.record.id))
  }

  claim if state.formula_of(field) is not none { keeps_entries(old state, state) }

  spec is_ready = is_well_formed(old state)
    and (old state).formula_of(field)?.parsed() == expr
    and not (old state).reads(field, field)
  claim if is_ready { is_well_formed(state) }
  claim if is_ready {
    every place: Place {
      if place.field_id() == field and ids.has(place.record.id) {
        follows_from(state, old state, place)
      }
    }
  }

  var outcome = Outcome { changes: [], recomputed: 0 }
  for done, id in ids {
    invariant if is_ready { state.values_belong() }
    invariant if is_ready {
      every place: Place {
        if place.field_id() == field and ids[..done].has(place.record.id) {
          follows_from(state, old state, place)
        }
      }
    }

    invariant every place: Place {
      state.at(place) == (old state).at(place)
        or (place.field_id() == field
          and state.has_record(place.record)
          and ids[..done].has(place.record.id))
    }

    record = RecordId { type_name: field.type_name, id }
    if not state.records.has(record.key()) { continue }  // The edit deleted it.
    outcome.recomputed += 1
    cell = Cell { value: evaluation.evaluate(state, record, expr) }
    if cell.value is :link(_) { panic("a link can't have a formula") }
    proof unread_fields_dont_matter(
      old state,
      state,
      record,
      expr,
      state.formula_of(field)?.inputs else [],
    )
    if state.set_cell(record, field.name, cell) is some(change) { outcome.changes.push(change) }
  }

  outcome
}
