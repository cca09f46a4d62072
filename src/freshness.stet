// What it means for no value to be stale. Only claims use this.
import ./dependencies { reads_only, unread_fields_dont_matter }
import ./meaning { meaning }
import ./names { FieldId, Place }
import ./state { State }

// Each computed value is what its formula comes to from the values that are stored.
pub spec fn is_fresh(state: State) -> Bool {
  is_well_formed(state) and every place: Place { follows_from(state, state, place) }
}

// Whether the value at `place`, if it's computed, is what its formula comes to in `source`.
pub spec fn follows_from(state: State, source: State, place: Place) -> Bool {
  if state.has_record(place.record) and state.formula_of(place.field_id())?.parsed() is some(expr) {
    state.at(place) == meaning(source, place.record, expr)
  }
}

pub spec fn is_well_formed(state: State) -> Bool {
  state.values_belong() and has_true_inputs(state)
}

// Each formula can be parsed, and its `inputs` have every field that it names.
pub spec fn has_true_inputs(state: State) -> Bool {
  every field: FieldId {
    if state.formula_of(field) is some(formula) {
      formula.parsed() is some(expr)
        and reads_only(state.fields, field.type_name, expr, formula.inputs)
    }
  }
}

// Whether each input of this field has the same values in both states.
pub spec fn has_same_inputs(before: State, after: State, field: FieldId) -> Bool {
  every place: Place {
    if after.reads(field, place.field_id()) { before.at(place) == after.at(place) }
  }
}

// A value still follows from a state in which its inputs are the same.
pub proof fn same_inputs_give_same_values(before: State, after: State) {
  claim if is_well_formed(after) {
    every place: Place {
      if has_same_inputs(before, after, place.field_id()) {
        follows_from(after, before, place) == follows_from(after, after, place)
      }
    }
  }

  prove every place: Place {
    if is_well_formed(after) and has_same_inputs(before, after, place.field_id()) {
      follows_from(after, before, place) == follows_from(after, after, place)
    }
  } by {
    if after.formula_of(place.field_id()) is some(formula) and formula.parsed() is some(expr) {
      unread_fields_dont_matter(before, after, place.record, expr, formula.inputs)
    }
  }
}
