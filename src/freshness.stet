// What it means for no value to be stale. Only claims use this.
import ./dependencies {
  keeps_links, reads_only, same_links_give_same_reads, unread_fields_dont_matter,
}
import ./meaning { meaning }
import ./names { FieldId, Place }
import ./ordering { has_no_loop, is_good_order }
import ./state { State }

// With no loop, only one set of computed values is fresh, which is that of a full recalculation.
pub spec fn is_sound(state: State) -> Bool {
  opaque

  is_fresh(state) and has_no_loop(state)
}

pub proof fn new_state_is_sound() { claim is_sound(State {}) }

// Each computed value is what its formula comes to from the values that are stored.
pub spec fn is_fresh(state: State) -> Bool {
  is_well_formed(state) and every place: Place { follows_from(state, state, place) }
}

// Whether the value at `place`, if it's computed, is what its formula comes to in `source`.
pub spec fn follows_from(state: State, source: State, place: Place) -> Bool {
  if state.has_record(place.record) and state.formula_of(place.field_id())?.parsed() is some(expr) {
    state.at(place) == meaning(source, place.record, expr)
  }
}

pub spec fn is_well_formed(state: State) -> Bool {
  state.values_belong() and has_true_inputs(state)
}

// Each formula can be parsed, and its `inputs` have every field that it names.
pub spec fn has_true_inputs(state: State) -> Bool {
  every field: FieldId { has_true_inputs_for(state, field) }
}

pub spec fn has_true_inputs_for(state: State, field: FieldId) -> Bool {
  if state.formula_of(field) is some(formula) {
    formula.parsed() is some(expr)
      and reads_only(state.fields, field.type_name, expr, formula.inputs)
  }
}

// Whether each input of this field has the same values in both states.
pub spec fn has_same_inputs(before: State, after: State, field: FieldId) -> Bool {
  every place: Place {
    if after.reads(field, place.field_id()) { before.at(place) == after.at(place) }
  }
}

// A value still follows from a state in which its inputs are the same.
pub proof fn same_inputs_give_same_values(before: State, after: State) {
  claim if is_well_formed(after) {
    every place: Place {
      if has_same_inputs(before, after, place.field_id()) {
        follows_from(after, before, place) == follows_from(after, after, place)
      }
    }
  }

  prove every place: Place {
    if is_well_formed(after) and has_same_inputs(before, after, place.field_id()) {
      follows_from(after, before, place) == follows_from(after, after, place)
    }
  } by {
    if after.formula_of(place.field_id()) is some(formula) and formula.parsed() is some(expr) {
      unread_fields_dont_matter(before, after, place.record, expr, formula.inputs)
    }
  }
}

// Whether each formula but that of `except` is as it was, and so are the links and values that it
// reads.
pub spec fn keeps_formulas(before: State, after: State, except: FieldId?) -> Bool {
  every field: FieldId {
    if except != field and after.formula_of(field) is some(formula) {
      identical(before.formula_of(field), some(formula))
        and keeps_links(before.fields, after.fields, formula.inputs)
        and has_same_inputs(before, after, field)
    }
  }
}

pub proof fn kept_formulas_keep_inputs(before: State, after: State, except: FieldId?) {
  claim if has_true_inputs(before) and keeps_formulas(before, after, except) {
    every field: FieldId { except == field or has_true_inputs_for(after, field) }
  }

  prove every field: FieldId {
    if has_true_inputs(before) and keeps_formulas(before, after, except) and except != field {
      has_true_inputs_for(after, field)
    }
  } by {
    if after.formula_of(field) is some(formula) and formula.parsed() is some(expr) {
      same_links_give_same_reads(before.fields, after.fields, field.type_name, expr, formula.inputs)
    }
  }
}

// Adding or deleting what no formula reads leaves nothing stale, and makes no loop.
pub proof fn unread_changes_keep_it_sound(before: State, after: State) {
  claim if is_sound(before)
      and after.values_belong()
      and keeps_formulas(before, after, none)
      and identical(after.records, before.records)
      and every place: Place {
        if after.is_computed(place) { after.at(place) == before.at(place) }
      } {
    is_sound(after)
  }

  kept_formulas_keep_inputs(before, after, none)
  same_inputs_give_same_values(before, after)
}

// A full recalculation goes through the formulas in a good order, and its answer is fresh. Any
// other fresh state that has the same plain values has the same computed ones.
pub proof fn fresh_values_are_those_of_a_full_recalculation(
  state: State,
  recalculated: State,
  order: [FieldId],
) {
  require is_fresh(state), is_fresh(recalculated), recalculated.differs_only_in_values(state)
  require every place: Place {
    state.is_computed(place) or state.at(place) == recalculated.at(place)
  }

  require is_good_order(state, order)
  require every field: FieldId { state.formula_of(field) is none or order.has(field) }
  claim every place: Place { state.at(place) == recalculated.at(place) }

  agree_up_to(state, recalculated, order, order.size)
}

proof fn agree_up_to(state: State, other: State, order: [FieldId], done: Int) {
  require is_fresh(state), is_fresh(other), other.differs_only_in_values(state)
  require every place: Place {
    state.is_computed(place) or state.at(place) == other.at(place)
  }

  require is_good_order(state, order), 0 <= done <= order.size
  require every field: FieldId { state.formula_of(field) is none or order.has(field) }
  claim every place: Place {
    if order[..done].has(place.field_id()) { state.at(place) == other.at(place) }
  }

  if done > 0 {
    agree_up_to(state, other, order, done - 1)

    // The next field's inputs all come before it.
    prove has_same_inputs(other, state, order[done - 1])
    same_inputs_give_same_values(other, state)
  }
}
