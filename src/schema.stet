// Changes to the record types and their fields. One that's refused may have edited the State first,
// so its caller has to discard that.
import ./changes { lists_exactly }
import ./dependencies { same_links_give_same_reads }
import ./formulas
import ./freshness {
  has_true_inputs_for, is_sound, is_well_formed, keeps_formulas, kept_formulas_keep_inputs,
  same_inputs_give_same_values, unread_changes_keep_it_sound,
}
import ./names { FieldId, Place }
import ./ordering { is_loop, loop_through }
import ./recalculation { Outcome, recalculate }
import ./refusal { Refusal }
import ./state { Field, Formula, RecordType, State }
import ./syntax { Source }
import ./typing
import ./value { Kind }

pub fn add_type(edit state: State, name: Str) {
  claim if succeeds and is_sound(old state) { is_sound(state) }
  claim if succeeds { state.types.has(name) }
  claim keeps_entered_values(old state, state)

  if state.types.has(name) { fail Refusal(:taken, "there's already a type called {name}") }
  state.types.insert(name, RecordType {})
}

pub fn check_type_exists(state: State, name: Str) {
  if not state.types.has(name) { fail Refusal(:not_found, "there's no type called {name}") }
}

pub fn check_field_exists(state: State, id: FieldId) {
  if not state.fields.has(id.key()) { fail Refusal(:not_found, "there's no field {id}") }
}

// Adds a plain field, unless it's there already.
pub fn define_plain(edit state: State, id: FieldId, kind: Kind) {
  claim if succeeds and is_sound(old state) { is_sound(state) }
  claim if succeeds { state.fields.get(id.key())?.kind == kind }
  claim keeps_entered_values(old state, state)

  check_type_exists(state, id.type_name)
  if kind is :link(target) and not state.types.has(target) {
    fail Refusal(:bad_definition, "there's no type called {target} to link to")
  }

  check_replaces_its_like(state, id, kind, is_computed: false)
  state.fields.put(id.key(), Field { kind })
  proof unread_changes_keep_it_sound(old state, state)
}

// Adds a formula field or replaces its formula, and works out its value in every record.
pub fn define_formula(edit state: State, id: FieldId, kind: Kind, source: Source) -> Outcome {
  claim if succeeds and is_sound(old state) { is_sound(state) }
  claim if succeeds {
    every place: Place {
      state.is_computed(place) or state.at(place) == (old state).at(place)
    }
  }

  claim if succeeds { keeps_entered_values(old state, state) }
  claim if succeeds { state.formula_of(id)?.source == source }
  claim if succeeds { lists_exactly(result.changes, old state, state) }

  check_type_exists(state, id.type_name)
  if kind is :link(_) { fail Refusal(:bad_definition, "a link can't have a formula") }
  check_replaces_its_like(state, id, kind, is_computed: true)

  // The field goes in first, so that a formula which names it is shown a loop and not an unknown
  // name.
  state.fields.put(id.key(), Field { kind })
  expr = formulas.read(source, parsed => typing.check(state, id.type_name, parsed, kind))
  inputs = dependencies.inputs_of(state, id.type_name, expr)
  spec unfinished = state.fields
  spec named = inputs
  state.fields.put(id.key(), Field { kind, formula: Formula { source, inputs } })
  proof same_links_give_same_reads(unfinished, state.fields, id.type_name, expr, named)
  proof kept_formulas_keep_inputs(old state, state, id)
  proof same_inputs_give_same_values(old state, state)
  prove keeps_formulas(old state, state, id)
  prove has_true_inputs_for(state, id)
  prove if is_sound(old state) { is_well_formed(state) }
  if loop_through(state, id) is some(fields) { fail loop_refusal(id, fields) }
  prove every fields: List<FieldId> {
    if is_loop(state, fields) and not fields.has(id) { is_loop(old state, fields) }
  }

  ids = state.records.all().under(id.type_name).keys().map(key => key.1)
  prove every place: Place {
    if place.field_id() == id and state.has_record(place.record) { ids.has(place.record.id) }
  }

  recalculate(edit state, proof_only(old state), [], due: Map.of_pairs([(id, ids)]))
}

fn loop_refusal(id: FieldId, fields: [FieldId]) -> Refusal {
  names = fields.map(field => "{field}")
  Refusal {
    reason: :loop,
    message: "{id} would depend on itself: {names.join(" -> ")}",
    loop: names,
  }
}

// A field keeps its kind for life, so the formulas that read it stay valid. It also stays plain or
// computed, so a formula never replaces what editors entered.
fn check_replaces_its_like(state: State, id: FieldId, kind: Kind, is_computed: Bool) {
  existing = state.fields.get(id.key()) else return
  if existing.kind != kind {
    fail Refusal(:taken, "{id} is {existing.kind}, and has to be deleted to become {kind}")
  }

  if (existing.formula is not none) != is_computed {
    fail Refusal(
      :taken,
      "{id} has to be deleted to become {if is_computed { "a formula" } else { "plain" }}",
    )
  }
}

// Deletes a field that no formula reads, along with its values.
pub fn delete_field(edit state: State, id: FieldId) {
  claim if succeeds and is_sound(old state) { is_sound(state) }
  claim if succeeds { not state.has_field(id) }
  claim every place: Place {
    place.field_id() == id or state.at(place) == (old state).at(place)
  }

  check_field_exists(state, id)
  check_unused("{id}", state.readers_of(id))
  state.fields.remove(id.key())
  _ = state.cells.remove_range(:under(id.key()))
  proof unread_changes_keep_it_sound(old state, state)
}

// Deletes a type that has no records and that no other type uses, along with its fields.
pub fn delete_type(edit state: State, name: Str) {
  claim if succeeds and is_sound(old state) { is_sound(state) }
  claim if succeeds { not state.types.has(name) }
  claim keeps_entered_values(old state, state)

  check_type_exists(state, name)
  if state.records.count_under(name) > 0 { fail Refusal(:in_use, "{name} still has records") }
  users = state.links_to(name) + state.fields_of(name).flat_map(((id, _)) => state.readers_of(id))
  prove every input: FieldId {
    every reader: FieldId {
      if input.type_name == name and state.has_field(input) and state.reads(reader, input) {
        users.has(reader)
      }
    }
  }

  check_unused(name, users.filter(user => user.type_name != name))
  prove every user in users { user.type_name == name }
  _ = state.fields.remove_range(:under(name))
  state.types.remove(name)
  prove every field: FieldId {
    if field.type_name == name {
      not state.has_field(field)
    } else {
      identical(state.fields.row(field.key()), (old state).fields.row(field.key()))
    }
  }

  prove keeps_formulas(old state, state, none)
  proof unread_changes_keep_it_sound(old state, state)
}

fn check_unused(name: Str, users: [FieldId]) {
  if users.is_empty() { return }
  fail Refusal(:in_use, "{name} is used by {Set.of(users).map(user => "{user}").join(", ")}")
}

// Whether each field that was plain `before` still has the same values.
spec fn keeps_entered_values(before: State, after: State) -> Bool {
  every place: Place {
    if before.has_field(place.field_id()) and before.formula_of(place.field_id()) is none {
      after.at(place) == before.at(place)
    }
  }
}
