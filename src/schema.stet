// Changes to the record types and their fields.
import ./names { FieldId }
import ./refusal { Refusal }
import ./state { Field, RecordType, State }
import ./value { Kind }

pub fn add_type(edit state: State, name: Str) {
  if state.types.has(name) { fail Refusal(:taken, "there's already a type called {name}") }
  state.types.insert(name, RecordType {})
}

pub fn check_type_exists(state: State, name: Str) {
  if not state.types.has(name) { fail Refusal(:not_found, "there's no type called {name}") }
}

// Adds a plain field, unless it's there already.
pub fn define_plain(edit state: State, id: FieldId, kind: Kind) {
  check_type_exists(state, id.type_name)
  if kind is :link(target) and not state.types.has(target) {
    fail Refusal(:bad_definition, "there's no type called {target} to link to")
  }

  check_replaces_its_like(state, id, kind)
  state.fields.put(id.key(), Field { kind })
}

// A field keeps its kind for life, so its values and the formulas that read it stay valid.
fn check_replaces_its_like(state: State, id: FieldId, kind: Kind) {
  existing = state.fields.get(id.key()) else return
  if existing.kind != kind {
    fail Refusal(:taken, "{id} is {existing.kind}, and has to be deleted to become {kind}")
  }
}
