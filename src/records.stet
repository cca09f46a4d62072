// Creating, editing and deleting records. Each returns all that it changed. One that's refused may
// have edited the State first, so its caller has to discard that.
import ./names { FieldId, RecordId }
import ./recalculation { Outcome, recalculate }
import ./refusal { Refusal }
import ./schema
import ./state { Cell, Change, Entry, Record, State }
import ./value { Value }

pub fn check_exists(state: State, record: RecordId) {
  if not state.records.has(record.key()) { fail Refusal(:not_found, "there's no such record") }
}

pub fn create(
  edit state: State,
  record: RecordId,
  values: Map<Text, Value>,
  entry: Entry,
) -> Outcome {
  schema.check_type_exists(state, record.type_name)
  state.records.insert(record.key(), Record {})
  changes = enter(edit state, record, values, entry)
  var due = Map<FieldId, List<RecordId>>()
  for (id, field) in state.fields_of(record.type_name) {
    if field.formula is not none { due[id] = [record] }
  }

  recalculate(edit state, changes, due)
}

// Fields that aren't in `values` are left alone.
pub fn update(
  edit state: State,
  record: RecordId,
  values: Map<Text, Value>,
  entry: Entry,
) -> Outcome {
  check_exists(state, record)
  changes = enter(edit state, record, values, entry)
  recalculate(edit state, changes)
}

pub fn delete(edit state: State, record: RecordId) -> Outcome {
  check_exists(state, record)
  if link_to(state, record) is some(link) {
    fail Refusal(
      :in_use,
      "a record links to this one by {link}, and has to be moved or deleted first",
    )
  }

  var changes = List<Change>()
  for (field, _) in state.fields_of(record.type_name) {
    if state.set_cell(record, field.name, Cell { value: :blank }) is some(change) {
      changes.push(change)
    }
  }

  state.records.remove(record.key())
  recalculate(edit state, changes)
}

// Returns a field by which some other record links to this one.
fn link_to(state: State, record: RecordId) -> FieldId? {
  state.links_to(record.type_name)
    .first_where(link => state.children(record, link).any(child => child != record))
}

fn enter(
  edit state: State,
  record: RecordId,
  values: Map<Text, Value>,
  entry: Entry,
) -> List<Change> {
  var changes = List<Change>()
  for name, value in values {
    if state.fields.get((record.type_name, name))?.formula is not none {
      fail Refusal(:computed, "{name} has a formula, so it can't be set")
    }

    if value is :link(target) and not state.records.has(target.key()) {
      fail Refusal(:bad_value, "{name} links to a record of {target.type_name} that doesn't exist")
    }

    if state.set_cell(record, name, Cell { value, entry }) is some(change) { changes.push(change) }
  }

  changes
}
