// Creating, editing and deleting records. Each returns all that it changed. One that's refused may
// have edited the State first, so its caller has to discard that.
import ./changes { lists_exactly, lists_join }
import ./freshness { is_sound }
import ./names { FieldId, Place, RecordId }
import ./recalculation { Outcome, recalculate }
import ./refusal { Refusal }
import ./schema
import ./state { Cell, Change, Entry, Record, State }
import ./value { Value }

pub fn check_exists(state: State, record: RecordId) {
  if not state.records.has(record.key()) { fail Refusal(:not_found, "there's no such record") }
}

pub fn create(
  edit state: State,
  record: RecordId,
  values: Map<Text, Value>,
  entry: Entry,
) -> Outcome {
  claim if succeeds and is_sound(old state) { is_sound(state) }
  claim if succeeds { lists_exactly(result.changes, old state, state) }
  claim if succeeds { has_entered(old state, state, record, values) }
  claim if succeeds { signs_changes(old state, state, entry) }
  claim if (old state).types.has(record.type_name) and may_enter(old state, record, values) {
    succeeds
  }

  spec before = state
  schema.check_type_exists(state, record.type_name)
  state.records.insert(record.key(), Record {})
  changes = enter(edit state, record, values, entry)
  var due = Map<FieldId, List<Text>>()
  fields = state.fields_of(record.type_name)
  for done, (id, field) in fields {
    invariant every i in 0..done {
      if fields[i].1.formula is not none {
        due.get(fields[i].0) is some(ids) and ids.has(record.id)
      }
    }

    if field.formula is not none { due[id] = [record.id] }
  }

  recalculate(edit state, proof_only(before), changes, due)
}

// Fields that aren't in `values` are left alone.
pub fn update(
  edit state: State,
  record: RecordId,
  values: Map<Text, Value>,
  entry: Entry,
) -> Outcome {
  claim if succeeds and is_sound(old state) { is_sound(state) }
  claim if succeeds { lists_exactly(result.changes, old state, state) }
  claim if succeeds { has_entered(old state, state, record, values) }
  claim if succeeds { signs_changes(old state, state, entry) }
  claim succeeds == ((old state).has_record(record) and may_enter(old state, record, values))

  spec before = state
  check_exists(state, record)
  changes = enter(edit state, record, values, entry)
  recalculate(edit state, proof_only(before), changes)
}

// `deleted` has the record that was asked for, and then the others by type and id.
pub data Deletion { deleted: List<RecordId>, outcome: Outcome }

// Deletes a record, along with those that link directly to it by any of `links`, which are links to
// its type.
pub fn delete(edit state: State, record: RecordId, links: Set<FieldId>) -> Deletion {
  claim if succeeds and is_sound(old state) { is_sound(state) }
  claim if succeeds { lists_exactly(result.outcome.changes, old state, state) }
  claim if succeeds { lists_asked_for(result.deleted, old state, record, links) }
  claim if succeeds {
    every other: RecordId {
      state.has_record(other)
        == ((old state).has_record(other) and not is_asked_for(old state, record, links, other))
    }
  }

  claim if succeeds and (old state).values_belong() {
    every other: RecordId {
      result.deleted.has(other) == ((old state).has_record(other) and not state.has_record(other))
    }
  }

  // Only a link from a record that would stay can stop it.
  claim if (old state).values_belong() and (old state).has_record(record) and fails {
    any place: Place {
      (old state).at(place) is :link(target)
        and is_asked_for(old state, record, links, target)
        and not is_asked_for(old state, record, links, place.record)
    }
  }

  claim every place: Place {
    is_asked_for(old state, record, links, place.record)
      or state.is_computed(place)
      or state.at(place) == (old state).at(place)
  }

  spec before = state
  check_exists(state, record)
  deleted = with_children(state, record, links)
  if link_from_outside(state, deleted) is some((link, target)) {
    name: Text = if target == record { "this one" } else { "{target.type_name} {target.id}" }
    fail Refusal(
      :in_use,
      "a record links to {name} by {link}, and has to be moved or deleted first",
    )
  }

  // They all go before anything is recalculated, so a total is worked out once.
  var changes = List<Change>()
  for done, gone in deleted {
    invariant lists_exactly(changes, before, state)
    invariant has_erased(before, state, deleted[..done])

    spec between = state
    erased = erase(edit state, gone)
    proof lists_join(changes, erased, before, between, state)
    changes.append(erased)
  }

  Deletion { deleted, outcome: recalculate(edit state, proof_only(before), changes) }
}

// Whether `other` is the record itself, or links directly to it by one of `links`.
spec fn is_asked_for(state: State, record: RecordId, links: Set<FieldId>, other: RecordId) -> Bool {
  other == record or any link in links { state.is_child(other, record.id, link) }
}

// Whether `listed` has each of those once, with `record` first and the rest by type and id.
spec fn lists_asked_for(
  listed: [RecordId],
  state: State,
  record: RecordId,
  links: Set<FieldId>,
) -> Bool {
  (every other: RecordId {
    listed.has(other) == is_asked_for(state, record, links, other)
  })
    and listed.all_distinct(other => other)
    and listed.first() == record
    and every i in 2..listed.size {
      (listed[i - 1].type_name, listed[i - 1].id) <= (listed[i].type_name, listed[i].id)
    }
}

fn with_children(state: State, record: RecordId, links: Set<FieldId>) -> List<RecordId> {
  claim lists_asked_for(result, state, record, links)

  var children = Set<RecordId>()
  for link in links {
    invariant every child: RecordId {
      children.has(child) == any done in links {
        not _rest.has(done) and state.is_child(child, record.id, done)
      }
    }

    children.extend(state.children(record.id, link))
  }

  _ = children.swap_remove(record)  // It may link to itself.
  [record] + children.keys().sorted_by(child => (child.type_name[..], child.id[..]))
}

// Returns a field by which some other record links to one of these, and which one.
fn link_from_outside(state: State, records: [RecordId]) -> (FieldId, RecordId)? {
  claim if state.values_belong() and result is not none {
    any place: Place {
      state.at(place) is :link(target) and records.has(target) and not records.has(place.record)
    }
  }

  inside = Set.of(records)
  for type_name, targets in records.group_by(record => record.type_name) {
    for link in state.links_to(type_name) {
      for target in targets {
        if not state.children(target.id, link).all(child => inside.has(child)) {
          return (link, target)
        }
      }
    }
  }

  none
}

// Removes a record and its values.
fn erase(edit state: State, record: RecordId) -> List<Change> {
  claim lists_exactly(result, old state, state)
  claim has_erased(old state, state, [record])

  var changes = List<Change>()
  fields = state.fields_of(record.type_name)
  for done, (field, _) in fields {
    invariant every i in 0..done {
      state.at(Place { record, field: fields[i].0.name }) is :blank
    }

    invariant lists_exactly(changes, old state, state) and state.differs_only_in_values(old state)
    invariant every change in changes { change.record == record and change.now is :blank }

    if state.remove_cell(record, field.name) is some(change) { changes.push(change) }
  }

  state.records.remove(record.key())
  changes
}

// Whether these records and their values have gone, and nothing else has changed.
spec fn has_erased(before: State, after: State, gone: [RecordId]) -> Bool {
  identical(after.types, before.types)
    and identical(after.fields, before.fields)
    and (every record: RecordId {
      after.has_record(record) == (before.has_record(record) and not gone.has(record))
    })
    and every place: Place {
      if not gone.has(place.record) {
        after.at(place) == before.at(place)
      } else {
        after.at(place) is :blank
          or (not before.has_field(place.field_id()) and after.at(place) == before.at(place))
      }
    }
}

fn enter(
  edit state: State,
  record: RecordId,
  values: Map<Text, Value>,
  entry: Entry,
) -> List<Change> {
  claim succeeds == may_enter(old state, record, values)
  claim if succeeds { lists_exactly(result, old state, state) }
  claim if succeeds {
    every change in result { not state.is_computed(change.place()) }
  }

  claim if succeeds and state.has_record(record) { has_entered(old state, state, record, values) }
  claim if succeeds { signs_changes(old state, state, entry) }
  claim state.differs_only_in_values(old state)
  claim if (old state).values_belong() and state.has_record(record) { state.values_belong() }

  var changes = List<Change>()
  for name, value in values {
    invariant every place: Place {
      if place.record == record
          and not _rest.has(place.field)
          and values.get(place.field) is some(entered) {
        state.at(place) == entered and not state.is_computed(place)
      } else {
        state.at(place) == (old state).at(place)
      }
    }

    field = state.fields.get((record.type_name, name)) else panic("a value was read for its field")
    if not value.fits(field.kind) { panic("a value was read as its field's kind") }
    if field.formula is not none {
      fail Refusal(:computed, "{name} has a formula, so it can't be set")
    }

    if value is :link(target) and not state.records.has(target.key()) {
      fail Refusal(:bad_value, "{name} links to a record of {target.type_name} that doesn't exist")
    }

    if state.set_cell(record, name, Cell { value, entry }) is some(change) { changes.push(change) }
  }

  changes
}

// Whether each of `values` is for a plain field, and each link among them leads to a record.
spec fn may_enter(state: State, record: RecordId, values: Map<Text, Value>) -> Bool {
  every name, value in values {
    state.formula_of(FieldId { type_name: record.type_name, name }) is none
      and if value is :link(target) { state.has_record(target) }
  }
}

// Whether each of `values` is now in the record, and no other plain value has changed.
spec fn has_entered(
  before: State,
  after: State,
  record: RecordId,
  values: Map<Text, Value>,
) -> Bool {
  after.has_record(record) and every place: Place {
    if place.record == record and values.get(place.field) is some(value) {
      after.at(place) == value and not after.is_computed(place)
    } else {
      after.is_computed(place) or after.at(place) == before.at(place)
    }
  }
}

// Whether each plain value that has changed, even to a blank, now has this entry, and each of the
// others has the one that it had.
spec fn signs_changes(before: State, after: State, entry: Entry) -> Bool {
  every place: Place {
    if not after.is_computed(place) {
      after.entry_at(place)
        == if after.at(place) == before.at(place) { before.entry_at(place) } else { some(entry) }
    }
  }
}
