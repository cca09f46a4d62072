// The rules that every change to the stored data has to pass.
part of state

pub State is saved_state.Stored {
  keeps_members = true

  fn rules(before: State, after: State, edit tx: Tx) {
    // A new table won't compile until it's listed here, and should get rules of its own.
    State { types, fields, records, cells } = after

    is_administrator = tx.role >= Role.administrator.rank
    by_administrator = types.all_changes(before.types, (_, _, _) => is_administrator)
      and fields.all_changes(before.fields, (_, _, _) => is_administrator)
    kept_schema = tx.keeps_rule("only administrators change types and fields", by_administrator)
    proved require kept_schema

    is_editor = tx.role >= Role.editor.rank
    by_editor = records.all_changes(before.records, (_, _, _) => is_editor)
      and cells.all_changes(before.cells, (_, _, _) => is_editor)
    kept_records = tx.keeps_rule("viewers change no records", by_editor)
    proved require kept_records

    guard_fields(before, after, edit tx)
    guard_values(before, after, edit tx)
    guard_quotas(before, after, edit tx)

    // No value goes stale, and no formula depends on itself. Only tests may skip this.
    if not tx.skips_proof {
      proved require if is_sound(before) { is_sound(after) }
    }
  }
}

fn guard_fields(before: State, after: State, edit tx: Tx) {
  tx.guard_rule("a field keeps its kind", kinds_are_kept(before, after))
  tx.guard_rule("a field stays plain or computed", origins_are_kept(before, after))
  tx.guard_rule("a formula reads only fields that exist", inputs_exist(before, after))
}

fn kinds_are_kept(before: State, after: State) -> Bool {
  after.fields.all_changes(before.fields, (_, was, now) => {
    was is none or now is none or was?.kind == now?.kind
  })
}

// Otherwise a formula would replace what editors entered, or its answers would pass for theirs.
fn origins_are_kept(before: State, after: State) -> Bool {
  after.fields.all_changes(before.fields, (_, was, now) => {
    was is none or now is none or (was?.formula is none) == (now?.formula is none)
  })
}

fn inputs_exist(before: State, after: State) -> Bool {
  after.fields.all_changes(before.fields, (key, _, now) => match now {
    some(field) => field.formula?.inputs.all(input => after.fields.has(input.key())) != false
    none => after.fields.count_by(it => it.readers, key) == 0
  })
}

fn guard_values(before: State, after: State, edit tx: Tx) {
  tx.guard_rule(
    "a value belongs to a record, and is of its field's kind",
    values_fit(before, after),
  )
  tx.guard_rule("nobody types over a computed value", only_plain_is_entered(before, after))
  tx.guard_rule("nobody clears a computed value", removed_cells_come_to_blank(before, after))
  tx.guard_rule(
    "a link leads to a record",
    targets_exist(before, after) and targets_stay(before, after),
  )
}

fn values_fit(before: State, after: State) -> Bool {
  after.cells.all_changes(before.cells, ((type_name, name, id), _, now) => {
    cell = now else return true
    field = after.fields.get((type_name, name)) else return false
    cell.value.fits(field.kind) and after.records.has((type_name, id))
  })
}

fn only_plain_is_entered(before: State, after: State) -> Bool {
  after.cells.all_changes(before.cells, ((type_name, name, _), _, now) => {
    now?.entry is none or after.fields.get((type_name, name))?.formula is none
  })
}

// Clearing a value leaves an entry, which `only_plain_is_entered` sees. Removing its cell would
// have the same effect and leave none. So each computed value whose cell was removed is worked out
// again, unless its record or its field went too.
fn removed_cells_come_to_blank(before: State, after: State) -> Bool {
  var removed = Map<FieldId, List<RecordId>>()
  _ = after.cells.all_changes(before.cells, ((type_name, name, id), _, now) => {
    if now is none and after.records.has((type_name, id)) {
      removed.get_or_insert(FieldId { type_name, name }, []).push(RecordId { type_name, id })
    }

    true
  })

  removed.all((field, records) => {
    expr = (after.fields.get(field.key())?.formula else return true).expr()
    records.all(record => evaluation.evaluate(after, record, expr) is :blank)
  })
}

// Whether each link that was set leads to a record.
fn targets_exist(before: State, after: State) -> Bool {
  after.cells.all_changes(before.cells, (_, _, now) => {
    if now?.value is some(:link(target)) { after.records.has(target.key()) } else { true }
  })
}

// Whether no link is left to a record that was deleted.
fn targets_stay(before: State, after: State) -> Bool {
  // Finding the links to a type reads every field, so it isn't done again for each record.
  var links = Map<Text, List<FieldId>>()
  after.records.all_changes(before.records, ((type_name, id), _, now) => {
    if now is not none { return true }
    links
      .get_or_insert_by(type_name, () => after.links_to(type_name))
      .all(link => after.children(id, link).is_empty())
  })
}

fn guard_quotas(before: State, after: State, edit tx: Tx) {
  few_types = after.types.size() <= quotas.types.most
  tx.guard_rule("the quota of types", few_types, message: quotas.types.message)

  few_fields = after.fields.all_changes(before.fields, ((type_name, _), _, _) => {
    after.fields.count_under(type_name) <= quotas.fields_per_type.most
  })

  tx.guard_rule("the quota of fields", few_fields, message: quotas.fields_per_type.message)
}
