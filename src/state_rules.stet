// The rules that every change to the stored data has to pass.
part of state

pub State is saved_state.Stored {
  keeps_members = true

  fn rules(before: State, after: State, edit tx: Tx) {
    // A new table won't compile until it's listed here, and should get rules of its own.
    State { types, fields, records, cells } = after

    is_administrator = tx.role >= Role.administrator.rank
    by_administrator = types.all_changes(before.types, (_, _, _) => is_administrator)
      and fields.all_changes(before.fields, (_, _, _) => is_administrator)
    kept_schema = tx.keeps_rule("only administrators change types and fields", by_administrator)
    proved require kept_schema

    is_editor = tx.role >= Role.editor.rank
    by_editor = records.all_changes(before.records, (_, _, _) => is_editor)
      and cells.all_changes(before.cells, (_, _, _) => is_editor)
    kept_records = tx.keeps_rule("viewers change no records", by_editor)
    proved require kept_records

    guard_values(before, after, edit tx)
    guard_quotas(before, after, edit tx)

    // No value goes stale, and no formula depends on itself. Only tests may skip this.
    if not tx.skips_proof {
      proved require if is_sound(before) { is_sound(after) }
    }
  }
}

fn guard_values(before: State, after: State, edit tx: Tx) {
  kind_is_kept = after.fields.all_changes(before.fields, (_, was, now) => {
    was is none or now is none or was?.kind == now?.kind
  })

  tx.guard_rule("a field keeps its kind", kind_is_kept)

  // Otherwise a formula would replace what editors entered, or its answers would pass for theirs.
  origin_is_kept = after.fields.all_changes(before.fields, (_, was, now) => {
    was is none or now is none or (was?.formula is none) == (now?.formula is none)
  })

  tx.guard_rule("a field stays plain or computed", origin_is_kept)

  values_fit = after.cells.all_changes(before.cells, ((type_name, name, id), _, now) => {
    cell = now else return true
    field = after.fields.get((type_name, name)) else return false
    cell.value.fits(field.kind) and after.records.has((type_name, id))
  })

  tx.guard_rule("a value belongs to a record, and is of its field's kind", values_fit)

  only_plain_is_entered = after.cells.all_changes(before.cells, ((type_name, name, _), _, now) => {
    now?.entry is none or after.fields.get((type_name, name))?.formula is none
  })

  tx.guard_rule("nobody types over a computed value", only_plain_is_entered)
  tx.guard_rule("nobody clears a computed value", cleared_values_are_blank(before, after))

  targets_exist = after.cells.all_changes(before.cells, (_, _, now) => {
    if now?.value is some(:link(target)) { after.records.has(target.key()) } else { true }
  })

  // Finding the links to a type reads every field, so it isn't done again for each record.
  var links = Map<Text, List<FieldId>>()
  targets_stay = after.records.all_changes(before.records, ((type_name, id), _, now) => {
    if now is not none { return true }
    links
      .get_or_insert_by(type_name, () => after.links_to(type_name))
      .all(link => after.children(id, link).is_empty())
  })

  tx.guard_rule("a link leads to a record", targets_exist and targets_stay)

  inputs_exist = after.fields.all_changes(before.fields, (key, _, now) => match now {
    some(field) => field.formula?.inputs.all(input => after.fields.has(input.key())) != false
    none => after.fields.count_by(it => it.readers, key) == 0
  })

  tx.guard_rule("a formula reads only fields that exist", inputs_exist)
}

// A cell that's removed leaves no entry to show that somebody cleared it. Instead, each computed
// value that has gone is worked out again, unless its record or its field went too.
fn cleared_values_are_blank(before: State, after: State) -> Bool {
  var cleared = Map<FieldId, List<RecordId>>()
  _ = after.cells.all_changes(before.cells, ((type_name, name, id), _, now) => {
    if now is none and after.records.has((type_name, id)) {
      cleared.get_or_insert(FieldId { type_name, name }, []).push(RecordId { type_name, id })
    }

    true
  })

  cleared.all((field, records) => {
    expr = (after.fields.get(field.key())?.formula else return true).expr()
    records.all(record => evaluation.evaluate(after, record, expr) is :blank)
  })
}

fn guard_quotas(before: State, after: State, edit tx: Tx) {
  few_types = after.types.size() <= 200
  tx.guard_rule("the quota of types", few_types, message: "There can be at most 200 types.")

  few_fields = after.fields.all_changes(before.fields, ((type_name, _), _, _) => {
    after.fields.count_under(type_name) <= 200
  })

  tx.guard_rule("the quota of fields", few_fields, message: "A type can have at most 200 fields.")
}
