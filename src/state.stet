// The stored data, and the rules that every change to it has to pass.
import server/saved_state { Tx }
import server/store
import ./access { Role }
import ./evaluation
import ./freshness { is_sound }
import ./names { AnyName, FieldId, Place, RecordId }
import ./syntax { Expr, Source }
import ./value { Kind, Value }

part proofs/state

pub data RecordType {}
pub data Record {}

// A field with no formula is plain: editors enter its values.
pub data Field { kind: Kind, formula: Formula? = none }

// `inputs` has each field that the formula reads, including the links that it follows.
pub data Formula { source: Source, inputs: List<FieldId> }

pub fn Formula.expr(self) -> Expr {
  claim @parsed() == result

  syntax.parse(@source) catch _ { panic("a formula is only saved once it has been parsed") }
}

// `readers` finds a formula by each of its inputs.
pub data FieldIndexes { readers: store.Index<(Text, Text)> }

pub FieldIndexes is store.Indexes<(Text, Text), Field> {
  fn add_keys(edit self, _key: (Text, Text), field: Field) {
    claim every key: (Text, Text) {
      @readers.has(key)
        == ((old @readers).has(key)
          or (field.formula is some(formula)
            and formula.inputs.has(FieldId { type_name: key.0, name: key.1 })))
    }

    formula = field.formula else return
    for input in formula.inputs { @readers.add(input.key()) }
  }
}

pub type Fields = store.Table<(Text, Text), Field, store.InMemory, FieldIndexes>

// The value of one field of one record. A computed one has no entry, and a blank one is only stored
// if it has an entry, which says who cleared it.
pub data Cell { value: Value, entry: Entry? = none }

// Which member typed or cleared a value, and when.
pub data Entry { by: Text, at: Moment }

pub type CellKey = (Text, Text, Text)  // the type, the field and the record's id

// `links` finds a link by its type, its field and the id that it leads to.
pub data CellIndexes { links: store.Index<(Text, Text, Text)> }

pub CellIndexes is store.Indexes<CellKey, Cell> {
  fn add_keys(edit self, key: CellKey, cell: Cell) {
    if cell.value is :link(target) { @links.add((key.0, key.1, target.id)) }
  }
}

pub type State {
  pub types: store.Table<Text, RecordType> = store.Table(),
  // by type and name
  pub fields: store.Table<(Text, Text), Field, store.InMemory, FieldIndexes> = store.Table(),
  pub records: store.Table<(Text, Text), Record> = store.Table(),  // by type and id
  pub cells: store.Table<CellKey, Cell, store.InMemory, CellIndexes> = store.Table(),
}

pub State is store.Tables

pub const database = saved_state.Database<State>.new()

pub fn State.fields_of(self, type_name: Str) -> List<(FieldId, Field)> {
  claim every id: FieldId {
    if id.type_name == type_name and @fields.row((id.type_name, id.name)) is some(field) {
      any found in result { found.0 == id and found.1.formula == field.formula }
    }
  }

  @fields.all()
    .under(type_name)
    .to_list()
    .map(((key, field)) => (FieldId { type_name, name: key.1 }, field))
}

// Returns the fields, of any type, that link to this one.
pub fn State.links_to(self, type_name: Str) -> List<FieldId> {
  claim every link in result { target_of(@fields, link) == type_name }

  @fields.all().filter_map(row => {
    if row.value().kind != :link(type_name) { return none }
    FieldId { type_name: row.key().0, name: row.key().1 }
  })
}

// Returns the formulas that read this field directly.
pub fn State.readers_of(self, field: FieldId) -> List<FieldId> {
  claim every reader: FieldId { result.has(reader) == @reads(reader, field) }

  @fields
    .all_with_key(it => it.readers, field.key())
    .keys()
    .map(((type_name, name)) => FieldId { type_name, name })
}

pub fn State.value(self, record: RecordId, field: Str) -> Value {
  claim result == @at(Place { record, field })

  @cells.get((record.type_name, field, record.id))?.value else :blank
}

// Returns the records whose `link` leads to that id, in the order of their ids.
pub fn State.children(self, parent_id: Str, link: FieldId) -> List<RecordId> {
  claim result == @linked(parent_id, link)

  keys = @cells.all_with_key(it => it.links, (link.type_name, link.name, parent_id)).keys()
  prove every i in 1..keys.size { keys[i - 1] < keys[i] }
  prove every key in keys { key.0 == link.type_name and key.1 == link.name }

  prove every child: RecordId {
    if @is_child(child, parent_id, link) { keys.has((child.type_name, link.name, child.id)) }
  }

  children = keys.map(key => RecordId { type_name: link.type_name, id: key.2 })
  prove every i in 1..children.size { children[i - 1].id < children[i].id }
  prove every child in children { @is_child(child, parent_id, link) }
  prove every child: RecordId {
    if @is_child(child, parent_id, link) { children.has(child) }
  }

  proof same_members_sorted(children, @linked(parent_id, link), (a, b) => a.id < b.id)
  children
}

pub data Change { record: RecordId, field: Text, was: Value, now: Value }

// Returns none if the cell has that value already. It then keeps its entry too, except that a blank
// with no entry always removes the cell.
pub fn State.set_cell(edit self, record: RecordId, field: Str, take cell: Cell) -> Change? {
  spec place = Place { record, field }
  claim @at(place) == old cell.value and @differs_only_in_values(old self)
  claim every other: Place { other == place or @at(other) == (old self).at(other) }
  claim if old cell.entry is not none {
    @entry_at(place) == if result is none { (old self).entry_at(place) } else { old cell.entry }
  }

  claim every other: Place {
    other == place or @entry_at(other) == (old self).entry_at(other)
  }

  claim match result {
    some(change) => change.place() == place
      and change.was == (old self).at(place)
      and change.now == @at(place)
      and change.was != change.now
    none => @at(place) == (old self).at(place)
  }

  key: CellKey = (record.type_name, field, record.id)
  stored = @cells.get(key)
  was = stored?.value else :blank
  is_empty = cell.value is :blank and cell.entry is none
  if was == cell.value {
    if is_empty and stored is not none { @cells.remove(key) }
    return none
  }

  change = Change { record, field, was, now: cell.value }
  if is_empty { @cells.remove(key) } else { @cells.put(key, cell) }
  change
}

pub State is saved_state.Stored {
  keeps_members = true

  fn rules(before: State, after: State, edit tx: Tx) {
    // A new table won't compile until it's listed here, and should get rules of its own.
    State { types, fields, records, cells } = after

    is_administrator = tx.role >= Role.administrator.rank
    by_administrator = types.all_changes(before.types, (_, _, _) => is_administrator)
      and fields.all_changes(before.fields, (_, _, _) => is_administrator)
    kept_schema = tx.keeps_rule("only administrators change types and fields", by_administrator)
    proved require kept_schema

    is_editor = tx.role >= Role.editor.rank
    by_editor = records.all_changes(before.records, (_, _, _) => is_editor)
      and cells.all_changes(before.cells, (_, _, _) => is_editor)
    kept_records = tx.keeps_rule("viewers change no records", by_editor)
    proved require kept_records

    guard_values(before, after, edit tx)
    guard_quotas(before, after, edit tx)

    // No value goes stale, and no formula depends on itself. Only tests may skip this.
    if not tx.skips_proof {
      proved require if is_sound(before) { is_sound(after) }
    }
  }
}

fn guard_values(before: State, after: State, edit tx: Tx) {
  kind_is_kept = after.fields.all_changes(before.fields, (_, was, now) => {
    was is none or now is none or was?.kind == now?.kind
  })

  tx.guard_rule("a field keeps its kind", kind_is_kept)

  // Otherwise a formula would replace what editors entered, or its answers would pass for theirs.
  origin_is_kept = after.fields.all_changes(before.fields, (_, was, now) => {
    was is none or now is none or (was?.formula is none) == (now?.formula is none)
  })

  tx.guard_rule("a field stays plain or computed", origin_is_kept)

  values_fit = after.cells.all_changes(before.cells, ((type_name, name, id), _, now) => {
    cell = now else return true
    field = after.fields.get((type_name, name)) else return false
    cell.value.fits(field.kind) and after.records.has((type_name, id))
  })

  tx.guard_rule("a value belongs to a record, and is of its field's kind", values_fit)

  only_plain_is_entered = after.cells.all_changes(before.cells, ((type_name, name, _), _, now) => {
    now?.entry is none or after.fields.get((type_name, name))?.formula is none
  })

  tx.guard_rule("nobody types over a computed value", only_plain_is_entered)
  tx.guard_rule("nobody clears a computed value", cleared_values_are_blank(before, after))

  targets_exist = after.cells.all_changes(before.cells, (_, _, now) => {
    if now?.value is some(:link(target)) { after.records.has(target.key()) } else { true }
  })

  // Finding the links to a type reads every field, so it isn't done again for each record.
  var links = Map<Text, List<FieldId>>()
  targets_stay = after.records.all_changes(before.records, ((type_name, id), _, now) => {
    if now is not none { return true }
    links
      .get_or_insert_by(type_name, () => after.links_to(type_name))
      .all(link => after.children(id, link).is_empty())
  })

  tx.guard_rule("a link leads to a record", targets_exist and targets_stay)

  inputs_exist = after.fields.all_changes(before.fields, (key, _, now) => match now {
    some(field) => field.formula?.inputs.all(input => after.fields.has(input.key())) != false
    none => after.fields.count_by(it => it.readers, key) == 0
  })

  tx.guard_rule("a formula reads only fields that exist", inputs_exist)
}

// A cell that's removed leaves no entry to show that somebody cleared it. Instead, each computed
// value that has gone is worked out again, unless its record or its field went too.
fn cleared_values_are_blank(before: State, after: State) -> Bool {
  var cleared = Map<FieldId, List<RecordId>>()
  _ = after.cells.all_changes(before.cells, ((type_name, name, id), _, now) => {
    if now is none and after.records.has((type_name, id)) {
      cleared.get_or_insert(FieldId { type_name, name }, []).push(RecordId { type_name, id })
    }

    true
  })

  cleared.all((field, records) => {
    expr = (after.fields.get(field.key())?.formula else return true).expr()
    records.all(record => evaluation.evaluate(after, record, expr) is :blank)
  })
}

fn guard_quotas(before: State, after: State, edit tx: Tx) {
  few_types = after.types.size() <= 200
  tx.guard_rule("the quota of types", few_types, message: "There can be at most 200 types.")

  few_fields = after.fields.all_changes(before.fields, ((type_name, _), _, _) => {
    after.fields.count_under(type_name) <= 200
  })

  tx.guard_rule("the quota of fields", few_fields, message: "A type can have at most 200 fields.")
}
