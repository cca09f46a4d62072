// The stored data, and how it's read and set.
import server/saved_state { Tx }
import server/store
import ./access { Role }
import ./evaluation
import ./freshness { is_sound }
import ./names { AnyName, FieldId, Place, RecordId }
import ./quotas
import ./syntax { Expr, Source }
import ./value { Kind, Value }

part state_rules, proofs/state

pub data RecordType {}
pub data Record {}

// A field with no formula is plain: editors enter its values.
pub data Field { kind: Kind, formula: Formula? = none }

// `inputs` has each field that the formula reads, including the links that it follows.
pub data Formula { source: Source, inputs: List<FieldId> }

pub fn Formula.expr(self) -> Expr {
  claim @parsed() == result

  syntax.parse(@source) catch _ { panic("a formula is only saved once it has been parsed") }
}

// `readers` finds a formula by each of its inputs.
pub data FieldIndexes { readers: store.Index<(Text, Text)> }

pub FieldIndexes is store.Indexes<(Text, Text), Field> {
  fn add_keys(edit self, _key: (Text, Text), field: Field) {
    claim every key: (Text, Text) {
      @readers.has(key)
        == ((old @readers).has(key)
          or (field.formula is some(formula)
            and formula.inputs.has(FieldId { type_name: key.0, name: key.1 })))
    }

    formula = field.formula else return
    for input in formula.inputs { @readers.add(input.key()) }
  }
}

pub type Fields = store.Table<(Text, Text), Field, store.InMemory, FieldIndexes>

// The value of one field of one record. A computed one has no entry. A blank only has a cell if a
// member cleared it, and that cell is kept to say who.
pub data Cell { value: Value, entry: Entry? = none }

// Which member typed or cleared a value, and when.
pub data Entry { by: Text, at: Moment }

pub type CellKey = (Text, Text, Text)

// The field comes before the id, so that all of a field's cells are under that field's key.
inline fn cell_key(record: RecordId, field: Str) -> CellKey { (record.type_name, field, record.id) }

// `links` finds a link by its type, its field and the id that it leads to.
pub data CellIndexes { links: store.Index<(Text, Text, Text)> }

pub CellIndexes is store.Indexes<CellKey, Cell> {
  fn add_keys(edit self, key: CellKey, cell: Cell) {
    if cell.value is :link(target) { @links.add((key.0, key.1, target.id)) }
  }
}

pub type State {
  pub types: store.Table<Text, RecordType> = store.Table(),
  // by type and name
  pub fields: store.Table<(Text, Text), Field, store.InMemory, FieldIndexes> = store.Table(),
  pub records: store.Table<(Text, Text), Record> = store.Table(),  // by type and id
  pub cells: store.Table<CellKey, Cell, store.InMemory, CellIndexes> = store.Table(),
}

pub State is store.Tables

pub const database = saved_state.Database<State>.new()

pub fn State.fields_of(self, type_name: Str) -> List<(FieldId, Field)> {
  claim every id: FieldId {
    if id.type_name == type_name and @fields.row((id.type_name, id.name)) is some(field) {
      any found in result { found.0 == id and found.1.formula == field.formula }
    }
  }

  @fields.all()
    .under(type_name)
    .to_list()
    .map(((key, field)) => (FieldId { type_name, name: key.1 }, field))
}

// Returns the fields, of any type, that link to this one.
pub fn State.links_to(self, type_name: Str) -> List<FieldId> {
  claim every link in result { target_of(@fields, link) == type_name }

  @fields.all().filter_map(row => {
    if row.value().kind != :link(type_name) { return none }
    FieldId { type_name: row.key().0, name: row.key().1 }
  })
}

// Returns the formulas that read this field directly.
pub fn State.readers_of(self, field: FieldId) -> List<FieldId> {
  claim every reader: FieldId { result.has(reader) == @reads(reader, field) }

  @fields
    .all_with_key(it => it.readers, field.key())
    .keys()
    .map(((type_name, name)) => FieldId { type_name, name })
}

pub fn State.value(self, record: RecordId, field: Str) -> Value {
  claim result == @at(Place { record, field })

  @cells.get(cell_key(record, field))?.value else :blank
}

// Returns who last changed a plain value, if anybody has.
pub fn State.entry(self, record: RecordId, field: Str) -> Entry? {
  claim result == @entry_at(Place { record, field })

  @cells.get(cell_key(record, field))?.entry
}

// Returns the records whose `link` leads to that id, in the order of their ids.
pub fn State.children(self, parent_id: Str, link: FieldId) -> List<RecordId> {
  claim result == @linked(parent_id, link)

  keys = @cells.all_with_key(it => it.links, (link.type_name, link.name, parent_id)).keys()
  prove every i in 1..keys.size { keys[i - 1] < keys[i] }
  prove every key in keys { key.0 == link.type_name and key.1 == link.name }

  prove every child: RecordId {
    if @is_child(child, parent_id, link) { keys.has((child.type_name, link.name, child.id)) }
  }

  children = keys.map(key => RecordId { type_name: link.type_name, id: key.2 })
  prove every i in 1..children.size { children[i - 1].id < children[i].id }
  prove every child in children { @is_child(child, parent_id, link) }
  prove every child: RecordId {
    if @is_child(child, parent_id, link) { children.has(child) }
  }

  proof same_members_sorted(children, @linked(parent_id, link), (a, b) => a.id < b.id)
  children
}

pub data Change { record: RecordId, field: Text, was: Value, now: Value }

// Returns none if the cell has that value already, and it then keeps its entry too.
pub fn State.set_cell(edit self, record: RecordId, field: Str, take cell: Cell) -> Change? {
  spec place = Place { record, field }
  claim @at(place) == old cell.value and @differs_only_in_values(old self)
  claim every other: Place { other == place or @at(other) == (old self).at(other) }
  claim @entry_at(place) == if result is none { (old self).entry_at(place) } else { old cell.entry }
  claim every other: Place {
    other == place or @entry_at(other) == (old self).entry_at(other)
  }

  claim match result {
    some(change) => change.place() == place
      and change.was == (old self).at(place)
      and change.now == @at(place)
      and change.was != change.now
    none => @at(place) == (old self).at(place)
  }

  key = cell_key(record, field)
  was = @cells.get(key)?.value else :blank
  if was == cell.value { return none }
  change = Change { record, field, was, now: cell.value }
  if cell.value is :blank and cell.entry is none {
    @cells.remove(key)
  } else {
    @cells.put(key, cell)
  }

  change
}

// Removes a cell of a record that's being deleted. A cleared one goes too, though that's no change.
pub fn State.remove_cell(edit self, record: RecordId, field: Str) -> Change? {
  spec place = Place { record, field }
  claim @cell_at(place) is none and @differs_only_in_values(old self)
  claim every other: Place { other == place or @at(other) == (old self).at(other) }
  claim every other: Place {
    other == place or @entry_at(other) == (old self).entry_at(other)
  }

  claim match result {
    some(change) => change.place() == place
      and change.was == (old self).at(place)
      and change.was is not :blank
      and change.now is :blank
    none => (old self).at(place) is :blank
  }

  // A field with no cell takes just this one lookup. A second for each made a large deletion a
  // quarter slower.
  key = cell_key(record, field)
  was = (try @cells.get(key)).value
  @cells.remove(key)
  if was is :blank { return none }
  Change { record, field, was, now: :blank }
}
