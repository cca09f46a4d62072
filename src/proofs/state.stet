// How claims speak of the stored data. Only claims use this, and it reads the tables by itself, so
// that a slip in the code isn't repeated here.
part of state

pub spec fn Formula.parsed(self) -> Expr? {
  if syntax.parse(@source) returns expr { return expr }
  none
}

// The type that this field links to, if it's a link.
pub spec fn target_of(fields: Fields, field: FieldId) -> AnyName? {
  if fields.row((field.type_name, field.name))?.kind is some(:link(target)) { target } else { none }
}

pub spec fn State.has_field(self, field: FieldId) -> Bool {
  @fields.row((field.type_name, field.name)) is not none
}

pub spec fn State.formula_of(self, field: FieldId) -> Formula? {
  @fields.row((field.type_name, field.name))?.formula
}

pub spec fn State.reads(self, reader: FieldId, input: FieldId) -> Bool {
  @formula_of(reader) is some(formula) and formula.inputs.has(input)
}

pub spec fn State.has_record(self, record: RecordId) -> Bool {
  @records.row((record.type_name, record.id)) is not none
}

// Whether a record that exists has a formula for this field.
pub spec fn State.is_computed(self, place: Place) -> Bool {
  @has_record(place.record) and @formula_of(place.field_id()) is not none
}

spec fn State.cell_at(self, place: Place) -> Cell? {
  @cells.row((place.record.type_name, place.field, place.record.id))
}

pub spec fn State.at(self, place: Place) -> Value { @cell_at(place)?.value else :blank }

pub spec fn State.entry_at(self, place: Place) -> Entry? { @cell_at(place)?.entry }

// The list that `children` gives, from the values themselves and not their index.
pub spec fn State.linked(self, parent_id: Str, link: FieldId) -> [RecordId] {
  opaque

  claim every i in 1..result.size { result[i - 1].id < result[i].id }
  claim every child in result { @is_child(child, parent_id, link) }
  claim every child: RecordId {
    if @is_child(child, parent_id, link) { result.has(child) }
  }

  @cells.entries()
    .filter(
      ((key, cell)) => key.0 == link.type_name
        and key.1 == link.name
        and cell.value is :link(target)
        and target.id == parent_id
    )
    .map(((key, _)) => RecordId { type_name: link.type_name, id: key.2 })
}

pub spec fn State.is_child(self, child: RecordId, parent_id: Str, link: FieldId) -> Bool {
  child.type_name == link.type_name
    and @at(Place { record: child, field: link.name }) is :link(target)
    and target.id == parent_id
}

// Whether each value has its record and its field, and each link is to the type that its field
// says.
pub spec fn State.values_belong(self) -> Bool {
  every place: Place {
    @at(place) is :blank
      or (@has_record(place.record)
        and @has_field(place.field_id())
        and if @at(place) is :link(target) {
          target_of(@fields, place.field_id()) == target.type_name
        })
  }
}

pub spec fn State.differs_only_in_values(self, before: State) -> Bool {
  identical(@types, before.types)
    and identical(@fields, before.fields)
    and identical(@records, before.records)
}

pub spec fn Change.place(self) -> Place { Place { record: @record, field: @field } }
