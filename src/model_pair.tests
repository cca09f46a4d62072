// Takes the same random steps in the real State and in the model, and expects both to refuse the
// same ones.
import random { Rng }
import ./model { Model, formula_fields, plain_fields, type_of, types }
import ./model_draws { pick, random_datum, random_term }
import ./model_functions { Sort }
import ./names { FieldId }
import ./recalculation { Outcome }
import ./records
import ./refusal { Refusal }
import ./schema
import ./shop { from_model, put_values, record }
import ./state { State }
import ./syntax { Source }
import ./value { Kind, Value }

pub data Pair { state: State, model: Model, saves: Int = 0 }

fn kind_of(sort: Sort) -> Kind {
  match sort {
    :number => :number
    :text => :text
    :date => :date
    :boolean => :boolean
    :link(target) => :link(target)
  }
}

pub fn Pair.new() -> Pair {
  var state = State {}
  for name in types { schema.add_type(edit state, name) }
  for type_name in types {
    for name, sort in plain_fields {
      schema.define_plain(edit state, FieldId { type_name, name }, kind_of(sort))
    }
  }

  Pair { state, model: Model {} }
}

// `redefined` is the field that the step gave a formula to, if any.
pub data Taken { outcome: Outcome, redefined: Text? = none }

// Returns none if the step was rightly refused. It's then thrown away, as it is by the store.
pub fn Pair.step(edit self, edit rng: Rng) -> Taken? {
  type_name = pick(edit rng, types)
  name = "{type_name} {rng.below(3)}"
  id = FieldId { type_name, name: pick(edit rng, formula_fields.keys()) }
  var next = copy self
  taken = match rng.below(10) {
    0..=3 => Taken { outcome: try next.define(edit rng, id), redefined: "{id}" }
    4 => Taken { outcome: try next.delete(edit rng, name) }
    else => Taken { outcome: try next.save(edit rng, name) }
  }

  self = next
  taken
}

// Creates or edits a record, setting one field or several at once. Each save has its own editor.
pub fn Pair.save(edit self, edit rng: Rng, name: Str) -> Outcome? {
  @saves += 1
  editor = "editor {@saves}"
  odds = if @model.entered.records.has(name) { pick(edit rng, [2, 6]) } else { 2 }
  @model.entered.records.add(name)
  var values = Map<Text, Value>(), has_targets = true
  for field, sort in plain_fields {
    if rng.below(odds) > 0 { continue }
    datum = random_datum(edit rng, sort)
    if datum is :link(target) and not @model.entered.records.has(target) {
      if rng.below(4) > 0 { continue }
      has_targets = false
    }

    if @model.entered.at(name, field) != datum { @model.editors[(name, field)] = editor }
    @model.entered.set(name, field, datum)
    values[field] = from_model(datum)
  }

  if has_targets { return put_values(edit @state, name, values, editor) }
  expect put_values(edit @state, name, values) fails Refusal { reason: :bad_value, .. }
  none
}

// Deletes a record, either alone or along with those that link to it by some of the links.
pub fn Pair.delete(edit self, edit rng: Rng, name: Str) -> Outcome? {
  if not @model.entered.records.has(name) { return none }
  chances = pick(edit rng, [0, 0, 2, 4])  // in 4, that each link is named
  var links = Set<FieldId>()
  for type_name in types {
    for field, sort in plain_fields {
      if sort == :link(type_of(name)) and rng.below(4) < chances {
        links.add(FieldId { type_name, name: field })
      }
    }
  }

  others = @model.entered.records.keys().filter(
    other => other != name and links.any(link => {
      link.type_name == type_of(other) and @model.entered.at(other, link.name) == :link(name)
    })
  )

  going: List<Text> = [name] + others.sorted()
  is_in_use = @model.entered.values.any(((other, _), datum) => {
    not going.has(other) and datum is :link(target) and going.has(target)
  })

  if is_in_use {
    expect records.delete(edit @state, record(name), links) fails Refusal { reason: :in_use, .. }
    return none
  }

  @model.entered.records.retain(other => not going.has(other))
  @model.entered.values.retain(((other, _), _) => not going.has(other))
  @model.editors.retain(((other, _), _) => not going.has(other))
  deletion = records.delete(edit @state, record(name), links)
  expect deletion.deleted == going.map(gone => record(gone))
  expect @state.records.all().keys().map(((type_name, id)) => "{type_name} {id}")
    == @model.entered.records.keys().sorted()
  deletion.outcome
}

fn Pair.define(edit self, edit rng: Rng, id: FieldId) -> Outcome? {
  sort = formula_fields[id.name]
  term = random_term(edit rng, @model, id.type_name, sort, pick(edit rng, [1, 2, 2, 3]))
  source = Source.of(term.source()) else panic("a random term is short")
  @model.formulas["{id}"] = term
  names_exist = @model.inputs("{id}").all(input => @model.has_field(input))
  outcome = schema.define_formula(edit @state, id, kind_of(sort), source) catch refusal {
    if not names_exist {
      expect refusal.reason is :bad_formula
    } else {
      fields = refusal.loop else panic("only a loop is left to be refused")
      expect fields.size >= 2 and fields.first() == "{id}" and fields.last() == "{id}"
      for i in 1..fields.size { expect @model.inputs(fields[i - 1]).has(fields[i]) }
    }

    return none
  }

  expect names_exist and not @model.depends_on_itself("{id}")
  outcome
}

// Deletes a field, unless that's rightly refused. A plain one is then defined again, and is empty.
pub fn Pair.delete_field(edit self, edit rng: Rng) {
  name = pick(edit rng, pick(edit rng, [plain_fields, formula_fields, formula_fields]).keys())
  id = FieldId { type_name: pick(edit rng, types), name }
  if not @model.has_field("{id}") { return }
  if @model.formulas.any((field, _) => @model.inputs(field).has("{id}")) {
    expect schema.delete_field(edit @state, id) fails Refusal { reason: :in_use, .. }
    return
  }

  _ = @model.formulas.swap_remove("{id}")
  for owner in @model.entered.of_type(id.type_name) { @model.entered.set(owner, name, :blank) }
  @model.editors.retain(((owner, field), _) => "{type_of(owner)}.{field}" != "{id}")
  schema.delete_field(edit @state, id)
  if plain_fields.get(name) is some(sort) { schema.define_plain(edit @state, id, kind_of(sort)) }
}
