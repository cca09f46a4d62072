// A small schema that the tests of formulas share.
import json
import ./model_functions { Datum }
import ./names { FieldId, RecordId }
import ./number { Number }
import ./problem { Problem }
import ./recalculation { Outcome }
import ./records
import ./value_json
import ./schema
import ./state { Entry, State }
import ./syntax { Source }
import ./value { Kind, Value }

// Customers have orders, which have lines, which are for products. Only plain fields are defined.
pub fn empty_shop() -> State {
  var state = State {}
  for name in ["customer", "order", "line", "product"] { schema.add_type(edit state, name) }
  fields: List<(Text, Text, Kind)> = [
    ("customer", "name", :text),
    ("customer", "referrer", :link("customer")),
    ("order", "customer", :link("customer")),
    ("order", "placed", :date),
    ("order", "paid", :boolean),
    ("order", "discount", :number),
    ("line", "order", :link("order")),
    ("line", "product", :link("product")),
    ("line", "quantity", :number),
    ("product", "price", :number),
  ]

  for (type_name, name, kind) in fields {
    schema.define_plain(edit state, FieldId { type_name, name }, kind)
  }

  state
}

// `name` is a type and an id, as in "order 1".
pub fn record(name: Str) -> RecordId {
  (type_name, id) = name.cut(' ')
  RecordId { type_name, id: id else panic("a record's name has a space") }
}

// Creates or edits a record. `members` is JSON without its braces, and with ' for each ".
pub fn save(edit state: State, name: Str, members: Str) -> Outcome {
  target = record(name)
  var values = Map<Text, Value>()
  for field, sent in json.decode<Map<Text, json.Tree>>("\{{members.replace("'", "\"")}}") {
    kind = state.fields.get((target.type_name, field))?.kind else panic("no such field")
    values[field] = value_json.read(sent, kind) else panic("that's of the wrong kind")
  }

  put_values(edit state, name, values)
}

pub fn put_values(
  edit state: State,
  name: Str,
  values: Map<Text, Value>,
  by: Str = "ed",
) -> Outcome {
  target = record(name)
  entry = Entry { by, at: Moment.epoch() }
  if state.records.has(target.key()) {
    records.update(edit state, target, values, entry)
  } else {
    records.create(edit state, target, values, entry)
  }
}

pub fn shown(value: Value) -> Text {
  match value {
    :blank => "blank"
    :error(problem) => problem.name
    else => value_json.write(value).text().replace("\"", "")
  }
}

pub fn in_model(value: Value) -> Datum {
  match value {
    :blank => :blank
    :number(number) => :number(number.units)
    :text(text) => :text(text)
    :date(date) => :date(date)
    :boolean(is_true) => :boolean(is_true)
    :link(target) => :link("{target.type_name} {target.id}")
    :error(problem) => :error(problem.name)
  }
}

pub fn from_model(datum: Datum) -> Value {
  match datum {
    :blank => :blank
    :number(units) => :number(Number { units })
    :text(text) => Value.of_text(text)
    :date(date) => :date(date)
    :boolean(is_true) => :boolean(is_true)
    :link(name) => :link(record(name))
    :error(name) => :error(Problem.from_name(name) else panic("that's an error's name"))
  }
}

// Defines a formula that gives a number. `field` is as in "order.total".
pub fn define(edit state: State, field: Str, source: Source) -> Outcome {
  (type_name, name) = field.cut('.')
  id = FieldId { type_name, name: name else panic("a field's name has a dot") }
  schema.define_formula(edit state, id, :number, source)
}
