// Takes the same random steps in the real State and in the model, and compares them after each.
import random { Rng }
import ./model { Model, formula_names, pick, random_term, type_of, types }
import ./records
import ./refusal { Refusal }
import ./schema
import ./shop { record, save, shown }
import ./syntax { Source }

type Pair { state: State, model: Model }

fn Pair.new() -> Pair {
  var state = State {}
  for name in types { schema.add_type(edit state, name) }
  for type_name in types {
    for name in ["p", "q"] {
      schema.define_plain(edit state, FieldId { type_name, name }, :number)
    }

    for target in types {
      schema.define_plain(edit state, FieldId { type_name, name: "to_{target}" }, :link(target))
    }
  }

  Pair { state, model: Model {} }
}

// Creates or edits a record, setting several fields at once. Returns none if it was rightly
// refused.
fn Pair.save(edit self, edit rng: Rng, name: Str) -> Outcome? {
  var members = List<Text>(), has_targets = true
  edit values = @model.records.get_or_insert(name, Map())
  for field in ["p", "q", "to_a", "to_b"] {
    if rng.below(2) == 0 { continue }
    n = rng.below(4) - 1
    if n == -1 and (field.starts_with("to_") or rng.below(2) == 0) {
      _ = values.swap_remove(field)
      members.push("'{field}':null")
    } else {
      values[field] = n
      members.push("'{field}':'{n}'")
    }
  }

  for target in types {
    if @model.records[name].get("to_{target}") is some(n)
        and not @model.records.has("{target} {n}") {
      has_targets = false
    }
  }

  if has_targets { return save(edit @state, name, members.join(",")) }
  expect save(edit @state, name, members.join(",")) fails Refusal { reason: :bad_value, .. }
  none
}

fn Pair.delete(edit self, name: Str) -> Outcome? {
  if not @model.records.has(name) { return none }
  if types.any(child_type => @model.children(name, child_type).any(child => child != name)) {
    expect records.delete(edit @state, record(name)) fails Refusal { reason: :in_use, .. }
    return none
  }

  _ = @model.records.swap_remove(name)
  records.delete(edit @state, record(name))
}

fn Pair.define(edit self, edit rng: Rng, id: FieldId) -> Outcome? {
  term = random_term(edit rng, 2)
  source = Source.of(term.source(id.type_name)) else panic("a random term is short")
  @model.formulas["{id}"] = term
  names_exist = @model.inputs("{id}").all(input => {
    input.ends_with("p") or input.ends_with("q") or @model.formulas.has(input)
  })

  has_loop = @model.reaches("{id}", "{id}", 6)
  outcome = schema.define_formula(edit @state, id, :number, source) catch refusal {
    if not names_exist {
      expect refusal.reason is :bad_formula
    } else {
      fields = refusal.loop else panic("only a loop is left to be refused")
      expect fields.size >= 2 and fields.first() == "{id}" and fields.last() == "{id}"
      for i in 1..fields.size { expect @model.inputs(fields[i - 1]).has(fields[i]) }
    }

    return none
  }

  expect names_exist and not has_loop
  outcome
}

// Deletes a formula field, unless that's rightly refused.
fn Pair.undefine(edit self, id: FieldId) {
  if not @model.formulas.has("{id}") { return }
  if @model.formulas.any((field, _) => @model.inputs(field).has("{id}")) {
    expect schema.delete_field(edit @state, id) fails Refusal { reason: :in_use, .. }
    return
  }

  _ = @model.formulas.swap_remove("{id}")
  schema.delete_field(edit @state, id)
}

// `redefined` is the field that the step gave a formula to, if any.
fn Pair.compare(self, before: Model, outcome: Outcome, redefined: Text?) {
  (was, now) = (before.values(), @model.values())
  stored = Map.of(@state.cells.all().to_list(), (((type_name, field, id), cell)) => {
    (("{type_name} {id}", field), shown(cell.value))
  })

  expect stored == now

  changed = Set.of((was.keys() + now.keys()).filter(key => was.get(key) != now.get(key)))
  expected = changed.map(key => "{key}: {was.get(key) else "blank"} to {now.get(key) else "blank"}")
  reported = outcome.changes.map(change => {
    key: (Text, Text) = ("{change.record.type_name} {change.record.id}", change.field)
    "{key}: {shown(change.was)} to {shown(change.now)}"
  })

  expect reported.sorted() == expected.sorted()

  var needed = 0
  for name, _ in @model.records {
    for formula in formula_names {
      field = "{type_of(name)}.{formula}"
      term = @model.formulas.get(field) else continue
      is_new = not before.records.has(name) or redefined == field
      if is_new or @model.is_touched(before, changed, name, term) { needed += 1 }
    }
  }

  expect outcome.recomputed == needed
}

test "values, changes, work and refusals all match a full recalculation" (seed: u64) {
  set_time_limit(120s)
  var rng = random.new(seed), pair = Pair()
  for _ in 0..100 {
    type_name = pick(edit rng, types)
    name = "{type_name} {rng.below(3)}"
    id = FieldId { type_name, name: pick(edit rng, formula_names) }

    if rng.below(20) == 0 { pair.undefine(id) }

    // A refused step is thrown away, as it is by the store.
    var next = copy pair, redefined: Text? = none
    outcome = match rng.below(10) {
      0..=3 => {
        redefined = "{id}"
        next.define(edit rng, id)
      }
      4 => next.delete(name)
      else => next.save(edit rng, name)
    }

    next.compare(pair.model, outcome else continue, redefined)
    pair = next
  }
}
