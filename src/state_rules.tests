// These tests break each rule in `State.rules` on purpose. The routes never do, so nothing else
// would notice if a rule were weakened or removed.

const note: (Text, Text) = ("order", "note")

fn link_to(id: Str) -> Cell { Cell { value: :link(RecordId { type_name: "order", id }) } }

// Returns whether the rules let someone in this role make the edit.
fn is_allowed(role: Role, make_edit: fn(edit State)) -> Bool {
  var before = State {}
  before.types.put("order", RecordType {})
  before.fields.put(note, Field { kind: :text })
  before.fields.put(("order", "replaces"), Field { kind: :link("order") })
  formula = Formula { source: "note", inputs: [FieldId { type_name: "order", name: "note" }] }
  before.fields.put(("order", "greeting"), Field { kind: :text, formula })
  for id in ["first", "second"] { before.records.put(("order", id), Record {}) }
  before.cells.put(("order", "replaces", "second"), link_to("first"))
  for field in ["note", "greeting"] {
    before.cells.put(("order", field, "second"), Cell { value: :text("hey") })
  }

  var after = copy before, tx = saved_state.fake_tx("ann", Moment.epoch(), role: role.rank)
  make_edit(edit after)
  saved_state.run_rules(before, after, edit tx)
  tx.broken_rule is none
}

test "only administrators change types and fields" {
  expect is_allowed(:administrator, state => state.fields.remove(("order", "greeting")))
  expect not is_allowed(:editor, state => state.fields.remove(("order", "greeting")))
  expect is_allowed(:administrator, state => state.types.remove("order"))
  expect not is_allowed(:editor, state => state.types.remove("order"))
}

test "there are at most 200 types" {
  count = each(200, 201)
  expect (count == 200) == is_allowed(:administrator, state => {
    for i in 1..count { state.types.put("t{i}", RecordType {}) }
  })
}

test "a type has at most 200 fields" {
  count = each(200, 201)
  expect (count == 200) == is_allowed(:administrator, state => {
    for i in 3..count { state.fields.put(("order", "f{i}"), Field { kind: :text }) }
  })
}

test "a field keeps its kind" {
  expect not is_allowed(:administrator, state => state.fields.put(note, Field { kind: :date }))
}

test "a field stays plain or computed" {
  computed = Field { kind: :text, formula: Formula { source: "'hey'", inputs: [] } }
  greeting: (Text, Text) = ("order", "greeting")
  expect is_allowed(:administrator, state => state.fields.put(greeting, computed))
  expect not is_allowed(:administrator, state => state.fields.put(note, computed))
  expect not is_allowed(:administrator, state => state.fields.put(greeting, Field { kind: :text }))
}

test "viewers change no records" {
  role = each(Role.viewer, Role.editor)
  expect (role is :editor)
    == is_allowed(role, state => state.records.put(("order", "third"), Record {}))
  expect (role is :editor)
    == is_allowed(role, state => state.cells.remove(("order", "replaces", "second")))
}

test "a value belongs to a record, and is of its field's kind" {
  text = Cell { value: :text("hello") }
  expect is_allowed(:editor, state => state.cells.put(("order", "note", "first"), text))
  expect not is_allowed(:editor, state => state.cells.put(("order", "note", "third"), text))
  expect not is_allowed(
    :editor,
    state => state.cells.put(("order", each("replaces", "x"), "first"), text),
  )
}

test "a link leads to a record" {
  expect is_allowed(
    :editor,
    state => state.cells.put(("order", "replaces", "first"), link_to("second")),
  )
  expect not is_allowed(
    :editor,
    state => state.cells.put(("order", "replaces", "first"), link_to("third")),
  )
  expect not is_allowed(:editor, state => state.records.remove(("order", "first")))
}

test "records of several types can go together, unless a link is left to any of them" {
  is_linked = each(false, true)
  var before = State {}
  for type_name in ["line", "order"] { before.records.put((type_name, "first"), Record {}) }
  before.records.put(("note", "first"), Record {})
  before.fields.put(("note", "order"), Field { kind: :link("order") })
  if is_linked {
    before.cells.put(("note", "order", "first"), link_to("first"))
  }

  var after = copy before, tx = saved_state.fake_tx("ann", Moment.epoch(), role: Role.editor.rank)
  for type_name in ["line", "order"] { after.records.remove((type_name, "first")) }
  saved_state.run_rules(before, after, edit tx)
  expect (tx.broken_rule is not none) == is_linked
}

test "nobody types over a computed value" {
  typed = Cell { value: :text("hi"), entry: Entry { by: "ann", at: Moment.epoch() } }
  expect is_allowed(:owner, state => state.cells.put(("order", "note", "first"), typed))
  expect not is_allowed(:owner, state => state.cells.put(("order", "greeting", "first"), typed))
}

test "nobody clears a computed value, but it goes with its input, its record or its field" {
  expect not is_allowed(:owner, state => state.cells.remove(("order", "greeting", "second")))
  expect is_allowed(:owner, state => {
    state.cells.remove(("order", "greeting", "second"))
    match each(0..3) {
      0 => state.cells.remove(("order", "note", "second"))
      1 => state.records.remove(("order", "second"))
      else => state.fields.remove(("order", "greeting"))
    }
  })
}

test "a formula reads only fields that exist" {
  expect not is_allowed(:owner, state => state.fields.remove(note))
  formula = Formula { source: "size", inputs: [FieldId { type_name: "order", name: "size" }] }
  expect not is_allowed(:owner, state => state.fields.put(("order", "x"), Field {
    kind: :text,
    formula,
  }))
}
