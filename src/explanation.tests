import random
import ./model { Line, Sheet, Spot, type_of }
import ./model_pair { Pair }
import ./shop { define, empty_shop, in_model, record, save, shown }
import ./state { Cell }
import ./syntax { Source }

// Order 1 has that many lines, each for two of product 1.
fn order_with_lines(count: Int) -> State {
  var state = empty_shop()
  _ = save(edit state, "order 1", "")
  _ = save(edit state, "product 1", "'price':1.5")
  for id in 1..=count {
    _ = save(edit state, "line {id}", "'order':'1','product':'1','quantity':2")
  }

  _ = define(edit state, "line.amount", "quantity * product.price")
  _ = define(edit state, "order.total", "sum(line.order, amount) - coalesce(discount, 0)")
  state
}

fn of_order(field: Str) -> Place { Place { record: record("order 1"), field } }

fn working_of(explanation: Explanation) -> Working {
  :computed(working) = explanation.values[0].origin else panic("it's a formula")
  working
}

fn Step.line(self) -> Text {
  "{@record.type_name} {@record.id}: {@text} = {shown(@value)}"
}

test "an explanation has each step, and each value behind it once, down to what was entered" {
  explanation = explain(order_with_lines(2), of_order("total"), 0, 1_000)
  expect explanation.is_complete
  expect working_of(explanation).steps.map(step => step.line()) == [
    "line 1: line.order = 1",
    "line 1: amount = 3",
    "line 2: line.order = 1",
    "line 2: amount = 3",
    "order 1: sum(line.order, amount) = 6",
    "order 1: discount = blank",
    "order 1: coalesce(discount, 0) = 0",
    "order 1: sum(line.order, amount) - coalesce(discount, 0) = 6",
  ]

  expect explanation.values.map(each_value => each_value.place.field).join(" ")
    == "total order amount order amount discount quantity product price quantity product"
  expect explanation.values[5].origin is :left_blank
  expect explanation.values[8].origin is :entered(Entry { by: "ed", .. })
}

test "it shows where an error began, and leaves out the branch that wasn't taken" {
  var state = order_with_lines(0)
  _ = define(edit state, "order.share", "if(total > 0, discount, 1 + 1 / total)")
  expect working_of(explain(state, of_order("share"), 0, 1_000)).steps.map(step => step.line()) == [
    "order 1: total = 0",
    "order 1: total > 0 = false",
    "order 1: total = 0",
    "order 1: 1 / total = division_by_zero",
    "order 1: 1 + 1 / total = division_by_zero",
    "order 1: if(total > 0, discount, 1 + 1 / total) = division_by_zero",
  ]
}

test "an explanation that doesn't fit says so, and its steps can be fetched in parts" {
  (state, max_items) = (order_with_lines(5), Size(each(1..40)))
  var steps = List<Step>()
  loop {
    explanation = explain(state, of_order("total"), steps.size, max_items)
    expect not explanation.is_complete
    steps += working_of(explanation).steps
    expect steps.size == (working_of(explanation).next_step else break)
  }

  expect steps == working_of(explain(state, of_order("total"), 0, 1_000)).steps
}

// No formula can do sums or text with this, so one that tries will panic.
fn trap() -> Cell { Cell { value: :link(record("trap 1")) } }

test "an explanation that's full doesn't work out the rest of a rollup" {
  var state = order_with_lines(5)
  state.cells.put(("line", "amount", "5"), trap())
  expect working_of(explain(state, of_order("total"), 0, 4)).next_step == 2
}

fn Place.in_model(self) -> Spot { ("{@record.type_name} {@record.id}", @field) }

fn Step.in_model(self) -> Line {
  Line {
    record: "{@record.type_name} {@record.id}",
    text: @text,
    value: in_model(@value),
    reads: @reads.map(place => place.in_model()),
  }
}

// Compares one value of an explanation with the model's `sheet`, and returns what it reads.
fn check_explained(pair: Pair, sheet: Sheet, explained: Explained) -> List<Spot> {
  (name, field) = explained.place.in_model()
  expect in_model(explained.value) == sheet.at(name, field)
  term = pair.model.formulas.get("{type_of(name)}.{field}") else {
    expect match pair.model.editors.get((name, field)) {
      some(editor) => explained.origin is :entered(entry) and entry.by == editor
      none => explained.origin is :left_blank
    }

    return []
  }

  :computed(working) = explained.origin else panic("it has a formula")
  lines = sheet.working(name, term)
  expect working.formula == term.source() and working.next_step is none
  expect working.steps.map(step => step.in_model()) == lines

  // A formula that's just a constant has no steps.
  expect term is :constant(_) or working.steps.last()?.value == explained.value
  lines.flat_map(line => line.reads)
}

fn check_explanation(pair: Pair, sheet: Sheet, asked: Place) {
  explanation = explain(pair.state, asked, 0, 1_000_000)
  expect explanation.is_complete and explanation.values[0].place == asked

  // It lists each value that was read once, and no others.
  var wanted = Set.of([asked.in_model()])
  for explained in explanation.values {
    expect wanted.has(explained.place.in_model())
    wanted.extend(check_explained(pair, sheet, explained))
  }

  listed = explanation.values.map(explained => explained.place.in_model())
  expect Set.of(listed) == wanted and listed.size == wanted.size

  // What it lists is enough: with all else that was entered rubbed out, the value is the same.
  var bare = copy pair.model
  bare.entered.values.retain((spot, _) => wanted.has(spot))
  expect bare.recalculated().at(listed[0].0, listed[0].1) == in_model(explanation.values[0].value)
}

test "a drawn formula's steps end in its stored value, and list all that it read" (seed: u64) {
  set_time_limit(120s)
  var rng = random.new(seed), pair = Pair()
  for _ in 0..100 {
    taken = pair.step(edit rng) else continue
    change = rng.choice(taken.outcome.changes) else continue
    if not pair.state.records.has(change.record.key()) { continue }
    asked = Place { record: change.record, field: change.field }
    check_explanation(pair, pair.model.recalculated(), asked)
  }
}

// So its cost is that of what it shows, however much lies behind the value.
test "an explanation only works with the values that it shows" (seed: u64) {
  set_time_limit(120s)
  var rng = random.new(seed), pair = Pair()
  for _ in 0..100 {
    taken = pair.step(edit rng) else continue
    change = rng.choice(taken.outcome.changes) else continue
    if not pair.state.records.has(change.record.key()) { continue }
    asked = Place { record: change.record, field: change.field }
    max_items = Size(1 + rng.below(12))
    explanation = explain(pair.state, asked, 0, max_items)
    expect explain(with_traps(pair.state, places_in(explanation)), asked, 0, max_items)
      == explanation
  }
}

fn places_in(explanation: Explanation) -> Set<Place> {
  var places = Set<Place>()
  for explained in explanation.values {
    places.add(explained.place)
    :computed(working) = explained.origin else continue
    places.extend(working.steps.flat_map(step => step.reads))
  }

  places
}

// Puts a trap in every field of every record, apart from the links and what's `spared`.
fn with_traps(state: State, spared: Set<Place>) -> State {
  var trapped = copy state
  for (type_name, id) in state.records.all().keys() {
    for (field_id, field) in state.fields_of(type_name) {
      place = Place { record: RecordId { type_name, id }, field: field_id.name }
      if field.kind is :link(_) or spared.has(place) { continue }
      trapped.cells.put((type_name, place.field, id), trap())
    }
  }

  trapped
}

type NoteSize = Int where 0 <= it <= 10_000
type QuoteSize = Int where 0 <= it <= 1_900
type Items = Int where 1 <= it <= 400

// It's measured as it prints, so whatever is added to an Explanation later is counted too.
test "long values and formulas don't make an explanation larger than its limit allows" (
  note_size: NoteSize,
  quote_size: QuoteSize,
  max_items: Items,
) {
  set_time_limit(120s)
  var state = empty_shop()
  _ = save(edit state, "customer 1", "'name':'{"x".repeat(note_size)}'")
  _ = save(edit state, "order 1", "'customer':'1'")
  for id in 1..=40 { _ = save(edit state, "line {id}", "'order':'1'") }
  (name, quote) = ("length(order.customer.name)", "length('{"x".repeat(quote_size)}')")
  _ = define(edit state, "line.size", Source("{name} + {quote}"))
  _ = define(edit state, "order.total", Source("sum(line.order, {each(name, quote, "size")})"))

  // The last step and the last value may each go over the limit.
  size = "{explain(state, of_order("total"), 0, max_items)}".size
  expect size <= 800 * max_items + 25_000
}
