// Says how a value was reached, by watching the evaluator work it out again.
import ./evaluation
import ./names { Place, RecordId }
import ./state { Entry, Formula, State }
import ./syntax { Expr }
import ./value { Value }

// One part of a formula, and what it came to in `record`. If the part names a field, `reads` has
// the links that it followed and then that field.
pub data Step { record: RecordId, text: Text, value: Value, reads: List<Place> }

// The steps are in the order they were taken. If they didn't all fit, `next_step` is the number of
// the first that was left out, counting from 0.
pub data Working { formula: Text, steps: List<Step>, next_step: Size? }

// A plain value that was cleared is `entered`. It's `left_blank` if nobody has filled it in.
pub type Origin = entered(Entry) | left_blank | computed(Working)

pub data Explained { place: Place, value: Value, origin: Origin }

// `values` begins with the one that was asked about. Then come those that it read, and those that
// they read, each of them once.
pub data Explanation { values: List<Explained>, is_complete: Bool }

// Leaves out the value's steps before `first_step`, and stops once it has about `max_items` values,
// steps and reads. One with long text counts as several.
pub fn explain(state: State, asked: Place, first_step: Size, max_items: Size) -> Explanation {
  var values = List<Explained>(), room: Int = max_items, has_all_steps = first_step == 0
  var places: List<Place> = [asked], seen = Set.of([asked])
  while values.size < places.size and room > 0 {
    place = copy places[values.size]
    origin = origin_of(state, place, if values.is_empty() { first_step } else { 0 }, edit room)
    value = state.value(place.record, place.field)
    room -= items_for(if origin is :computed(working) { working.formula } else { "" }, value)
    if origin is :computed(working) {
      if working.next_step is not none { has_all_steps = false }
      for input in working.steps.flat_map(step => step.reads) {
        if not seen.has(input) { places.push(input) }
        seen.add(input)
      }
    }

    values.push(Explained { place, value, origin })
  }

  is_complete = has_all_steps and values.size == places.size
  Explanation { values, is_complete }
}

const bytes_per_item = 500

// How many items it counts as to show a formula, or a part of one, with what it came to.
fn items_for(source: Str, value: Value) -> Int {
  1 + (source.size + if value is :text(text) { text.size } else { 0 }) / bytes_per_item
}

fn origin_of(state: State, place: Place, first_step: Size, edit room: Int) -> Origin {
  if state.fields.get((place.record.type_name, place.field))?.formula is some(formula) {
    return :computed(work_out(state, place.record, formula, first_step, edit room))
  }

  :entered(state.entry(place.record, place.field) else return :left_blank)
}

// Stops the evaluator, which might otherwise have most of a large rollup still to do.
data Full {}

fn work_out(
  state: State,
  record: RecordId,
  formula: Formula,
  first_step: Size,
  edit room: Int,
) -> Working {
  var working = Working { formula: formula.source, steps: [], next_step: none }, taken: Size = 0
  _ = evaluation.evaluate_observed(state, record, formula.expr(), (at, part, value) => {
    if part.form is :literal(_) { return }
    if room <= 0 { fail Full {} }
    if taken >= first_step {
      (text, reads) = (formula.source[part.start..part.end], places_read(state, at, part))
      room -= items_for(text, value) + reads.size
      working.steps.push(Step { record: at, text, value, reads })
    }

    taken += 1
  }) catch Full(_) {
    working.next_step = taken
  }

  working
}

fn places_read(state: State, record: RecordId, part: Expr) -> List<Place> {
  :path(path) = part.form else return []
  var places = List<Place>(), reached = record
  for field in path.links + [path.field] {
    places.push(Place { record: copy reached, field })
    :link(target) = state.value(reached, field) else break
    reached = target
  }

  places
}
