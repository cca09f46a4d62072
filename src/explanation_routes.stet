// The route by which viewers ask how a value was reached.
import format
import json { Json, RawJson }
import server/http { Request, Response, SignedIn }
import server/members { Members }
import server/verbs { Verbs }
import ./explanation { Explained, Step }
import ./names { FieldId, Place, RecordId }
import ./records
import ./refusal { answer }
import ./schema
import ./state { database }
import ./value_json

pub fn add_routes(edit router: http.Router<Text>) {
  router.read("GET /types/:type_name/records/:id/explain/:field", explain)
}

const max_items = 2_000

data PlaceView { type_name: Text, id: Text, field: Text }
PlaceView is Json { type_name as "type" }

fn PlaceView.of(place: Place) -> PlaceView {
  PlaceView { type_name: place.record.type_name, id: place.record.id, field: place.field }
}

data StepView is Json { id: Text, part: Text, value: RawJson, reads: List<PlaceView> }

fn StepView.of(step: Step) -> StepView {
  StepView {
    id: step.record.id,
    part: step.text,
    value: value_json.write(step.value),
    reads: step.reads.map(PlaceView.of),
  }
}

// `name` is left out once the member has been removed.
data EntryView is Json { member: Text, name: Text?, at: Moment }

data ValueView is Json {
  place: format.Flat<PlaceView>,
  value: RawJson,
  entered: EntryView? = none,
  formula: Text? = none,
  steps: List<StepView>? = none,
  next_step: Size? = none,
}

fn ValueView.of(explained: Explained, people: Members) -> ValueView {
  view = ValueView {
    place: format.Flat { value: PlaceView.of(explained.place) },
    value: value_json.write(explained.value),
  }

  match explained.origin {
    :left_blank => view
    :entered(entry) => ValueView {
      ..view,
      entered: EntryView { member: entry.by, name: people.get(entry.by)?.name, at: entry.at },
    }
    :computed(working) => ValueView {
      ..view,
      formula: working.formula,
      steps: working.steps.map(StepView.of),
      next_step: working.next_step,
    }
  }
}

data ExplanationView is Json { values: List<ValueView>, is_complete: Bool }

data StepQuery is http.Query { from_step: Size = 0 }

fn explain(
  _: SignedIn<Text>,
  request: Request,
  type_name: Str,
  id: Str,
  field: Str,
  query: StepQuery,
) -> Response {
  place = Place { record: RecordId { type_name, id }, field }
  people = database.members()
  database.read(request, state => answer(() => {
    records.check_exists(state, place.record)
    schema.check_field_exists(state, FieldId { type_name, name: field })
    found = explanation.explain(state, place, query.from_step, max_items)
    values = found.values.map(explained => ValueView.of(explained, people))
    http.json_of(200, ExplanationView { values, is_complete: found.is_complete })
  }))
}
