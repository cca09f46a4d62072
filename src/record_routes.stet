// The routes by which editors change records, and viewers read them.
import format
import json { Json, RawJson }
import server/http { Request, Response, SignedIn }
import server/saved_state { Tx }
import server/verbs { Verbs }
import ./access { Editor }
import ./names { FieldId, RecordId }
import ./paging { PageQuery }
import ./recalculation { Outcome }
import ./records
import ./refusal { Refusal, answer, bad_parameter }
import ./saving
import ./schema
import ./state { database, Change, Entry, State }
import ./value { Kind, Value }
import ./value_json

pub fn add_routes(edit router: http.Router<Text>) {
  router.read("GET /types/:type_name/records", list)
  router.read("GET /types/:type_name/records/:id", show)
  router.write("POST /types/:type_name/records", create)
  router.write("PATCH /types/:type_name/records/:id", update)
  router.write("DELETE /types/:type_name/records/:id", delete)
}

pub data RecordView { id: Text, values: Map<Text, RawJson> }
pub RecordView is Json

pub fn RecordView.of(state: State, record: RecordId) -> RecordView {
  values = Map.of(state.fields_of(record.type_name), ((field, _)) => {
    (field.name, value_json.write(state.value(record, field.name)))
  })

  RecordView { id: record.id, values }
}

fn list(_: SignedIn<Text>, request: Request, type_name: Str, query: PageQuery) -> Response {
  database.read(request, state => answer(() => {
    schema.check_type_exists(state, type_name)
    page = query.page(request, (cursor, limit) => {
      state.records.all().under(type_name).page<RecordView>(cursor, limit, ((_, id), _) => {
        RecordView.of(state, RecordId { type_name, id })
      })
    })

    http.json_of(200, page)
  }))
}

fn show(_: SignedIn<Text>, request: Request, type_name: Str, id: Str) -> Response {
  record = RecordId { type_name, id }
  database.read(request, state => answer(() => {
    records.check_exists(state, record)
    http.json_of(200, RecordView.of(state, record))
  }))
}

data Sent is Json { values: Map<Text, json.Tree> }

fn Sent.read(self, state: State, type_name: Str) -> Map<Text, Value> {
  schema.check_type_exists(state, type_name)
  var values = Map<Text, Value>()
  for name, sent in @values {
    field = state.fields.get((type_name, name))
      else fail Refusal(:bad_value, "{type_name} has no field called {name}")
    values[name] = value_json.read(sent, field.kind)
      else fail Refusal(:bad_value, "{name} must be {value_json.expected(field.kind)}")
  }

  values
}

data ChangeView { type_name: Text, id: Text, field: Text, was: RawJson, now: RawJson }
ChangeView is Json { type_name as "type" }

fn ChangeView.of(change: Change) -> ChangeView {
  ChangeView {
    type_name: change.record.type_name,
    id: change.record.id,
    field: change.field,
    was: value_json.write(change.was),
    now: value_json.write(change.now),
  }
}

// The reply to an edit. `id` is the record that was edited.
data Edited is Json { id: Text, changes: List<ChangeView>, recomputed: Int }

fn Edited.of(record: RecordId, outcome: Outcome) -> Edited {
  Edited {
    id: record.id,
    changes: outcome.changes.map(ChangeView.of),
    recomputed: outcome.recomputed,
  }
}

fn entry_for(tx: Tx) -> Entry { Entry { by: tx.user_id, at: tx.now } }

fn create(editor: Editor, request: Request, type_name: Str, sent: Sent) -> Response {
  saving.as_editor(request, editor, (state, tx) => {
    record = RecordId { type_name, id: tx.new_id() }
    values = sent.read(state, type_name)
    http.json_of(201, Edited.of(record, records.create(edit state, record, values, entry_for(tx))))
  })
}

fn update(editor: Editor, request: Request, type_name: Str, id: Str, sent: Sent) -> Response {
  record = RecordId { type_name, id }
  saving.as_editor(request, editor, (state, tx) => {
    values = sent.read(state, type_name)
    http.json_of(200, Edited.of(record, records.update(edit state, record, values, entry_for(tx))))
  })
}

data Along { links: Text? = none }

Along is http.Query {
  links as "with"
  null_is_none = false
}

// Reads links to that type, as in "line.order,note.order".
fn Along.read(self, state: State, type_name: Str) -> Set<FieldId> {
  sent = @links else return Set()
  var links = Set<FieldId>()
  for written in sent.split(',') {
    (child_type, some(name)) = written.cut('.')
      else fail bad_parameter("with", "expected a type and its link, as in line.order")
    link = FieldId { type_name: child_type, name }
    if state.fields.get(link.key())?.kind != Kind.link(type_name) {
      fail bad_parameter("with", "{link} isn't a link to {type_name}")
    }

    links.add(link)
  }

  links
}

data RecordIdView { type_name: Text, id: Text }
RecordIdView is Json { type_name as "type" }

fn RecordIdView.of(record: RecordId) -> RecordIdView {
  RecordIdView { type_name: record.type_name, id: record.id }
}

// The reply to a deletion, which only has `deleted` if `with` was sent.
data Deleted is Json { edited: format.Flat<Edited>, deleted: List<RecordIdView>? }

fn delete(editor: Editor, request: Request, type_name: Str, id: Str, along: Along) -> Response {
  record = RecordId { type_name, id }
  saving.as_editor(request, editor, (state, _) => {
    records.check_exists(state, record)  // A 404 comes before any fault in `with`.
    deletion = records.delete(edit state, record, along.read(state, type_name))
    http.json_of(200, Deleted {
      edited: format.Flat(Edited.of(record, deletion.outcome)),
      deleted: along.links.map(_ => deletion.deleted.map(RecordIdView.of)),
    })
  })
}
