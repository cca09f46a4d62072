// The routes that show and define record types and their fields.
import json { Json }
import server/http { Created, Reply, Request, Response, SignedIn }
import server/verbs { Verbs }
import ./access { Administrator }
import ./names { FieldId, Name }
import ./paging { PageQuery }
import ./refusal { Refusal, answer }
import ./saving
import ./schema
import ./state { database, Field, State }
import ./syntax { Source }
import ./value { Kind }

pub fn add_routes(edit router: http.Router<Text>) {
  router.read("GET /types", list_types)
  router.read("GET /types/:type_name", show_type)
  router.write("POST /types", add_type)
  router.write("PUT /types/:type_name/fields/:field", define_field)
  router.write("DELETE /types/:type_name/fields/:field", delete_field)
  router.write("DELETE /types/:type_name", delete_type)
}

type KindName = number | text | date | boolean | link

// A field, as it's sent in either direction. `to` is the type that a link leads to.
data Definition is Json { kind: KindName, to: Text? = none, formula: Source? = none }

fn Definition.of(field: Field) -> Definition {
  formula = field.formula?.source
  match field.kind {
    :number => Definition { kind: :number, formula }
    :text => Definition { kind: :text, formula }
    :date => Definition { kind: :date, formula }
    :boolean => Definition { kind: :boolean, formula }
    :link(target) => Definition { kind: :link, to: target }
  }
}

fn Definition.field_kind(self) -> Kind {
  match (@kind, @to) {
    (:number, none) => :number
    (:text, none) => :text
    (:date, none) => :date
    (:boolean, none) => :boolean
    (:link, some(target)) => :link(target)
    else => fail Refusal(:bad_definition, `a link needs "to", and no other kind has it`)
  }
}

data TypeView is Json { name: Text, fields: Map<Text, Definition> }

fn TypeView.of(state: State, name: Str) -> TypeView {
  fields = Map.of(state.fields_of(name), ((id, field)) => (id.name, Definition.of(field)))
  TypeView { name, fields }
}

fn list_types(_: SignedIn<Text>, request: Request, query: PageQuery) -> Response {
  database.read(request, state => answer(() => {
    page = query.page(request, (cursor, limit) => {
      state.types.all().page<TypeView>(cursor, limit, (name, _) => TypeView.of(state, name))
    })

    http.json_of(200, page)
  }))
}

fn show_type(_: SignedIn<Text>, request: Request, type_name: Str) -> Response {
  database.read(request, state => answer(() => {
    schema.check_type_exists(state, type_name)
    http.json_of(200, TypeView.of(state, type_name))
  }))
}

data NewType is Json { name: Name }

fn add_type(caller: Administrator, request: Request, new: NewType) -> Response {
  saving.as_administrator(request, caller, (state, _) => {
    schema.add_type(edit state, new.name)
    Created(TypeView.of(state, new.name)).respond()
  })
}

// How many values a definition changed and worked out, in its own field and in those that read it.
data Defined is Json { changed: Int = 0, recomputed: Int = 0 }

fn define_field(
  caller: Administrator,
  request: Request,
  type_name: Str,
  field: Str,
  definition: Definition,
) -> Response {
  saving.as_administrator(request, caller, (state, _) => {
    name = Name.of(field) else fail Refusal(:bad_definition, "a formula couldn't spell that name")
    (id, kind) = (FieldId { type_name, name }, definition.field_kind())
    if definition.formula is some(source) {
      outcome = schema.define_formula(edit state, id, kind, source)
      http.json_of(200, Defined { changed: outcome.changes.size, recomputed: outcome.recomputed })
    } else {
      schema.define_plain(edit state, id, kind)
      http.json_of(200, Defined {})
    }
  })
}

fn delete_field(caller: Administrator, request: Request, type_name: Str, field: Str) -> Response {
  saving.as_administrator(request, caller, (state, _) => {
    schema.delete_field(edit state, FieldId { type_name, name: field })
    http.empty(204)
  })
}

fn delete_type(caller: Administrator, request: Request, type_name: Str) -> Response {
  saving.as_administrator(request, caller, (state, _) => {
    schema.delete_type(edit state, type_name)
    http.empty(204)
  })
}
