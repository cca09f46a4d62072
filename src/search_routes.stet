// The route by which viewers find, sort and total records.
import bytes
import format
import json { Json }
import url
import server/http { Request, Response, SignedIn }
import server/verbs { Verbs }
import ./bookmark { Scope }
import ./paging { Page, PageSize, max_page_bytes }
import ./ranking { Position }
import ./record_routes { RecordView }
import ./refusal { Refusal, answer }
import ./schema
import ./search { Search }
import ./names { RecordId }
import ./state { database, State }
import ./syntax { Expr, Source }
import ./typing { Mismatch }

pub fn add_routes(edit router: http.Router<Text>) {
  router.read("GET /types/:type_name/search", find)
}

data Asked { filter: Text? = none, limit: PageSize = paging.usual_size, from: Text = "" }

Asked is http.Query {
  filter as "where"
  null_is_none = false
}

fn bad_parameter(name: Str, problem: Str) -> Refusal {
  Refusal { reason: :bad_request, message: "{name}: {problem}", field: name }
}

// The library ignores a parameter that Asked lacks, so a misspelled `where` would match everything.
fn check_names(request: Request) {
  for sent in url.parse_query(request.target().cut('?').1 else "") {
    if sent.name[..] is not "where" | "limit" | "from" {
      fail bad_parameter(sent.name, "a search has no such parameter")
    }
  }
}

fn Asked.read_search(self, state: State, type_name: Str) -> Search {
  Search {
    type_name,
    filter: read_formula("where", @filter, expr => typing.check(state, type_name, expr, :boolean)),
  }
}

fn read_formula(name: Str, sent: Text?, check: fn(Expr) fails Mismatch) -> Expr? {
  source = try sent
  if Source.of(source) is none {
    fail bad_formula(name, source, 0, "this formula is too long")
  }

  expr = syntax.parse(source) catch e { fail bad_formula(name, source, e.offset, e.message) }
  check(expr) catch e { fail bad_formula(name, source, e.offset, e.message) }
  expr
}

fn bad_formula(name: Str, source: Str, offset: Size, message: Str) -> Refusal {
  Refusal { ..schema.bad_formula(source, offset, message), field: name }
}

fn Asked.read_from(self, scope: Scope) -> Position? {
  if @from.is_empty() { return none }
  bookmark.read(scope, @from)
    else fail bad_parameter("from", "it isn't the `next` of a search of this type")
}

// There's another page if any of `positions` is left over.
fn page_of(state: State, scope: Scope, positions: [Position], limit: PageSize) -> Page<RecordView> {
  var items = List<RecordView>(), size = 0
  for at, position in positions {
    if at == limit or size >= max_page_bytes {
      return Page { items, next: bookmark.write(scope, positions[at - 1]) }
    }

    item = RecordView.of(state, RecordId { type_name: scope.type_name, id: position.id })
    size += bytes.memory_size(item) else panic("an item is only texts, which can be measured")
    items.push(item)
  }

  Page { items, next: none }
}

data FoundView is Json { page: format.Flat<Page<RecordView>>, count: Int, undecided: Int }

fn find(_: SignedIn<Text>, request: Request, type_name: Str, asked: Asked) -> Response {
  database.read(request, state => answer(() => {
    check_names(request)
    schema.check_type_exists(state, type_name)
    (wanted, scope) = (asked.read_search(state, type_name), Scope { type_name })
    found = wanted.run(state, asked.read_from(scope), asked.limit + 1)
    http.json_of(200, FoundView {
      page: format.Flat(page_of(state, scope, found.first, asked.limit)),
      count: found.count,
      undecided: found.undecided,
    })
  }))
}
