// The route by which viewers find, sort and total records.
import bytes
import format
import json { Json, RawJson }
import server/http { Request, Response, SignedIn }
import server/verbs { Verbs }
import ./bookmark { Scope }
import ./paging { Page, PageSize, max_page_bytes }
import ./ranking { Direction, Position }
import ./record_routes { RecordView }
import ./refusal { Refusal, answer, bad_parameter }
import ./schema
import ./search { Linked, Search }
import ./names { FieldId, RecordId }
import ./state { database, State }
import ./syntax { Expr, Source }
import ./typing { Mismatch }
import ./value_json

pub fn add_routes(edit router: http.Router<Text>) {
  router.read("GET /types/:type_name/search", find)
}

data SearchQuery {
  linked: Text? = none,
  filter: Text? = none,
  sort: Text? = none,
  descending: Text = "false",
  sum: Text? = none,
  limit: PageSize = paging.usual_size,
  from: Text = "",
}

SearchQuery is http.Query {
  filter as "where"
  null_is_none = false
}

const parameters: [Str] = ["linked", "where", "sort", "descending", "sum", "limit", "from"]

fn SearchQuery.read_search(self, state: State, type_name: Str) -> Search {
  Search {
    type_name,
    linked: @linked.map(sent => read_linked(state, type_name, sent)),
    filter: read_formula("where", @filter, expr => typing.check(state, type_name, expr, :boolean)),
    sort: read_formula("sort", @sort, expr => typing.check_ordered(state, type_name, expr)),
    direction: match @descending {
      "false" => :ascending
      "true" => :descending
      else => fail bad_parameter("descending", "it must be true or false")
    },
    term: read_formula("sum", @sum, expr => typing.check(state, type_name, expr, :number)),
  }
}

fn read_linked(state: State, type_name: Str, sent: Str) -> Linked {
  (path, after_colon) = sent.cut(':')
  id = after_colon else ""
  if id.is_empty() {
    fail bad_parameter("linked", "it must be a link, a colon and a record's id")
  }

  var links = List<FieldId>(), reached: Text = type_name
  for name in path.split('.') {
    link = FieldId { type_name: reached, name }
    some(:link(target)) =
      state.fields.get(link.key())?.kind else fail bad_parameter("linked", "{link} isn't a link")
    links.push(link)
    reached = target
  }

  Linked { links, id }
}

fn read_formula(name: Str, sent: Text?, check: fn(Expr) fails Mismatch) -> Expr? {
  source = try sent
  if Source.of(source) is none {
    fail bad_formula(name, source, 0, "this formula is too long")
  }

  expr = syntax.parse(source) catch e { fail bad_formula(name, source, e.offset, e.message) }
  check(expr) catch e { fail bad_formula(name, source, e.offset, e.message) }
  expr
}

fn bad_formula(name: Str, source: Str, offset: Size, message: Str) -> Refusal {
  Refusal { ..schema.bad_formula(source, offset, message), field: name }
}

fn SearchQuery.read_from(self, state: State, scope: Scope, sort: Expr?) -> Position? {
  if @from.is_empty() { return none }
  position = bookmark.read<Position>(scope, @from)
    else fail bad_parameter("from", "it isn't a `next` for this type, sort and direction")
  expr = sort else return position
  kind = typing.kind_of(state, scope.type_name, expr) catch _ { panic("the sort has been checked") }
  if not position.sort_value.fits(kind) {
    fail bad_parameter("from", "it's from before the sort was {kind}")
  }

  position
}

data Item is Json { record: format.Flat<RecordView>, sort_value: RawJson? }

fn Item.of(state: State, scope: Scope, position: Position) -> Item {
  record = RecordId { type_name: scope.type_name, id: position.id }
  Item {
    record: format.Flat(RecordView.of(state, record)),
    sort_value: scope.sort.map(_ => value_json.write(position.sort_value)),
  }
}

// There's another page if any of `positions` is left over.
fn page_of(state: State, scope: Scope, positions: [Position], limit: PageSize) -> Page<Item> {
  var items = List<Item>(), size = 0
  for at, position in positions {
    if at == limit or size >= max_page_bytes {
      return Page { items, next: bookmark.write(scope, positions[at - 1]) }
    }

    item = Item.of(state, scope, position)
    size += bytes.memory_size(item) else panic("an item is only texts, which can be measured")
    items.push(item)
  }

  Page { items, next: none }
}

data FoundView is Json { page: format.Flat<Page<Item>>, count: Int, undecided: Int, sum: RawJson? }

fn find(_: SignedIn<Text>, request: Request, type_name: Str, query: SearchQuery) -> Response {
  database.read(request, state => answer(() => {
    paging.check_names(request, "a search", parameters)
    schema.check_type_exists(state, type_name)
    search = query.read_search(state, type_name)
    scope = Scope { type_name, sort: query.sort, direction: search.direction }
    found = search.run(state, query.read_from(state, scope, search.sort), query.limit + 1)
    http.json_of(200, FoundView {
      page: format.Flat(page_of(state, scope, found.first, query.limit)),
      count: found.count,
      undecided: found.undecided,
      sum: found.sum.map(value_json.write),
    })
  }))
}
