// The route by which viewers find, sort and total records.
import bytes { Bytes }
import format
import json { Json, RawJson }
import server/http { Request, Response, SignedIn }
import server/verbs { Verbs }
import ./formulas
import ./names { FieldId, RecordId }
import ./paging { Page, PageSize }
import ./ranking { Direction, Position }
import ./record_routes { RecordView }
import ./refusal { Refusal, answer, bad_parameter }
import ./schema
import ./search { Linked, Search }
import ./state { database, State }
import ./syntax { Expr }
import ./typing { Mismatch }
import ./value_json

pub fn add_routes(edit router: http.Router<Text>) {
  router.read("GET /types/:type_name/search", find)
}

// Of several bad parameters, the library names the first in this order. A PageQuery has `limit` and
// `from` the other way round, so it can't stand in for them.
data SearchQuery {
  linked: Text? = none,
  filter: Text? = none,
  sort: Text? = none,
  descending: Text = "false",
  sum: Text? = none,
  limit: PageSize = paging.usual_size,
  from: Text = "",
}

SearchQuery is http.Query {
  filter as "where"
  null_is_none = false
}

fn SearchQuery.read_search(self, state: State, type_name: Str) -> Search {
  Search {
    type_name,
    linked: @linked.map(sent => read_linked(state, type_name, sent)),
    filter: read_formula("where", @filter, expr => typing.check(state, type_name, expr, :boolean)),
    sort: read_formula("sort", @sort, expr => typing.check_ordered(state, type_name, expr)),
    direction: match @descending {
      "false" => :ascending
      "true" => :descending
      else => fail bad_parameter("descending", "it must be true or false")
    },
    term: read_formula("sum", @sum, expr => typing.check(state, type_name, expr, :number)),
  }
}

fn read_linked(state: State, type_name: Str, sent: Str) -> Linked {
  (path, after_colon) = sent.cut(':')
  id = after_colon else ""
  if id.is_empty() {
    fail bad_parameter("linked", "it must be a link, a colon and a record's id")
  }

  var links = List<FieldId>(), reached: Text = type_name
  for name in path.split('.') {
    link = FieldId { type_name: reached, name }
    some(:link(target)) =
      state.fields.get(link.key())?.kind else fail bad_parameter("linked", "{link} isn't a link")
    links.push(link)
    reached = target
  }

  Linked { links, id }
}

// Reads the formula in the parameter `name`, which a refusal then names.
fn read_formula(name: Str, sent: Text?, check: fn(Expr) fails Mismatch) -> Expr? {
  source = try sent
  formulas.read(source, check) catch fault { fail Refusal { ..fault, field: name } }
}

// What a search's `next` is good for. `sort` is the formula as it was written.
pub data Scope { type_name: Text, sort: Text?, direction: Direction }
pub Scope is Bytes { is_saved = false }

// The same `sort` gives another kind once its field is deleted and defined anew.
fn check_sort_kind(state: State, search: Search, from: Position) {
  sort = search.sort else return
  kind = typing.kind_of(state, search.type_name, sort) catch _ {
    panic("the sort has been checked")
  }

  if not from.sort_value.fits(kind) {
    fail bad_parameter("from", "it's from before the sort was {kind}")
  }
}

data Item is Json { record: format.Flat<RecordView>, sort_value: RawJson? }

fn Item.of(state: State, scope: Scope, position: Position) -> Item {
  record = RecordId { type_name: scope.type_name, id: position.id }
  Item {
    record: format.Flat(RecordView.of(state, record)),
    sort_value: scope.sort.map(_ => value_json.write(position.sort_value)),
  }
}

data FoundView is Json { page: format.Flat<Page<Item>>, count: Int, undecided: Int, sum: RawJson? }

fn find(_: SignedIn<Text>, request: Request, type_name: Str, query: SearchQuery) -> Response {
  database.read(request, state => answer(() => {
    paging.check_names<SearchQuery>(request, "a search")
    schema.check_type_exists(state, type_name)
    search = query.read_search(state, type_name)
    scope = Scope { type_name, sort: query.sort, direction: search.direction }
    from = paging.read_from<Position>(scope, query.from, "for this type, sort and direction")
    if from is some(position) { check_sort_kind(state, search, position) }

    // One match more than the limit shows whether there's another page.
    found = search.run(state, from, query.limit + 1)
    page = paging.fill(scope, found.first, query.limit, position => Item.of(state, scope, position))
    http.json_of(200, FoundView {
      page: format.Flat(page),
      count: found.count,
      undecided: found.undecided,
      sum: found.sum.map(value_json.write),
    })
  }))
}
