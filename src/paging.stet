// How lists and searches are asked for and sent, a page at a time. Each has a scope, which is what
// its `next` is good for, and a kind of position, which says where a page ended.
import bytes { Anywhere, Bytes }
import format
import json { Json }
import url
import server/http { Request }
import server/store
import ./bookmark
import ./refusal { bad_parameter }

pub type PageSize = Int where 1 <= it <= 200

pub const usual_size = 50

// A page ends early once its items take this much memory. The store's own pages do that by default.
const max_page_bytes = 1 << 20

// `next` is the `from` of the following page, and is null on the last.
pub data Page<T> { items: List<T>, next: Text? }
pub Page<T: Json> is Json { writes_null = true }

// The names that a query's fields are sent by.
const parameters<Q: http.Query>: List<Str> = format.names_of<Q, http.InQuery>()

// Refuses a parameter that isn't a field of Q. The library would ignore it, so a `where` that's
// misspelled, or is sent to a list, would match everything.
pub fn check_names<Q: http.Query>(request: Request, route: Str) {
  for sent in url.parse_query(request.target().cut('?').1 else "") {
    if not parameters<Q>.has(sent.name) {
      fail bad_parameter(sent.name, "{route} has no such parameter")
    }
  }
}

// Returns the position that the page goes on from, or none for the first page. `scope_words` ends
// the refusal of a `from` that's damaged or has another scope.
pub fn read_from<P: Bytes<Anywhere> + Owned>(
  scope: any Bytes<Anywhere>,
  from: Str,
  scope_words: Str,
) -> P? {
  if from.is_empty() { return none }
  position =
    bookmark.read<P>(scope, from) else fail bad_parameter("from", "it isn't a `next` {scope_words}")
  position
}

// Makes a page from as many of `positions` as fit. There's another page if any is left over.
pub fn fill<P: Bytes<Anywhere>, T: Owned>(
  scope: any Bytes<Anywhere>,
  positions: [P],
  limit: PageSize,
  item_at: fn(P) -> T,
) -> Page<T> {
  var items = List<T>(), size = 0
  for at, position in positions {
    if at == limit or size >= max_page_bytes {
      return Page { items, next: bookmark.write(scope, positions[at - 1]) }
    }

    item = item_at(position)
    size += bytes.memory_size(item) else panic("an item is plain data, which can be measured")
    items.push(item)
  }

  Page { items, next: none }
}

// A list's query. Its fields are private, so that a route has to go through `page`.
pub type PageQuery { from: Text = "", limit: PageSize = usual_size }
pub PageQuery is http.Query

// A list's scope is its path, and its position is the store's cursor, which `fetch` is given along
// with the limit. The store starts again at a cursor that it can't read, so a caller only gets one
// inside a bookmark.
pub fn PageQuery.page<T: Copy + Owned>(
  self,
  request: Request,
  fetch: fn(Str, PageSize) -> store.Page<T>,
) -> Page<T> {
  check_names<PageQuery>(request, "a list")
  scope: Text = request.path
  page = fetch(read_from<Text>(scope, @from, "of this list") else "", @limit)
  Page { items: page.items, next: page.next.map(cursor => bookmark.write(scope, cursor)) }
}
