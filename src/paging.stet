// How every list is asked for and sent.
import json { Json }
import url
import server/http { Request }
import server/store
import ./bookmark
import ./refusal { Refusal, bad_parameter }

pub type PageSize = Int where 1 <= it <= 200

pub const usual_size = 50

// A page ends early once its items take this much memory. The store's own pages do that by default.
pub const max_page_bytes = 1 << 20

// Its fields are private, so that a route has to go through `page`.
pub type PageQuery { from: Text = "", limit: PageSize = usual_size }
pub PageQuery is http.Query

// `next` is the `from` of the following page, and is null on the last.
pub data Page<T> { items: List<T>, next: Text? }
pub Page<T: Json> is Json { writes_null = true }

// `fetch` is given the store's cursor and the limit. The store starts again at a cursor that it
// can't read, so a caller only gets one inside a bookmark, which is good for that list's path.
pub fn PageQuery.page<T: Copy + Owned>(
  self,
  request: Request,
  fetch: fn(Str, PageSize) -> store.Page<T>,
) -> Page<T> {
  check_names(request, "a list", ["limit", "from"])
  list: Text = request.path
  cursor: Text = if @from.is_empty() {
    ""
  } else {
    bookmark.read<Text>(list, @from)
      else fail bad_parameter("from", "it isn't a `next` of this list")
  }

  page = fetch(cursor, @limit)
  Page { items: page.items, next: page.next.map(next => bookmark.write(list, next)) }
}

// The library ignores a parameter that a route lacks, so a `where` that's misspelled, or is sent to
// a list, would match everything.
pub fn check_names(request: Request, route: Str, known: [Str]) {
  for sent in url.parse_query(request.target().cut('?').1 else "") {
    if not known.has(sent.name) {
      fail bad_parameter(sent.name, "{route} has no such parameter")
    }
  }
}
