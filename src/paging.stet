// How every list is asked for and sent.
import json { Json }
import server/http

pub type PageSize = Int where 1 <= it <= 200

pub const usual_size = 50

// A page ends early once its items take this much memory. The store's own pages do that by default.
pub const max_page_bytes = 1 << 20

pub data Wanted { from: Text = "", limit: PageSize = usual_size }
pub Wanted is http.Query

// `next` is the `from` of the following page, and is null on the last.
pub data Page<T> { items: List<T>, next: Text? }
pub Page<T: Json> is Json { writes_null = true }
