// Saves a route's change, and puts the store's refusals into words that a member can act on.
import error { Error }
import server/http { Request, Response }
import server/saved_state { Author, Edit }
import ./state { database, State }

// How many idempotency keys a member may use in a day, which is how long the store keeps one.
pub const max_keys = 100_000

pub inline fn write(request: Request, by: any Author, change: Edit<State, Response>) -> Response {
  database.write(request, by, change) catch failure { fail explain(failure) }
}

fn explain(take failure: Error) -> Error {
  if failure.status == 429 and failure.server_kind() is :too_many_keys {
    out_of_keys = error.new(
      429,
      "a member may use 100,000 idempotency keys in a day, and you have used them all. Nothing was saved",
      code: "too_many",
    )

    return error.with_retry_after(out_of_keys, failure.wait())
  }

  // Only its reason tells a cancelled edit from one that ran out of time, and the server drops that
  // before `errors` sees it. test/cancelled.stet fails if the library rewords it.
  if failure.reason != "it took too long, so it wasn't saved" { return failure }
  error.with_client_message(
    failure,
    "this edit kept another write or a login waiting for 10 s, so it was cancelled. Nothing was saved, and it may be tried again when things are quiet",
  )
}
