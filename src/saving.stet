// Saves a route's change, and puts the store's refusals into words that a member can act on.
import error { Error }
import server/http { Request, Response }
import server/saved_state { Author, Edit }
import ./state { database, State }

pub inline fn write(request: Request, by: any Author, change: Edit<State, Response>) -> Response {
  database.write(request, by, change) catch failure { fail explain_if_cancelled(failure) }
}

// Only its reason tells a cancelled edit from one that ran out of time, and the server drops that
// before `errors` sees it. test/cancelled.stet fails if the library rewords it.
fn explain_if_cancelled(take failure: Error) -> Error {
  if failure.reason != "it took too long, so it wasn't saved" { return failure }
  error.with_client_message(
    failure,
    "this edit kept another write or a login waiting for 10 s, so it was cancelled. Nothing was saved, and it may be tried again when things are quiet",
  )
}
