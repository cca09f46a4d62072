// Saves a route's change, and puts the store's refusals into words that a member can act on.
import server/http { Request, Response }
import server/saved_state { Author, Edit }
import ./state { database, State }

pub inline fn write(request: Request, by: any Author, change: Edit<State, Response>) -> Response {
  database.write(request, by, change)
}
