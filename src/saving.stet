// Saves a route's change, and puts the store's refusals into words that a member can act on.
import error { Error }
import server/http { Request, Response }
import server/saved_state { Author, Edit, Tx }
import ./access { Administrator, Editor, Role }
import ./quotas
import ./refusal { Refusal }
import ./state { database, State }

pub inline fn write(request: Request, by: any Author, change: Edit<State, Response>) -> Response {
  database.write(request, by, change) catch failure { fail explain(failure) }
}

// A change to the types, fields or records, which may be refused.
pub type TableEdit = Edit<State, Response, Refusal>

pub inline fn as_editor(request: Request, editor: Editor, change: TableEdit) -> Response {
  write(request, editor.caller, (state, tx) => answer_edit(edit state, edit tx, :editor, change))
}

pub inline fn as_administrator(
  request: Request,
  caller: Administrator,
  change: TableEdit,
) -> Response {
  write(request, caller, (state, tx) => answer_edit(edit state, edit tx, :administrator, change))
}

// Makes the change if the caller has at least that role, and turns a refusal into its response.
inline fn answer_edit(edit state: State, edit tx: Tx, least: Role, change: TableEdit) -> Response {
  // The caller's type has turned others away already, but the proof of `State.rules` only sees a
  // test that's inside the change.
  if tx.role < least.rank {
    return Refusal(:forbidden, "this needs the role {least.name}").response()
  }

  // The store would discard a refused change's edits too, but the proof covers them. The copy
  // shares its rows with the original.
  original = copy state
  change(edit state, edit tx) catch Refusal(refusal) {
    state = original
    refusal.response()
  }
}

fn explain(take failure: Error) -> Error {
  if failure.status == 429 and failure.server_kind() is :too_many_keys {
    out_of_keys = error.new(429, "{quotas.keys_per_member.message}", code: "too_many")
    return error.with_retry_after(out_of_keys, failure.wait())
  }

  // Only its reason tells a cancelled edit from one that ran out of time, and the server drops that
  // before `errors` sees it. test/cancelled.stet fails if the library rewords it.
  if failure.reason != "it took too long, so it wasn't saved" { return failure }
  error.with_client_message(
    failure,
    "this edit kept another write or a login waiting for 10 s, so it was cancelled. Nothing was saved, and it may be tried again when things are quiet",
  )
}
