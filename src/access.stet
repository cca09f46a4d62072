// Who may do what. Everyone who's signed in shares all the records, so a role is all that matters.
import server/http
import server/saved_state { Tx }
import server/verbs
import ./refusal { Refusal }

// Each role may do all that the lower ones may. The owner is the account that's named at startup,
// and is the only one who can remove an administrator.
pub table Role  | rank: Int {
  viewer        | 0
  editor        | 1
  administrator | 2
  owner         | 3
}

pub type Editor = verbs.HasRole<Text, 1>
pub type Administrator = http.Staff<Text>

// A handler's caller type turns others away before its inputs are read. This tests the role again
// inside the change, which is where the proof of `State.rules` can see it.
pub fn permit(tx: Tx, least: Role) {
  if tx.role < least.rank { fail Refusal(:forbidden, "this needs the role {least.name}") }
}
