// Who may do what. Everyone who's signed in shares all the records, so a role is all that matters.
import server/http
import server/verbs

// Each role may do all that the lower ones may. The owner is the account that's named at startup,
// and is the only one who can remove an administrator.
pub table Role  | rank: Int {
  viewer        | 0
  editor        | 1
  administrator | 2
  owner         | 3
}

pub type Editor = verbs.HasRole<Text, 1>
pub type Administrator = http.Staff<Text>
