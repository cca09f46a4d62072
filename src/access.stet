// Who may do what. Everyone who's signed in shares all the records, so a role is all that matters.
import server/http
import server/members { Member }
import server/verbs

// `Editor` needs this in its type, where only a plain constant can go, and not a table's column.
const editor_rank = 1

// Each role may do all that the lower ones may. An owner is an account that was named at startup.
// Staff may only change or remove a member of a lower rank than their own.
pub table Role  | rank: Int {
  viewer        | 0
  editor        | editor_rank
  administrator | 2
  owner         | 3
}

// Owners are saved with ranks from `Role.owner.rank` up.
pub fn Role.of_rank(rank: Int) -> Role {
  Role.all.last_where(role => role.rank <= rank) else panic("no rank is below a viewer's")
}

// A new owner outranks everyone, so they can shut out any earlier owner, and only a later one can
// shut them out.
pub fn rank_for_new_owner(everyone: [Member]) -> Int {
  claim result >= Role.owner.rank and every member in everyone { member.role < result }

  var rank = Role.owner.rank
  for member in everyone { rank = max(rank, member.role + 1) }

  rank
}

pub type Editor = verbs.HasRole<Text, editor_rank>
pub type Administrator = http.Staff<Text>
