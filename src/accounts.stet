// Logging in, and the accounts that administrators hand out. Nobody joins by themselves, since any
// member may read every record.
import json { Json }
import server/account { Password }
import server/http { Anyone, Created, NoLimit, Reply, Request, Response, SignedIn }
import server/members { Member }
import server/verbs { Verbs }
import ./access { Administrator, Role }
import ./paging { Page, PageQuery }
import ./refusal { answer }
import ./saving
import ./state { database }

pub fn add_routes(edit router: http.Router<Text>) {
  router.write("POST /logout", log_out)
  router.read("GET /members", list_members)
  router.write("PUT /members/:id/role", set_role)
  router.write("DELETE /members/:id", remove_member)

  // These hash a password, so they get a longer time limit.
  router.with(members.slow, group => {
    group.write("POST /login", log_in)
    group.write("POST /password", change_password)
    group.write("POST /members", add_member)
  })
}

// server/members limits wrong guesses itself.
fn log_in(_: Anyone<NoLimit>, request: Request) -> Response {
  members.log_in(request, members.login_in(request, "name"), database, (_, member) => {
    session_reply(member)
  })
}

// A client sees one `role` for all owners, whatever their ranks.
fn session_reply(member: Member) -> Response {
  Member { ..member, role: Role.of_rank(member.role).rank }.to_response()
}

fn log_out(caller: SignedIn<Text>, request: Request) -> Response {
  members.log_out(request, caller, database)
}

data NewPassword is Json { old_password: Password, password: Password }

fn change_password(caller: SignedIn<Text>, request: Request, new: NewPassword) -> Response {
  members.new_password(request, caller, new.old_password, new.password, database, (_, member) => {
    session_reply(member)
  })
}

type GrantedRole = Role where it is not :owner, "must be viewer, editor or administrator"

data NewMember is Json { name: Text, password: Text, role: GrantedRole }
data NewRole is Json { role: GrantedRole }
data MemberView is Json { id: Text, name: Text, role: Role }

fn add_member(caller: Administrator, request: Request, new: NewMember) -> Response {
  hash = members.hash_password(new.password, database)
  saving.write(request, caller, (_, tx) => {
    member = members.add_account(edit tx, new.name, hash, database)
    members.set_role(edit tx, member.id, new.role.rank, members.as_staff(caller), database)
    Created(MemberView { id: member.id, name: member.name, role: new.role }).respond()
  })
}

fn list_members(_: Administrator, request: Request, query: PageQuery) -> Response {
  answer(() => {
    page = query.page(request, (cursor, limit) => database.members().list(cursor, limit))
    items = page.items.map(member => {
      MemberView { id: member.id, name: member.name, role: Role.of_rank(member.role) }
    })

    http.json_of(200, Page { items, next: page.next })
  })
}

fn set_role(caller: Administrator, request: Request, id: Str, new: NewRole) -> Response {
  saving.write(request, caller, (_, tx) => {
    members.set_role(edit tx, id, new.role.rank, members.as_staff(caller), database)
    http.empty(204)
  })
}

// What they entered stays, since it's the team's.
fn remove_member(caller: Administrator, request: Request, id: Str) -> Response {
  saving.write(request, caller, (_, tx) => {
    members.remove_account(edit tx, id, members.as_staff(caller), database)
    http.empty(204)
  })
}
