// Logging in, roles, and which owner may shut out which.
import json
import tasks
import server/members
import server/saved_state
import server/scenarios { Reply, TestClient, anonymous, kill, start }
import ../access { Role }
import ../main
import ../state { database }
import ./client {
  add, add_member, define, log_in, member_in_role, members_seen_by, owner_settings, try_login,
  with_server,
}

with scenarios

fn give_role(admin: TestClient, id: Str, role: Role) -> Reply {
  admin.put("/members/{id}/role", json.object().put("role", role.name).finish())
}

test "administrators hand out roles, and only the owner can remove an administrator" {
  with_server(() => {
    (ada_id, ed_id) = (add_member("ada", :administrator), add_member("ed", :editor))
    (ada, ed, al) = (log_in("ada"), log_in("ed"), member_in_role("al", :administrator))
    expect ada.get("/members").int_at("items.size") == 4
    expect ada.get("/members?limit=3").int_at("items.size") == 3
    expect ed.post("/types", `{"name":"order"}`).status() == 403
    expect ed.put("/members/{ed_id}/role", `{"role":"administrator"}`).status() == 403

    expect ada.put("/members/{ed_id}/role", `{"role":"owner"}`).status() == 400
    second_owner = `{"name":"olga","password":"olga password","role":"owner"}`
    expect each(ada, log_in("owner")).post("/members", second_owner).status() == 400
    expect ada.put("/members/{ed_id}/role", `{"role":"administrator"}`).status() == 204
    expect ed.post("/types", `{"name":"order"}`).status() == 201

    expect al.delete("/members/{ada_id}").status() == 403
    expect log_in("owner").delete("/members/{ada_id}").status() == 204
    expect ada.get("/members").status() == 401
  })
}

test "a member can replace the password that they were given" {
  with_server(() => {
    vi = member_in_role("vi", :viewer)
    expect vi.post("/password", `{"old_password":"vi password","password":"my own words"}`).status()
      == 200
    expect anonymous().post("/login", `{"name":"vi","password":"vi password"}`).status() == 401
    expect anonymous().post("/login", `{"name":"vi","password":"my own words"}`).status() == 200
  })
}

test "a 429 for guessing passwords doesn't give the limit on idempotency keys" {
  set_time_limit(120s)
  with_server(() => {
    replies = tasks.map_index(60, i => {
      guesser = anonymous().with_header("idempotency-key", "guess-{i}")
      guesser.post("/login", `{"name":"owner","password":"a wrong guess"}`)
    })

    refused = replies.filter(reply => reply.end is :status(429))
    expect not refused.is_empty()
    for reply in refused {
      expect reply.text_at("error") == "too_many" and not reply.contains("keys")
    }
  })
}

fn restart_with_owner(name: Str) {
  kill()
  start(owner_settings(name))
}

// Earlier versions saved every owner with the rank 3.
fn save_old_owners() {
  with saved_state.Store = database.open() {
    members.add_admin_from_env("ANN", "ANN_PASSWORD", database, role: 3)
    members.add_admin_from_env("AL", "AL_PASSWORD", database, role: 3)
    database.close()
  }
}

fn main_on_old_data() -> u8 {
  save_old_owners() catch _ { return 1 }
  main.main()
}

test "a new owner can demote the owners that an earlier version saved" {
  saved: List<Text> = ["ANN=ann", "ANN_PASSWORD=ann password", "AL=al", "AL_PASSWORD=al password"]
  scenarios.run(main_on_old_data, settings: saved + owner_settings("bea"), () => {
    (ann, bea) = (log_in("ann"), log_in("bea"))
    expect members_seen_by(ann, "role").values() == ["owner", "owner", "owner"]
    ids = members_seen_by(ann, "id")
    for owner in [ann, bea] {
      expect owner.delete("/members/{ids["bea"]}").status() == 403
      expect give_role(owner, ids["bea"], :viewer).status() == 403
    }

    for name in ["ann", "al"] { expect give_role(bea, ids[name], :viewer).status() == 204 }
    expect ann.post("/types", `{"name":"order"}`).status() == 403
  })
}

test "the latest owner can remove the earlier ones for good, and what they entered stays" {
  scenarios.run(main.main, settings: owner_settings("ann"), () => {
    ann = log_in("ann")
    _ = ann.post("/types", `{"name":"order"}`)
    define(ann, "order", "discount", `{"kind":"number"}`)
    order = add(ann, "order", "'discount':5")
    _ = ann.post("/members", `{"name":"ada","password":"ada password","role":"administrator"}`)
    for name in ["bea", "cy"] { restart_with_owner(name) }
    (ada, bea, cy) = (log_in("ada"), log_in("bea"), log_in("cy"))
    ids = members_seen_by(cy, "id")
    for name in ["ann", "bea", "cy"] { expect ada.delete("/members/{ids[name]}").status() == 403 }
    expect bea.delete("/members/{ids["cy"]}").status() == 403
    for name in ["ann", "bea"] { expect cy.delete("/members/{ids[name]}").status() == 204 }

    if each(false, true) { restart_with_owner("ann") }
    for (name, client) in [("ann", ann), ("bea", bea)] {
      expect client.get("/types").status() == 401 and try_login(name).status() == 401
    }

    expect cy.get("/types/order/records/{order}").text_at("values.discount") == "5"
    expect cy.put("/members/{ids["ada"]}/role", `{"role":"owner"}`).status() == 400
    expect cy.post("/members", `{"name":"di","password":"di password","role":"owner"}`).status()
      == 400
  })
}

test "an OWNER_NAME that's a member's already changes nothing" {
  with_server(() => {
    _ = add_member("ed", :editor)
    kill()
    start(["OWNER_NAME=ed", "OWNER_PASSWORD=another password"])
    expect members_seen_by(log_in("owner"), "role")
      == Map.of_pairs([("owner", "owner"), ("ed", "editor")])
    expect try_login("ed").status() == 200
    expect anonymous().post("/login", `{"name":"ed","password":"another password"}`).status() == 401
  })
}

type Person = ann | bea | cy | di | eve

// `act` has one person give another a role, or with none remove them.
type OwnerStep = start_as(Person) | act(Person, Person, GivenRole?)
type GivenRole = Role where it is not :owner

// `added` has everyone who has been an owner, earliest first. `roles` has those who are members.
data Team { added: List<Person> = [], roles: Map<Person, Role> = Map() }

fn Team.may_act(self, by: Person, on: Person) -> Bool {
  match (@roles[by], @roles[on]) {
    (:owner, :owner) => @added[(@added.find(on) else panic("they were added")) + 1..].has(by)
    (:owner, _) | (:administrator, :viewer | :editor) => true
    else => false
  }
}

test "whatever the starts and removals, just a later owner can shut out an owner" (
  steps: List<OwnerStep>,
) {
  set_time_limit(120s)
  scenarios.run(main.main, () => {
    var team = Team {}, clients = Map<Person, TestClient>(), ids = Map<Person, Text>()
    first = Person.all[..3].map(person => OwnerStep.start_as(person))
    last: List<OwnerStep> = Person.all.map(person => OwnerStep.act(:eve, person, none))
    for step in first + steps.first_items(12) + [OwnerStep.start_as(:eve)] + last {
      match step {
        :start_as(person) => {
          restart_with_owner(person.name)
          if not team.added.has(person) {
            team.added.push(person)
            team.roles[person] = :owner
            clients[person] = log_in(person.name)
            ids[person] = members_seen_by(clients[person], "id")[person.name]
          }
        }
        :act(by, on, given) => {
          if not team.roles.has(by) or not team.roles.has(on) { continue }
          reply = match given {
            some(role) => give_role(clients[by], ids[on], role)
            none => clients[by].delete("/members/{ids[on]}")
          }

          expect reply.status() == if team.may_act(by, on) { 204 } else { 403 }
          if reply.status() == 204 {
            if given is some(role) { team.roles[on] = role } else { _ = team.roles.swap_remove(on) }
          }
        }
      }

      latest = team.added[team.added.size - 1]
      expect members_seen_by(clients[latest], "role")
        == Map.of_pairs(team.roles.map((person, role) => ("{person.name}", "{role.name}")))
    }
  })
}

test "of two owners who shut each other out at once, the later one stays" {
  with_server(() => {
    restart_with_owner("bea")
    (earlier, later) = (log_in("owner"), log_in("bea"))
    ids = members_seen_by(later, "id")
    statuses = simulate(only: [], () => tasks.map_index(2, i => match i {
      0 => later.delete("/members/{ids["owner"]}").status()
      else => earlier.delete("/members/{ids["bea"]}").status()
    }))

    expect statuses == [204, 403] or statuses == [204, 401]
    expect members_seen_by(later, "role") == Map.of_pairs([("bea", "owner")])
  })
}

test "a login or a new password gives every owner the same `role`" {
  with_server(() => {
    restart_with_owner("bea")
    name = each("owner", "bea")
    expect try_login(name).int_at("role") == 3
    passwords = json.object().put("old_password", "{name} password").put("password", "my own words")
    expect log_in(name).post("/password", passwords.finish()).int_at("role") == 3
  })
}
