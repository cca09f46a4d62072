// A service for records whose formula fields look after themselves. NOTES.md lists the rules that
// must always hold, and README.md says what checks each.

import cores
import settings
import system
import server/auth
import server/config
import server/http
import server/members
import server/saved_state
import ./access { Role }
import ./accounts
import ./explanation_routes
import ./quotas
import ./record_routes
import ./schema_routes
import ./search_routes
import ./state { database }

// An edit or a formula is saved in one change with all that follows from it, so that nobody sees a
// stale value. One price may reach every order, so these routes get far more than the usual limits.
// So do a search, and an explanation, whose last page takes as long as its value did. `cpu` only
// limits each stretch of work, and `time_limit` is what ends a long one.
const recalculating = http.Options { cpu: 20s, time_limit: 60s, memory: 1 << 30, max_body: 4 << 20 }

const store_options = saved_state.Options {
  max_change_bytes: 256 << 20,
  max_idempotency_keys_per_caller: quotas.keys_per_member.most,
}

fn add_routes(edit router: http.Router<Text>) {
  accounts.add_routes(edit router)
  router.with(recalculating, group => {
    schema_routes.add_routes(edit group)
    record_routes.add_routes(edit group)
    explanation_routes.add_routes(edit group)
    search_routes.add_routes(edit group)
  })

  router.health("/healthz", () => true)
}

fn sign_in(request: http.SignInRequest) -> auth.SignIn<Text> {
  members.identify_caller(request, database.members())
}

fn main() {
  system.private_file_modes()  // so that this machine's other users can't read what it saves
  host = settings.host("HOST") else "127.0.0.1"
  port = settings.port("PORT") else 8080
  http_config = http.Config {
    staff_role: Role.administrator.rank,
    logged_params: ["type_name", "field", "id"],
    // A search's three longest formulas and its longest `from` can take 32 KB by themselves.
    max_header_bytes: 64 << 10,
  }

  // Check the settings first, since opening the data may upgrade it, and that can't be undone.
  http_config.validate(host)
  with saved_state.Store = database.open(store_options) {
    // This does nothing if the name has been used before.
    rank = access.rank_for_new_owner(database.members().list().items)
    members.add_admin_from_env("OWNER_NAME", "OWNER_PASSWORD", database, role: rank)
    cores.each(config.core_count(port), _ => {
      http.serve(
        host,
        port,
        http_config,
        sign_in,
        http.coded_errors,
        add_routes,
        store: database.upkeep(),
      )
    })
  }
}
