// The Delegation Security Audit service. Probes post observations of delegations, and operators
// read the labels of the zones that match their saved filters. Any number of copies can share the
// database. NOTES.md lists the rules that must always hold.

import cores
import keys
import settings
import server/config
import server/db { Db }
import server/http
import server/slots { Slots }
import ./access { Bearer, Role }
import ./accounts
import ./changes
import ./database
import ./observations
import ./results
import ./saved_filters
import ./token_log
import ./delegations

// Nothing else writes these tables, so the claims on these three functions are about every row.
claim never uses access.hold_token_to_add_observations except [observations.add_observation]
claim never uses access.delegations_once_token_is_held except [delegations.note_observation]
claim never uses access.changes_once_token_is_held except [changes.note_first, changes.revise]

// These two don't hold the probe's token themselves, so they have to follow the one that does.
claim before access.delegations_once_token_is_held(_) inside db.change {
  access.hold_token_to_add_observations returned _
}

claim before access.changes_once_token_is_held(_) inside db.change {
  access.hold_token_to_add_observations returned _
}

fn add_routes(edit router: http.Router<Bearer>) {
  accounts.add_routes(edit router)
  observations.add_routes(edit router)
  saved_filters.add_routes(edit router)
  results.add_routes(edit router)
  router.health("/healthz", () => true)
}

// With JIT on, Postgres can spend minutes compiling a filter that lists hundreds of suffixes, and
// can't be canceled while it does. Without it, the same query takes milliseconds.
fn database_url() -> settings.Postgres {
  url = settings.postgres("DATABASE_URL") else fail config.invalid("DATABASE_URL", "it isn't set")
  url.with_setting("jit", "off")
}

// HOSTS lists the names that the server answers to, and DATABASE_URL names the database.
fn main() {
  host = settings.host("HOST") else "127.0.0.1"
  port = settings.port("PORT") else 8080
  admin_token = Keys.get("ADMIN_TOKEN") else fail config.invalid("ADMIN_TOKEN", "it isn't set")
  if not keys.has_min_size(admin_token, 16) {
    fail config.invalid("ADMIN_TOKEN", "it's under 16 bytes, so it could be guessed")
  }

  http_config = http.Config { max_body: 65_536, staff_role: Int(Role.admin) }

  // Check the settings first, since a migration can't be undone.
  http_config.validate(host)

  // Transactions behave as if they ran one at a time, across all copies of the server. So what a
  // handler has checked is still true when it commits.
  var opened = db.open(database_url(), db.all_serializable())
  connections = settings.int("SQL_POOL", 1, 1024) else 16
  opened.set_max_connections(connections)
  opened.migrate<database.Migrations>()

  // Up to four cores serve requests. They share what's created above, and the database's
  // connections.
  with Slots = slots.SlotTable.new(),
      settings.Given = settings.give(results.Turns.of(connections)) {
    cores.each(config.core_count(port), _ => {
      with Db = opened {
        http.serve(
          host,
          port,
          http_config,
          request => access.sign_in(request, admin_token),
          http.json_errors,
          add_routes,
          order: token_log.BeforeReply {},
        )
      }
    })
  }
}
