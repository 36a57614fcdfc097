// An election observers' service, which matches polling station sheets to official announcements.
// Any number of copies can share the database. database.stet has the tables, and access.stet says
// who may do what. The decisions are pure functions in rules/, and each other module has one
// subject's routes. NOTES.md lists the rules that must always hold.

import cores
import keys
import settings
import system
import server/config
import server/db { Db, Tx }
import server/http
import ./access { Login, Role }
import ./accounts
import ./contests
import ./database
import ./reconciliation
import ./announcements
import ./reports
import ./entries
import ./long_reads
import ./moves
import ./rules/comparison
import ./sheets
import ./stations
import ./traces

// The search for slips can take seconds, so it never runs on a core that serves requests.
claim before comparison.compare(_, _, _) inside http.Request.compute { true }

// A route that loads a whole contest leaves connections for everyone else.
claim before stations.load_all(_, _, _) inside long_reads.run { true }

fn add_routes(edit router: http.Router<Login>) {
  accounts.add_routes(edit router)
  contests.add_routes(edit router)
  sheets.add_routes(edit router)
  moves.add_routes(edit router)
  entries.add_routes(edit router)
  reports.add_routes(edit router)
  announcements.add_routes(edit router)
  reconciliation.add_routes(edit router)
  traces.add_routes(edit router)
  router.health("/healthz", () => true)
}

// HOSTS lists the names that the server answers to, and DATABASE_URL names the database.
fn main() {
  system.private_file_modes()  // so that this machine's other users can't read what it saves
  host = settings.host("HOST") else "127.0.0.1"
  port = settings.port("PORT") else 8080
  admin_token = Keys.get("ADMIN_TOKEN") else fail config.invalid("ADMIN_TOKEN", "it isn't set")
  if not keys.has_min_size(admin_token, 16) {
    fail config.invalid("ADMIN_TOKEN", "it's under 16 bytes, so it could be guessed")
  }

  http_config = http.Config { max_body: 65_536, staff_role: Int(Role.admin) }

  // Check the settings first, since a migration can't be undone.
  http_config.validate(host)

  // Transactions behave as if they ran one at a time, across all copies of the server. So what a
  // handler has checked is still true when it commits.
  var opened = db.open_from_settings(db.all_serializable())
  opened.migrate<database.Migrations>()

  // Up to four cores serve requests. They share what's created above, and the database's
  // connections. Each has its own copy of anything that's created inside this call
  // (`stet doc SERVICE.cores`).
  cores.each(config.core_count(port), _ => {
    with Db = opened {
      http.serve(
        host,
        port,
        http_config,
        request => access.sign_in(request, admin_token),
        http.json_errors,
        add_routes,
      )
    }
  })
}
