// Awards scholarships from donor-restricted funds. Any number of copies can share the database.
// NOTES.md lists the rules, database.stet has the tables, and access.stet says who may do what.

import cores
import keys
import runs
import settings
import system
import server/config
import server/db { Db }
import server/http
import ./access
import ./accounts
import ./applications
import ./awards
import ./conflicts
import ./database
import ./funds
import ./matching
import ./reports
import ./requests
import ./routes { Routes }
import ./scores
import ./students
import ./turns

fn add_routes(edit router: any Routes of access.Bearer) {
  accounts.add_routes(edit router)
  funds.add_routes(edit router)
  students.add_routes(edit router)
  applications.add_routes(edit router)
  scores.add_routes(edit router)
  conflicts.add_routes(edit router)
  matching.add_routes(edit router)
  awards.add_routes(edit router)
  reports.add_routes(edit router)
}

// HOSTS lists the names that the server answers to, and DATABASE_URL names the database.
pub fn main() {
  system.private_file_modes()  // so that this machine's other users can't read what it saves
  host = settings.host("HOST") else "127.0.0.1"
  port = settings.port("PORT") else 8080
  admin_token = Keys.get("ADMIN_TOKEN") else fail config.invalid("ADMIN_TOKEN", "it isn't set")
  if not keys.has_min_size(admin_token, 16) {
    fail config.invalid("ADMIN_TOKEN", "it's under 16 bytes, so it could be guessed")
  }

  // A full page of the largest funds takes about as much CPU time as the default limit allows.
  http_config = http.Config { max_body: requests.max_body, cpu: 2s }

  // Check the settings first, since a migration can't be undone.
  http_config.validate(host)
  _ = settings.int("SQL_POOL", min: turns.least_connections)

  // Transactions behave as if they ran one at a time, across all copies of the server. So what a
  // handler has checked is still true when it commits.
  var opened = db.open_from_settings(db.all_serializable())
  opened.max_write_pause = turns.longest_write_pause
  opened.migrate<database.Migrations>()

  // Up to four cores serve requests. They share what's created above, and the database's
  // connections. Each has its own copy of anything that's created inside this call.
  cores.each(config.core_count(port), _ => {
    with Db = opened {
      // This first pass serves nothing, and only learns what each route takes. It names the
      // handlers, so it needs a scope as `http.serve` has.
      var strict = requests.Strict.new()
      runs.scope(() => add_routes(edit strict))

      http.serve(
        host,
        port,
        http_config,
        request => access.sign_in(request, admin_token),
        http.json_errors,
        router => {
          add_routes(edit router)
          router.health("/healthz", () => true)
        },
        order: strict,
      )
    }
  })
}
