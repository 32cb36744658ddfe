// A gardening club's trophy table, as an API on Postgres. Any number of copies can share the
// database. NOTES.md lists what must always hold, and README.md says what checks each rule.

import cores
import keys
import settings
import system
import server/config
import server/db { Db }
import server/http
import ./access { Bearer, Role }
import ./accounts
import ./awards
import ./choices
import ./classes
import ./cups
import ./database
import ./exhibits
import ./judging
import ./names
import ./prize_money
import ./results
import ./shows
import ./winners
import ./year_tables

fn add_routes(edit router: http.Router<Bearer>) {
  accounts.add_routes(edit router)
  classes.add_routes(edit router)
  shows.add_routes(edit router)
  exhibits.add_routes(edit router)
  judging.add_routes(edit router)
  choices.add_routes(edit router)
  results.add_routes(edit router)
  cups.add_routes(edit router)
  winners.add_routes(edit router)

  // These work out every cup. That's quick for a real club, but not for the largest that the quotas
  // allow (slow/largest_club.py).
  router.with(http.Options { cpu: 10s, time_limit: 2m, memory: 1 << 30 }, group => {
    year_tables.add_routes(edit group)
    awards.add_routes(edit group)
    prize_money.add_routes(edit group)
  })

  router.health("/healthz", () => true)
}

// HOSTS lists the names that the server answers to, and DATABASE_URL names the database.
pub fn main() {
  system.private_file_modes()  // so that this machine's other users can't read what it saves
  host = settings.host("HOST") else "127.0.0.1"
  port = settings.port("PORT") else 8080
  admin_token = Keys.get("ADMIN_TOKEN") else fail config.invalid("ADMIN_TOKEN", "it isn't set")
  if not keys.has_min_size(admin_token, 16) {
    fail config.invalid("ADMIN_TOKEN", "it's under 16 bytes, so it could be guessed")
  }

  http_config = http.Config { max_body: 65_536, staff_role: Int(Role.secretary) }

  // Check the settings first, since a migration can't be undone.
  http_config.validate(host)

  // Transactions behave as if they ran one at a time, across all copies of the server. So what a
  // handler has checked is still true when it commits.
  var opened = db.open_from_settings(db.all_serializable())
  opened.migrate<database.Migrations>()
  with Db = opened { names.refresh_keys() }

  // Up to four cores serve requests. They share what's created above, and the database's
  // connections. Each has its own copy of anything that's created inside this call.
  cores.each(config.core_count(port), _ => {
    with Db = opened {
      http.serve(
        host,
        port,
        http_config,
        request => access.sign_in(request, admin_token),
        http.json_errors,
        add_routes,
      )
    }
  })
}
