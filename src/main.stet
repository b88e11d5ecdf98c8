// Standardizes catch per unit effort, and warns vessels that are nearing their quotas. Any number
// of copies can share the database. NOTES.md lists the rules that must always hold.

import cores
import keys
import settings
import system
import server/config
import server/db { Db, Tx }
import server/http
import ./accounts
import ./database
import ./gears
import ./hauls
import ./landings
import ./mailer { Mailer }
import ./quotas
import ./rates
import ./refusals
import ./seasons
import ./sign_in { Identity, Role }
import ./vessels
import ./warnings

fn add_routes(edit router: http.Router<Identity>, outbox: Mailer) {
  from outbox

  accounts.add_routes(edit router)
  gears.add_routes(edit router)
  vessels.add_routes(edit router)
  hauls.add_routes(edit router)
  rates.add_routes(edit router)
  seasons.add_routes(edit router)
  quotas.add_routes(edit router)
  landings.add_routes(edit router)
  warnings.add_routes(edit router)
  router.background(() => outbox.run())
  router.health("/healthz", () => true)
}

// HOSTS lists the names that the server answers to, and DATABASE_URL names the database.
pub fn main() {
  system.private_file_modes()  // so that this machine's other users can't read what it saves
  host = settings.host("HOST") else "127.0.0.1"
  port = settings.port("PORT") else 8080
  admin_token = Keys.get("ADMIN_TOKEN") else fail config.invalid("ADMIN_TOKEN", "it isn't set")
  if not keys.has_min_size(admin_token, 16) {
    fail config.invalid("ADMIN_TOKEN", "it's under 16 bytes, so it could be guessed")
  }

  http_config = http.Config { max_body: 65_536, staff_role: Int(Role.manager) }

  // Check the settings first, since a migration can't be undone.
  http_config.validate(host)
  outbox = Mailer.from_settings()

  // Transactions behave as if they ran one at a time, across all copies of the server. So what a
  // handler has checked is still true when it commits.
  var opened = db.open_from_settings(db.all_serializable())
  opened.migrate<database.Migrations>()

  // Up to four cores serve requests. They share what's created above, and the database's
  // connections. Each has its own copy of anything that's created inside this call.
  cores.each(config.core_count(port), _ => {
    with Db = opened {
      http.serve(
        host,
        port,
        http_config,
        request => sign_in.by_token(request, admin_token),
        http.json_errors,
        router => add_routes(edit router, outbox),
        order: refusals.EndedTokenFirst {},
      )
    }
  })
}
