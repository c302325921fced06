// A chaplaincy office's service, which matches callout claims to the duty roster and works out each
// month's pay. NOTES.md lists the rules that must always hold. AGENTS.md says what each file is
// for.

import cores
import keys
import settings
import system
import tzdata
import server/config
import server/db { Db }
import server/http
import ./access { Role }
import ./accounts
import ./calls
import ./database
import ./months
import ./rates
import ./roster
import ./rotas
import ./swaps

fn add_routes(edit router: http.Router<Text>) {
  accounts.add_routes(edit router)
  rotas.add_routes(edit router)
  roster.add_routes(edit router)
  swaps.add_routes(edit router)
  calls.add_routes(edit router)
  rates.add_routes(edit router)
  months.add_routes(edit router)
  router.health("/healthz", () => true)
}

// HOSTS lists the names that the server answers to, and DATABASE_URL names the database.
fn main() {
  system.private_file_modes()  // so that this machine's other users can't read what it saves
  host = settings.host("HOST") else "127.0.0.1"
  port = settings.port("PORT") else 8080
  admin_token = Keys.get("ADMIN_TOKEN") else fail config.invalid("ADMIN_TOKEN", "it isn't set")
  if not keys.has_min_size(admin_token, 16) {
    fail config.invalid("ADMIN_TOKEN", "it's under 16 bytes, so it could be guessed")
  }

  office_zone = tzdata.load(Env.get("TIME_ZONE") else "UTC")
    else fail config.invalid("TIME_ZONE", "it isn't the name of a zone, such as Europe/London")

  http_config = http.Config { max_body: 65_536, staff_role: Int(Role.coordinator) }

  // Check the settings first, since a migration can't be undone.
  http_config.validate(host)

  // Transactions behave as if they ran one at a time, across all copies of the server. So what a
  // handler has checked is still true when it commits.
  var opened = db.open_from_settings(db.all_serializable())

  // A close that keeps losing to other writes runs alone, but only if it takes less than this.
  opened.max_write_pause = 10s
  opened.migrate<database.Migrations>()

  cores.each(config.core_count(port), _ => {
    with Db = opened, settings.Given = settings.give(office_zone) {
      http.serve(
        host,
        port,
        http_config,
        request => access.sign_in(request, admin_token),
        http.json_errors,
        add_routes,
      )
    }
  })
}
