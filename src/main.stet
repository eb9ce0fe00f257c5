// A census office's service for household returns. Any number of copies can share the database.
// NOTES.md has the rules that must always hold, and README.md says what checks each.

import cores
import keys
import settings
import system
import server/config
import server/db { Db }
import server/http
import server/slots
import ./access { Bearer }
import ./accounts
import ./database
import ./reading
import ./publishing
import ./threshold
import ./closing
import ./returns
import ./visits
import ./assignments
import ./addresses
import ./districts
import ./regions

fn add_routes(edit router: http.Router<Bearer>) {
  accounts.add_routes(edit router)
  districts.add_routes(edit router)
  regions.add_routes(edit router)
  addresses.add_routes(edit router)
  assignments.add_routes(edit router)
  visits.add_routes(edit router)
  returns.add_routes(edit router)
  closing.add_routes(edit router)
  threshold.add_routes(edit router)
  publishing.add_routes(edit router)
  reading.add_routes(edit router)
  router.health("/healthz", () => true)
}

// HOSTS lists the names that the server answers to, and DATABASE_URL names the database.
pub fn main() {
  system.private_file_modes()
  host = settings.host("HOST") else "127.0.0.1"
  port = settings.port("PORT") else 8080
  office_token = Keys.get("OFFICE_TOKEN") else fail config.invalid("OFFICE_TOKEN", "it isn't set")
  if not keys.has_min_size(office_token, 16) {
    fail config.invalid("OFFICE_TOKEN", "it's under 16 bytes, so it could be guessed")
  }

  // Check the settings first, since a migration can't be undone.
  http_config = http.Config {}
  http_config.validate(host)

  // Serializable writes would conflict across districts. So a handler first takes one of the locks
  // in locks.stet, which keeps what it checks true until it commits.
  var opened = db.open_from_settings(db.all_read_committed())
  opened.migrate<database.Migrations>()

  // All of the cores share one queue of tables to publish.
  with slots.Slots = slots.SlotTable.new() {
    cores.each(config.core_count(port), _ => {
      with Db = opened {
        http.serve(
          host,
          port,
          http_config,
          request => access.sign_in(request, office_token),
          http.json_errors,
          add_routes,
        )
      }
    })
  }
}
