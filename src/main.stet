// When a Crib Opens finds the earliest date on which a daycare can promise a new baby a place.
// NOTES.md lists the rules that must always hold, and README.md says what's proved and tested.

import cores
import keys
import settings
import system
import server/config
import server/db { Db }
import server/http
import server/slots { SlotTable, Slots }
import ./access
import ./accounts
import ./agreements
import ./centers
import ./children
import ./database
import ./edits
import ./enrollments
import ./offers
import ./reports
import ./requests
import ./rooms
import ./saved_plan
import ./search
import ./starts
import ./turns

// No route writes a center's settings, rooms or children without the check that follows it there.
claim never uses access.Director.editor except [edits.apply]

// Nor does any save an offer without planning it.
claim never uses offers.save_offer except [offers.make_offer]
claim never uses saved_plan.save except [offers.make_offer]

// Every search runs on a helper thread. On a core that serves, it would hold up other centers.
claim before search.find_routes(_, _, _) inside http.Request.compute { true }

const max_body = 65_536

fn add_routes(edit router: http.Router<Text>) {
  centers.add_routes(edit router)
  accounts.add_routes(edit router)
  rooms.add_routes(edit router)
  children.add_routes(edit router)
  agreements.add_routes(edit router)
  requests.add_routes(edit router)
  offers.add_routes(edit router)
  starts.add_routes(edit router)
  enrollments.add_routes(edit router)
  reports.add_routes(edit router)
  router.health("/healthz", () => true)
}

// HOSTS lists the names that the server answers to, and DATABASE_URL names the database.
fn main() {
  system.private_file_modes()  // so that this machine's other users can't read what it saves
  host = settings.host("HOST") else "127.0.0.1"
  port = settings.port("PORT") else 8080
  admin_token = Keys.get("ADMIN_TOKEN") else fail config.invalid("ADMIN_TOKEN", "it isn't set")
  if not keys.has_min_size(admin_token, 16) {
    fail config.invalid("ADMIN_TOKEN", "it's under 16 bytes, so it could be guessed")
  }

  http_config = http.Config { max_body, staff_role: access.operator_role }

  // Check the settings first, since a migration can't be undone.
  http_config.validate(host)

  // Admitting a caller to a change locks their center, across all copies of the server. So a
  // center's writes take turns, and what a handler has read is still true when it commits.
  var opened =
    db.open_from_settings(db.all_read_committed(), plain: db.plain_of<database.Migrations>)
  opened.migrate<database.Migrations>()

  // Up to four cores serve requests. They share what's created above, and the database's
  // connections. Each has its own copy of anything that's created inside this call.
  with Slots = SlotTable.new() {
    cores.each(config.core_count(port), _ => {
      with Db = opened {
        http.serve(
          host,
          port,
          http_config,
          request => access.sign_in(request, admin_token),
          http.json_errors,
          add_routes,
          order: turns.WritesInTurn { max_body },
        )
      }
    })
  }
}
