// A service that follows batches of moths through incubators and life stages, and plans for booked
// flight experiments. Any number of copies can share the database. NOTES.md lists the rules that
// must always hold, and README.md says what checks each of them.

import cores
import keys
import settings
import system
import time
import zone
import server/config
import server/db { Db }
import server/http
import ./access { Role }
import ./accounts
import ./database
import ./flights
import ./plan_routes
import ./experiments
import ./learning
import ./colony_routes
import ./records
import ./trays
import ./batches
import ./incubators
import ./calendar
import ./ledger
import ./flight_check

// Whatever the route, today's flight is only recorded if the check has let it take those moths,
// from the lab as it was loaded in the same transaction.
claim before ledger.record(_, _, tray, new) inside db.change {
  if new.kind == :flown {
    last calendar.today() returned today
      and if new.day == today {
        last plan_routes.load_lab(_, loaded_for) returned loaded
          and loaded_for == today
          and last flight_check.objection_to_flight(state, flown) returned none
          and identical(state, loaded)
          and flown.tray_id == tray.id
          and flown.count == new.count
          and new.emerged_on is some(emerged_on)
          and flown.day == time.days_between(today, emerged_on)
      }
  }
}

// Entries and counts are only written by the ledger.
claim never uses access.entries_to_change except [ledger.record, ledger.undo]

claim never uses access.cohorts_to_change except [
  ledger.record,
  ledger.undo,
  ledger.open,
  ledger.correct,
]

fn add_routes(edit router: http.Router<Text>) {
  accounts.add_routes(edit router)
  incubators.add_routes(edit router)
  batches.add_routes(edit router)
  trays.add_routes(edit router)
  records.add_routes(edit router)
  colony_routes.add_routes(edit router)
  learning.add_routes(edit router)
  experiments.add_routes(edit router)
  plan_routes.add_routes(edit router)
  flights.add_routes(edit router)
  router.health("/healthz", () => true)
}

// HOSTS lists the names that the server answers to, DATABASE_URL names the database, and TZ says
// when the lab's day begins.
fn main() {
  system.private_file_modes()  // so that this machine's other users can't read what it saves
  host = settings.host("HOST") else "127.0.0.1"
  port = settings.port("PORT") else 8080
  admin_token = Keys.get("ADMIN_TOKEN") else fail config.invalid("ADMIN_TOKEN", "it isn't set")
  if not keys.has_min_size(admin_token, 16) {
    fail config.invalid("ADMIN_TOKEN", "it's under 16 bytes, so it could be guessed")
  }

  lab_zone = zone.local(system.time_zone())
  http_config = http.Config { max_body: 65_536, staff_role: Int(Role.keeper) }

  // Check the settings first, since a migration can't be undone.
  http_config.validate(host)

  // Transactions behave as if they ran one at a time, across all copies of the server. So what a
  // handler has checked is still true when it commits.
  var opened = db.open_from_settings(db.all_serializable())
  opened.migrate<database.Migrations>()

  // Up to four cores serve requests. They share what's created above, and the database's
  // connections. Each has its own copy of anything that's created inside this call.
  cores.each(config.core_count(port), _ => {
    with Db = opened, settings.Given = settings.give(lab_zone) {
      http.serve(
        host,
        port,
        http_config,
        request => access.sign_in(request, admin_token),
        http.json_errors,
        add_routes,
      )
    }
  })
}
