// A facilities team's record of its utility bills. Any number of copies can share the database.
// database.stet has the tables, and access.stet says who may do what. NOTES.md lists what must
// always hold, and README.md says what keeps each of those rules.

import cores
import keys
import settings
import system
import server/config
import server/db { Db, Tx }
import server/http
import ./access { Role }
import ./accounts
import ./approvals
import ./bills
import ./buildings
import ./checks
import ./database
import ./meters
import ./payables
import ./payments
import ./readings
import ./reports
import ./settlements
import ./utilities

// Transactions are read committed, so in every route these calls have to follow a lock.
claim before access.editable_readings(_) inside db.change { meters.lock returned _ }
claim before access.editable_payments(_) inside db.change { buildings.lock returned _ }
claim before payments.using_reference(_, _) inside db.change { buildings.lock returned _ }
claim before approvals.decide(_, _, _, _) inside db.change { buildings.lock returned _ }

fn add_routes(edit router: http.Router<Text>) {
  accounts.add_routes(edit router)
  buildings.add_routes(edit router)
  meters.add_routes(edit router)
  readings.add_routes(edit router)
  utilities.add_routes(edit router)
  bills.add_routes(edit router)
  payments.add_routes(edit router)

  // These may work through years of a building's lines at once.
  router.with(http.Options { cpu: 5s }, group => {
    approvals.add_routes(edit group)
    checks.add_routes(edit group)
    payables.add_routes(edit group)
    reports.add_routes(edit group)
    settlements.add_routes(edit group)
  })

  router.health("/healthz", () => true)
}

// HOSTS lists the names that the server answers to, and DATABASE_URL names the database.
fn main() {
  system.private_file_modes()  // so that this machine's other users can't read what it saves
  host = settings.host("HOST") else "127.0.0.1"
  port = settings.port("PORT") else 8080
  admin_token = Keys.get("ADMIN_TOKEN") else fail config.invalid("ADMIN_TOKEN", "it isn't set")
  if not keys.has_min_size(admin_token, 16) {
    fail config.invalid("ADMIN_TOKEN", "it's under 16 bytes, so it could be guessed")
  }

  http_config = http.Config { max_body: 65_536, staff_role: Int(Role.manager) }

  // Check the settings first, since a migration can't be undone.
  http_config.validate(host)

  // A write that depends on other rows locks their meter or their building first.
  var opened = db.open_from_settings(db.all_read_committed())
  opened.migrate<database.Migrations>()

  // Up to four cores serve requests. They share what's created above, and the database's
  // connections. Each has its own copy of anything that's created inside this call.
  cores.each(config.core_count(port), _ => {
    with Db = opened {
      http.serve(
        host,
        port,
        http_config,
        request => access.sign_in(request, admin_token),
        http.json_errors,
        add_routes,
      )
    }
  })
}
