// Checks a building's paints and solvents against its storage limits. Any number of copies can
// share the database. core/ has the calculations, database.stet the tables, and access.stet says
// who may do what. NOTES.md lists the rules that must always hold, and README.md says what checks
// them.

import cores
import keys
import settings
import system
import server/config
import server/db { Db, Tx }
import server/http
import server/slots
import ./access { Role }
import ./accounts
import ./classes
import ./containers
import ./database
import ./event_log
import ./events
import ./groups
import ./limits
import ./locations
import ./plans
import ./receipts
import ./reports
import ./sites
import ./suggestions

// Nothing saves a plan, or changes what it holds or when, except as these functions' claims say.
claim never uses plans.save_plan except [plans.add_plan]
claim never uses plans.save_dates_and_hold_all except [plans.change_dates]
claim never uses plans.save_order except [plans.count_delivery, plans.give_back]

// Only a new group's members are saved without change_members' claim that the past is left alone.
claim never uses groups.save_members except [groups.add_group, groups.change_members]

// Reading the building's stock takes a connection for a while, so only a few requests do it at
// once. The exceptions are writes, which mustn't wait behind reports.
claim before sites.recorded(_, _, _) inside slots.run_when_free,
    plans.add_plan,
    plans.change_dates,
    plans.give_back,
    receipts.receipt {
  true
}

// A report, a void or a very late entry may have years of history to go through.
const for_long_histories = http.Options { cpu: 10s, memory: 1 << 30 }

// With a time limit of its own, a report that waits for its turn doesn't take a short request's
// place.
const for_waiting = http.Options { time_limit: 1m }

fn add_routes(edit router: http.Router<Text>) {
  accounts.add_routes(edit router)
  locations.add_routes(edit router)
  classes.add_routes(edit router)
  groups.add_routes(edit router)
  limits.add_routes(edit router)
  containers.add_routes(edit router)
  router.with(for_long_histories, group => {
    events.add_routes(edit group)
    event_log.add_routes(edit group)
    plans.add_routes(edit group)
    group.with(for_waiting, queued => {
      reports.add_routes(edit queued)
      suggestions.add_routes(edit queued)
    })
  })

  router.health("/healthz", () => true)
}

// HOSTS lists the names that the server answers to, and DATABASE_URL names the database.
pub fn main() {
  system.private_file_modes()  // so that this machine's other users can't read what it saves
  host = settings.host("HOST") else "127.0.0.1"
  port = settings.port("PORT") else 8080
  admin_token = Keys.get("ADMIN_TOKEN") else fail config.invalid("ADMIN_TOKEN", "it isn't set")
  if not keys.has_min_size(admin_token, 16) {
    fail config.invalid("ADMIN_TOKEN", "it's under 16 bytes, so it could be guessed")
  }

  http_config = http.Config { max_body: 65_536, staff_role: Int(Role.officer) }

  // Check the settings first, since a migration can't be undone.
  http_config.validate(host)

  // Transactions behave as if they ran one at a time, across all copies of the server. So what a
  // handler has checked is still true when it commits.
  var opened = db.open_from_settings(db.all_serializable())
  opened.migrate<database.Migrations>()

  // Up to four cores serve requests. They share what's created above, and the database's
  // connections. Each has its own copy of anything that's created inside this call
  // (`stet doc SERVICE.cores`).
  with slots.Slots = slots.SlotTable.new() {
    cores.each(config.core_count(port), _ => {
      with Db = opened {
        http.serve(
          host,
          port,
          http_config,
          request => access.sign_in(request, admin_token),
          http.json_errors,
          add_routes,
        )
      }
    })
  }
}
