// An HTTP service that keeps field devices' parameter dictionaries in Postgres. Any number of
// copies can share the database. NOTES.md lists the rules that must always hold.

import cores
import settings
import system
import server/config
import server/db { Db }
import server/http
import server/slots
import ./access { Role }
import ./database
import ./routes
import ./storage

// Nothing else writes to the database, so nothing gets around the rules that `update` keeps. The
// other is one statement, which only adds a baseline.
claim never uses Db.write except [storage.update, storage.insert_baseline]

// Nothing else reads it. These keep write-only values to themselves, so check that of any new one.
claim never uses Db.read except [
  storage.update,
  storage.list_devices,
  storage.has_device,
  storage.read_entry,
  storage.read_sub_entry,
  storage.each_entry,
  storage.list_baselines,
  storage.compare,
  storage.find_baseline,
  storage.copy_settings,
]

// Only staff can call a route that writes, and `staff_role` below makes those the engineers.
claim before http.Router.adds(_, route, _) { route.entry is :staff or not route.writes }

// Only staff can see a baseline.
claim before http.Router.adds(_, route, _) {
  route.entry is :staff or not route.text.contains("/baselines")
}

// No route is open to a stranger.
claim before http.Router.adds(_, route, _) { route.entry is :staff | :credential }

fn main() {
  system.private_file_modes()
  host = settings.host("HOST") else "127.0.0.1"
  port = settings.port("PORT") else 8080
  tokens = access.Tokens.from_settings()
  http_config = http.Config { staff_role: Int(Role.engineer) }

  // Check the settings first, since a migration can't be undone.
  http_config.validate(host)

  // Changes to one device take turns by its lock, so they needn't be serializable.
  var opened = db.open_from_settings(db.all_read_committed())
  opened.migrate<database.Migrations>()

  // The cores share each device's queue.
  with slots.Slots = slots.SlotTable.new() {
    cores.each(config.core_count(port), _ => {
      with Db = opened {
        http.serve(
          host,
          port,
          http_config,
          request => tokens.sign_in(request),
          http.json_errors,
          routes.add_routes,
        )
      }
    })
  }
}
