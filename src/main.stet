// A service that tells storage nodes which shard copies to fetch or drop. NOTES.md lists the rules
// that must always hold, and README.md says how each is checked.

import cores
import settings
import system
import server/config
import server/http
import server/saved_state
import ./access
import ./maintenance
import ./maintenance_routes
import ./node_routes
import ./placement
import ./planner
import ./policy { Policy }
import ./shard
import ./shard_routes
import ./silence
import ./state { database }

// Every transfer has been through the tests of space, racks and limits.
claim never uses shard.Shard.start_fetch except [placement.start_transfer]

// A change is already bounded by the number of shards that a node may have.
const store_options = saved_state.Options { max_change_bytes: system.no_limit }

fn add_routes(edit router: http.Router<Text>) {
  node_routes.add_routes(edit router)
  shard_routes.add_routes(edit router)
  maintenance_routes.add_routes(edit router)
  router.background(() => planner.run(settings.Given<Policy>.get().limits))
  router.background(() => silence.run(settings.Given<Policy>.get().grace))
  router.background(() => maintenance.run())
  router.health("/healthz", () => true)
}

fn main() {
  system.private_file_modes()  // so that this machine's other users can't read what it saves
  host = settings.host("HOST") else "127.0.0.1"
  port = settings.port("PORT") else 8080
  tokens = access.read_tokens()
  chosen = policy.read()
  http_config = http.Config { max_body: 65_536, staff_role: access.operator_role }

  // Check the settings first, since opening the data may upgrade it, and that can't be undone.
  http_config.validate(host)
  with saved_state.Store = database.open(store_options),
      settings.Given = settings.give(chosen),
      settings.Given = settings.give(node_routes.Started { at: Clock.monotonic() }),
      silence.Received = silence.Inbox() {
    cores.each(config.core_count(port), _ => {
      http.serve(
        host,
        port,
        http_config,
        request => tokens.sign_in(request),
        http.coded_errors,
        add_routes,
        store: database.upkeep(),
      )
    })
  }
}
