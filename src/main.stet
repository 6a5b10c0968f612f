// Control charts and lot reports for a packer's bag weights. NOTES.md lists the rules that must
// always hold, and README.md says what checks each one.

import cores
import settings
import system
import server/config
import server/http
import server/rules
import server/saved_state
import server/saved_state_disk
import ./access
import ./bags
import ./baselines
import ./charts
import ./giveaway
import ./lines
import ./lots
import ./products
import ./state { database }
import ./status
import ./upgrade
import ./voids

fn add_routes(edit router: http.Router<Text>) {
  products.add_routes(edit router)
  lines.add_routes(edit router)
  lots.add_routes(edit router)
  bags.add_routes(edit router)
  voids.add_routes(edit router)
  baselines.add_routes(edit router)
  charts.add_routes(edit router)
  status.add_routes(edit router)
  giveaway.add_routes(edit router)
  router.health("/healthz", () => true)
}

// A fast scale that posts each bag by itself uses more keys in a day than the default allows.
const store_options = saved_state.Options { max_idempotency_keys_per_caller: 2_000_000 }

fn main() {
  system.private_file_modes()  // so that this machine's other users can't read what it saves
  host = settings.host("HOST") else "127.0.0.1"
  port = settings.port("PORT") else 8080
  callers = access.Callers.from_settings()
  http_config = http.Config { max_body: 65_536, staff_role: access.manager_role }

  // Check the settings first, since opening the data may upgrade it, and that can't be undone.
  http_config.validate(host)
  with saved_state.Store = saved_state_disk.open(database, store_options) {
    // Even an empty change can fail on a full disk, when the server should still answer reads.
    if upgrade.is_needed(database.state()) {
      database.change(rules.no_caller(), (state, _) => upgrade.run(edit state))
    }

    cores.each(config.core_count(port), _ => {
      http.serve(
        host,
        port,
        http_config,
        request => callers.sign_in(request),
        http.coded_errors,
        add_routes,
        store: database.upkeep(),
      )
    })
  }
}
