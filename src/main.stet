// Stores containers' throttling counters, and serves them as histories. NOTES.md lists the rules
// that must always hold, and README.md has the settings and the routes.

import cores
import net
import settings
import system
import server/auth
import server/config
import server/http
import server/members
import server/saved_state
import server/saved_state_disk
import server/slots
import server/store
import ./accounts
import ./containers
import ./history
import ./history_routes
import ./ingest
import ./keys
import ./operators
import ./report
import ./state { database }

// A history takes far more memory than the server allows for a stream, so no route works one out
// until room has been set aside for it.
claim before history.history_of inside slots.run_when_free_by_size { true }

// The store fails a read that lasts a minute, so each takes just one bounded run of snapshots.
claim before state.State.snapshots_around inside store.read_state {
  not state.State.snapshots_around called
}

fn add_routes(edit router: http.Router<Text>) {
  // Every route but these two needs a session or a key.
  claim before http.Router.adds(_, route, _) {
    route.entry is :credential | :staff
      or route.text == "POST /login"
      or route.text == "GET /healthz"
  }

  // Only the settings remove an operator.
  claim members.remove_account never called

  accounts.add_routes(edit router)
  keys.add_routes(edit router)
  ingest.add_routes(edit router)
  containers.add_routes(edit router)
  history_routes.add_routes(edit router)
  report.add_routes(edit router)
  router.health("/healthz", () => true)
}

fn sign_in(request: http.SignInRequest) -> auth.SignIn<Text> {
  members.identify_caller(request, database.members())
}

fn main() {
  system.private_file_modes()  // so that this machine's other users can't read what it saves
  host = settings.host("HOST") else "127.0.0.1"
  port = settings.port("PORT") else 8080

  // A body holds memory until it has all arrived, so one that never ends has to be given up on.
  http_config = http.Config { max_body: 65_536, body_timeout: 1m, logged_params: ["id"] }

  // Check the settings first, since opening the data may upgrade it, and that can't be undone.
  http_config.validate(host)
  with saved_state.Store = saved_state_disk.open(database) { serve(host, port, http_config) }
}

fn serve(host: net.Host, port: net.Port, http_config: http.Config) {
  operators.apply_settings()
  cores.each(config.core_count(port), _ => {
    http.serve(
      host,
      port,
      http_config,
      sign_in,
      http.coded_errors,
      add_routes,
      store: database.upkeep(),
    )
  })
}
