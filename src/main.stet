// Shared furnace loads: an HTTP service that combines samples of spring alloys into furnace loads,
// and judges each sample from the load's temperature log. NOTES.md lists the rules that must always
// hold, and README.md says what checks each one.

import cores
import settings
import system
import server/auth
import server/config
import server/http
import server/members
import server/saved_state
import server/saved_state_disk
import ./accounts
import ./furnaces
import ./alloys
import ./samples
import ./loads
import ./state { database, manager_rank }

fn add_routes(edit router: http.Router<Text>) {
  accounts.add_routes(edit router)
  furnaces.add_routes(edit router)
  alloys.add_routes(edit router)
  samples.add_routes(edit router)
  loads.add_routes(edit router)
  router.health("/healthz", () => true)
}

fn sign_in(request: http.SignInRequest) -> auth.SignIn<Text> {
  members.identify_caller(request, database.members())
}

// This is public so that the tests in src/scenes/ can run it.
pub fn main() {
  system.private_file_modes()  // so that this machine's other users can't read what it saves
  host = settings.host("HOST") else "127.0.0.1"
  port = settings.port("PORT") else 8080
  http_config = http.Config { max_body: 65_536, logged_params: ["id"], staff_role: manager_rank }

  // Check the settings first, since opening the data may upgrade it, and that can't be undone.
  http_config.validate(host)
  with saved_state.Store = saved_state_disk.open(database) {
    accounts.add_manager_from_env()
    cores.each(config.core_count(port), _ => {
      http.serve(
        host,
        port,
        http_config,
        sign_in,
        http.coded_errors,
        add_routes,
        store: database.upkeep(),
      )
    })
  }
}
