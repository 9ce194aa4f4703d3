// A store of design files that follows remixes back to their sources, and adds the right credits
// and source files to every download.
//
// What must never happen, and what stops it:
// - Someone other than a steward changes the table of terms. `State.rules` refuses that.
// - A file is removed, or changed by someone other than its uploader or a steward. So does that.

import cores
import settings
import system
import server/auth
import server/config
import server/http
import server/members
import server/saved_state
import ./access
import ./accounts
import ./bundles
import ./corrections
import ./downloads
import ./files
import ./licenses
import ./state { database, store_options }

fn add_routes(edit router: http.Router<Text>) {
  accounts.add_routes(edit router)
  licenses.add_routes(edit router)
  files.add_routes(edit router)
  bundles.add_routes(edit router)
  router.health("/healthz", () => true)

  // These go through a whole ancestry, which may have many thousands of files.
  router.with(http.Options { cpu: 20s, memory: 2 << 30 }, group => {
    corrections.add_routes(edit group)
    downloads.add_routes(edit group)
  })
}

fn sign_in(request: http.SignInRequest) -> auth.SignIn<Text> {
  members.identify_caller(request, database.members())
}

fn main() {
  system.private_file_modes()  // so that this machine's other users can't read what it saves
  host = settings.host("HOST") else "127.0.0.1"
  port = settings.port("PORT") else 8080
  http_config = http.Config {
    max_body: 65_536,
    staff_role: access.steward_rank,
    logged_params: ["id"],
  }

  // Check the settings first, since opening the data may upgrade it, and that can't be undone.
  http_config.validate(host)
  with saved_state.Store = database.open(store_options) {
    members.add_admin_from_env("STEWARD_NAME", "STEWARD_PASSWORD", database, access.steward_rank)
    cores.each(config.core_count(port), _ => {
      http.serve(
        host,
        port,
        http_config,
        sign_in,
        http.coded_errors,
        add_routes,
        store: database.upkeep(),
      )
    })
  }
}
