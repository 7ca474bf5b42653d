// Books seafarers' reliefs at a ship's port calls. NOTES.md lists the rules that must always hold,
// and README.md says what keeps each of them.

import cores
import settings
import system
import server/auth
import server/config
import server/http
import server/members
import server/saved_state
import ./accounts
import ./officers
import ./relief_routes
import ./seafarer_routes
import ./ship_routes
import ./state { database, officer_role }
import ./voyage_routes

fn add_routes(edit router: http.Router<Text>) {
  accounts.add_routes(edit router)
  seafarer_routes.add_routes(edit router)
  ship_routes.add_routes(edit router)
  voyage_routes.add_routes(edit router)
  relief_routes.add_routes(edit router)
  router.health("/healthz", () => true)
}

fn sign_in(request: http.SignInRequest) -> auth.SignIn<Text> {
  members.identify_caller(request, database.members())
}

fn main() {
  system.private_file_modes()  // so that this machine's other users can't read what it saves
  host = settings.host("HOST") else "127.0.0.1"
  port = settings.port("PORT") else 8080
  http_config = http.Config { max_body: 1 << 20, staff_role: officer_role, logged_params: ["id"] }

  // Check the settings first, since opening the data may upgrade it, and that can't be undone.
  http_config.validate(host)
  with saved_state.Store = database.open() {
    officers.update_from_env()
    cores.each(config.core_count(port), _ => {
      http.serve(
        host,
        port,
        http_config,
        sign_in,
        http.coded_errors,
        add_routes,
        store: database.upkeep(),
      )
    })
  }
}
