// A file store that pours one folder tree into another, and keeps the old paths working.
// NOTES.md lists the rules that must always hold, and README.md says what checks each one.

import cores
import settings
import system
import server/attachments
import server/auth
import server/config
import server/http
import server/members
import server/saved_state
import ./accounts
import ./merge_routes
import ./pausing { Pause, Switch }
import ./refusals
import ./state { database, manager_role, State }
import ./tree_routes

const store_options = saved_state.Options {
  files: attachments.Options { max_bytes_per_owner: 1 << 40, max_files_per_owner: 1_000_000 },
  max_change_bytes: 1 << 30,  // enough to merge full trees whose paths are all as long as can be
}

fn add_routes(edit router: http.Router<Text>) {
  // Only logging in and the health check are open to strangers.
  claim before http.Router.adds(_, route, _) {
    route.entry is :credential | :staff
      or route.text == "POST /login"
      or route.text == "GET /healthz"
  }

  // Members aren't in State, so its rules can't keep them to managers.
  claim before http.Router.adds(_, route, _) {
    route.entry is :staff or not route.text.contains(" /members")
  }

  // A route that writes has first waited for any large merge, or is applying one. This names the
  // store's own step, since uploads and logins save without calling `database.write`.
  claim before saved_state.Store<State>.take_step {
    pausing.wait_for_turn returned _ or Pause.turn_on returned true
  }

  accounts.add_routes(edit router)
  tree_routes.add_routes(edit router)
  merge_routes.add_routes(edit router)
  router.health("/healthz", () => true)
}

fn sign_in(request: http.SignInRequest) -> auth.SignIn<Text> {
  members.identify_caller(request, database.members())
}

fn main() {
  system.private_file_modes()  // so that this machine's other users can't read what it saves
  host = settings.host("HOST") else "127.0.0.1"
  port = settings.port("PORT") else 8080
  http_config = http.Config {
    max_body: 65_536,
    cpu: 5s,  // Any write may have to help rewrite a large journal, which can take it a second.
    staff_role: manager_role,
    logged_params: ["id", "tree"],
  }

  // Check the settings first, since opening the data may upgrade it, and that can't be undone.
  http_config.validate(host)
  with saved_state.Store = database.open(store_options), Pause = Switch.new() {
    accounts.add_manager_from_env()
    cores.each(config.core_count(port), _ => {
      http.serve(
        host,
        port,
        http_config,
        sign_in,
        refusals.respond,
        add_routes,
        store: database.upkeep(),
      )
    })
  }
}
