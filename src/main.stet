// A procedure guide for satellite operators, which fits steps into brief radio contacts. NOTES.md
// lists the rules that must always hold, and README.md says what checks each of them.

import cores
import settings
import system
import server/auth
import server/config
import server/http
import server/members
import server/saved_state
import ./access { Role }
import ./accounts
import ./plans
import ./procedures
import ./rollouts
import ./rosters
import ./runs
import ./satellites
import ./state { database }

fn add_routes(edit router: http.Router<Text>) {
  // Only the team sees or changes anything.
  claim before http.Router.adds(_, route, _) {
    route.entry is :credential | :staff
      or route.text == "POST /login"
      or route.text == "GET /healthz"
  }

  accounts.add_routes(edit router)
  plans.add_routes(edit router)
  procedures.add_routes(edit router)
  rollouts.add_routes(edit router)
  rosters.add_routes(edit router)
  runs.add_routes(edit router)
  satellites.add_routes(edit router)
  router.health("/healthz", () => true)
}

fn sign_in(request: http.SignInRequest) -> auth.SignIn<Text> {
  members.identify_caller(request, database.members())
}

fn main() {
  system.private_file_modes()  // so that this machine's other users can't read what it saves
  host = settings.host("HOST") else "127.0.0.1"
  port = settings.port("PORT") else 8080
  http_config = http.Config {
    max_body: 65_536,
    staff_role: Int(Role.admin),
    logged_params: ["id", "name"],
  }

  // Check the settings first, since opening the data may upgrade it, and that can't be undone.
  http_config.validate(host)
  with saved_state.Store = database.open() {
    members.add_admin_from_env("ADMIN_NAME", "ADMIN_PASSWORD", database, role: Int(Role.admin))
    cores.each(config.core_count(port), _ => {
      http.serve(
        host,
        port,
        http_config,
        sign_in,
        http.coded_errors,
        add_routes,
        store: database.upkeep(),
      )
    })
  }
}
