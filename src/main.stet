// Eight Trials a Night, a game about planning experiments. NOTES.md lists its rules.

import cores
import settings
import system
import server/auth
import server/config
import server/http
import server/members
import server/private_rows
import server/saved_state
import ./access
import ./accounts
import ./contests
import ./fit_route
import ./plans
import ./reports
import ./results
import ./secrecy
import ./shifts
import ./state { database }

// A team's rows can only be read for that team, by the shift that runs them, or by the rules.
claim never uses private_rows.read_as except [
  access.viewer_for,
  access.writer_for,
  shifts.run_night,
  shifts.run_production,
  state.State.rules,
]

// No handler holds a grinder, even in shifts.stet.
claim never uses state.State.grinder except [shifts.run_night, shifts.run_production]
claim never uses state.State.add_grinder except [shifts.install_grinder]

fn add_routes(edit router: http.Router<Text>) {
  accounts.add_routes(edit router)
  contests.add_routes(edit router)
  plans.add_routes(edit router)
  shifts.add_routes(edit router)
  reports.add_routes(edit router)
  fit_route.add_routes(edit router)
  results.add_routes(edit router)
}

fn sign_in(request: http.SignInRequest) -> auth.SignIn<Text> {
  members.identify_caller(request, database.members())
}

// HOSTS lists the names that the server answers to, and DATA is the folder for its data.
fn main() {
  system.private_file_modes()  // so that this machine's other users can't read what it saves
  host = settings.host("HOST") else "127.0.0.1"
  port = settings.port("PORT") else 8080

  http_config = http.Config { max_body: 65_536 }

  // A team's people and scripts all log in to one account.
  store_options = saved_state.Options {
    members: members.Options { max_sessions_per_member: 1_000 },
  }

  // Check the settings first, since opening the data may upgrade it, and that can't be undone.
  http_config.validate(host)
  with saved_state.Store = database.open(store_options) {
    cores.each(config.core_count(port), _ => {
      http.serve(
        host,
        port,
        http_config,
        sign_in,
        http.coded_errors,
        add_routes,
        store: database.upkeep(),
      )
    })
  }
}
