// A service where division controllers sign off their shares of corporate overhead. NOTES.md lists
// the rules that must always hold, and README.md says what enforces each.

import cores
import settings
import system
import server/auth
import server/config
import server/http
import server/members
import server/saved_state
import ./accounts
import ./challenge_routes
import ./corporation_routes
import ./join_code { JoinCode }
import ./quarter_routes
import ./state { database }

// Each sign-up has passed the join code, in the same request.
claim before members.sign_up_and_log_in(_, _, _, _) inside accounts.join {
  JoinCode.permit returned _
}

fn add_routes(edit router: http.Router<Text>) {
  accounts.add_routes(edit router)
  corporation_routes.add_routes(edit router)
  quarter_routes.add_routes(edit router)
  challenge_routes.add_routes(edit router)
  router.health("/healthz", () => true)
}

fn sign_in(request: http.SignInRequest) -> auth.SignIn<Text> {
  members.identify_caller(request, database.members())
}

// HOSTS lists the names that the server answers to, and DATA is the folder for its data.
fn main() {
  system.private_file_modes()  // so that this machine's other users can't read what it saves
  host = settings.host("HOST") else "127.0.0.1"
  port = settings.port("PORT") else 8080
  http_config = http.Config { max_body: 65_536 }

  // Check the settings first, since opening the data may upgrade it, and that can't be undone.
  http_config.validate(host)
  code = JoinCode.from_settings()
  with saved_state.Store = database.open(), settings.Given = settings.give(code) {
    cores.each(config.core_count(port), _ => {
      http.serve(
        host,
        port,
        http_config,
        sign_in,
        http.coded_errors,
        add_routes,
        store: database.upkeep(),
      )
    })
  }
}
