// A service that guides a racing car's test day. NOTES.md lists the rules that must always hold,
// and README.md says what checks each of them.

import cores
import settings
import system
import server/auth
import server/config
import server/http
import server/members
import server/private_rows
import server/saved_state
import ./access
import ./accounts
import ./crew
import ./days
import ./reports
import ./state { database }
import ./steps

// A saved day can only be read through the function that checks the caller's place on its crew.
// The rules read days too, but give nothing out.
claim never uses private_rows.read_as except [access.open_day, state.State.rules]

// A day can only be saved when it's new, or by the function that checks the caller's job.
claim never uses private_rows.Private.new except [access.change_day, state.State.add_day]

fn add_routes(edit router: http.Router<Text>) {
  accounts.add_routes(edit router)
  days.add_routes(edit router)
  crew.add_routes(edit router)
  steps.add_routes(edit router)
  reports.add_routes(edit router)
  router.health("/healthz", () => true)
}

fn sign_in(request: http.SignInRequest) -> auth.SignIn<Text> {
  members.identify_caller(request, database.members())
}

// HOSTS lists the names that the server answers to, and DATA is the folder for its data.
fn main() {
  system.private_file_modes()  // so that this machine's other users can't read what it saves
  host = settings.host("HOST") else "127.0.0.1"
  port = settings.port("PORT") else 8080

  http_config = http.Config {
    max_body: 65_536,
    logged_params: ["id"],  // The log shows each write's :id, so it mustn't be a secret.
  }

  // Check the settings first, since opening the data may upgrade it, and that can't be undone.
  http_config.validate(host)

  // A refusal is kept for as long as its key, or a delayed copy of the request could be taken.
  options = saved_state.Options { idempotency_key_ttl: 24h, keep_rejections_for: 24h }
  with saved_state.Store = database.open(options) {
    // Up to four cores serve requests. They share what's provided above, and each has its own
    // copy of anything that's created inside this call.
    cores.each(config.core_count(port), _ => {
      http.serve(
        host,
        port,
        http_config,
        sign_in,
        http.coded_errors,
        add_routes,
        store: database.upkeep(),
      )
    })
  }
}
