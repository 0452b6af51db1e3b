// A service that keeps a credential's old version valid until its clients have moved to the new
// one. NOTES.md lists the rules that must always hold, and README.md says what checks each of them.

import cores
import settings
import system
import server/auth
import server/config
import server/http
import server/members
import server/rules
import server/saved_state
import ./accounts
import ./client_routes
import ./credential_routes
import ./gateway_routes
import ./idempotency
import ./privacy
import ./state { database, State }

// A client moves only by a use in a report, so no other route or job may make one up.
claim never uses State.take_report except [gateway_routes.report_uses]

fn add_routes(edit router: http.Router<Text>) {
  accounts.add_routes(edit router)
  credential_routes.add_routes(edit router)
  client_routes.add_routes(edit router)
  gateway_routes.add_routes(edit router)
  router.health("/healthz", () => true)
}

fn sign_in(request: http.SignInRequest) -> auth.SignIn<Text> {
  members.identify_caller(request, database.members())
}

// HOSTS lists the names that the server answers to, DATA is the folder for its data, and JOIN_CODE
// is what a new owner has to send, if it's set.
fn main() { serve(idempotency.max_keys_per_caller) }

// This is apart from `main` only so that few_keys.tests can run the server with a smaller limit.
pub fn serve(max_keys: Int) {
  system.private_file_modes()  // so that this machine's other users can't read what it saves
  host = settings.host("HOST") else "127.0.0.1"
  port = settings.port("PORT") else 8080

  http_config = http.Config {
    max_body: 65_536,
    // Reports are saved one at a time, and one that's refused for its wait may lose a slip. Setting
    // this on their route alone would let more run at once than fit in memory.
    time_limit: 1h,
    // A repeated sweep gets its first reply: up to 10,000 names, of 1,200 bytes each when escaped.
    max_kept_response: 12 << 20,
    logged_params: ["id"],  // The log shows each write's :id, so it mustn't be a secret.
  }

  // Check the settings first, since opening the data may upgrade it, and that can't be undone.
  http_config.validate(host)
  join_code = accounts.JoinCode.from_env()
  options = saved_state.Options { max_idempotency_keys_per_caller: max_keys }
  with saved_state.Store = database.open(options), settings.Given = settings.give(join_code) {
    // The gateways' minute begins only now, since opening the data can take a while.
    database.change(rules.no_caller(), (state, tx) => {
      tx.allow_when_full()
      state.start_run(tx.now)
    })

    // Up to four cores serve requests. They share what's provided above, and each has its own
    // copy of anything that's created inside this call.
    cores.each(config.core_count(port), _ => {
      http.serve(
        host,
        port,
        http_config,
        sign_in,
        http.coded_errors,
        add_routes,
        store: database.upkeep(),
      )
    })
  }
}
