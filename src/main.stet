// An evidence store for cotton certificates. NOTES.md lists the rules that must always hold, and
// README.md says what checks each one.
import cores
import settings
import system
import server/attachments
import server/auth
import server/config
import server/http
import server/members
import server/saved_state
import ./accounts
import ./audit_routes
import ./evidence
import ./ledger
import ./order_routes
import ./privacy
import ./state { database }
import ./upload_routes

// No other route takes an alias out of a union.
claim never uses ledger.Ledger.remove_alias except [audit_routes.separate]

fn add_routes(edit router: http.Router<Text>) {
  accounts.add_routes(edit router)
  upload_routes.add_routes(edit router)
  order_routes.add_routes(edit router)
  evidence.add_routes(edit router)
  audit_routes.add_routes(edit router)
  router.health("/healthz", () => true)
}

fn sign_in(request: http.SignInRequest) -> auth.SignIn<Text> {
  members.identify_caller(request, database.members())
}

fn main() {
  system.private_file_modes()  // so that this machine's other users can't read what it saves
  host = settings.host("HOST") else "127.0.0.1"
  port = settings.port("PORT") else 8080
  http_config = http.Config { max_body: 65_536, logged_params: ["id"] }
  files = attachments.Options { max_bytes_per_owner: 10 << 30 }

  // Check the settings first, since opening the data may upgrade it, and that can't be undone.
  http_config.validate(host)
  with saved_state.Store = database.open(saved_state.Options { files }) {
    accounts.add_first_auditor()
    cores.each(config.core_count(port), _ => {
      http.serve(
        host,
        port,
        http_config,
        sign_in,
        http.coded_errors,
        add_routes,
        store: database.upkeep(),
      )
    })
  }
}
