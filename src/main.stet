// A service that guides an accessibility audit by component. NOTES.md lists the rules that must
// always hold, and README.md says how each is checked.

import cores
import settings
import system
import server/auth
import server/config
import server/http
import server/members
import server/private_rows
import server/saved_state
import ./access
import ./agency { Agency }
import ./routes/accounts
import ./routes/audits
import ./routes/guide
import ./routes/report
import ./routes/results
import ./routes/setup
import ./state { database }

// An audit's private rows can only be read for someone who has been admitted to that audit.
claim never uses private_rows.read_as except [access.admit, access.admit_writer]
claim never uses private_rows.Private.read_for_index except [state.AuditIndexes.add_keys]

fn add_routes(edit router: http.Router<Text>) {
  accounts.add_routes(edit router)
  audits.add_routes(edit router)
  setup.add_routes(edit router)
  results.add_routes(edit router)

  // These read a whole audit, which at the largest size takes seconds and hundreds of megabytes.
  router.with(http.Options { slow: :finish, memory: 1 << 30 }, group => {
    guide.add_routes(edit group)
    report.add_routes(edit group)
  })

  router.health("/healthz", () => true)
}

fn sign_in(request: http.SignInRequest) -> auth.SignIn<Text> {
  members.identify_caller(request, database.members())
}

fn main() {
  system.private_file_modes()  // so that this machine's other users can't read what it saves
  host = settings.host("HOST") else "127.0.0.1"
  port = settings.port("PORT") else 8080
  http_config = http.Config { max_body: 65_536, logged_params: ["audit"] }

  // Check the settings first, since opening the data may upgrade it, and that can't be undone.
  http_config.validate(host)
  the_agency = Agency.from_settings()
  with saved_state.Store = database.open(), settings.Given = settings.give(the_agency) {
    cores.each(config.core_count(port), _ => {
      http.serve(
        host,
        port,
        http_config,
        sign_in,
        http.coded_errors,
        add_routes,
        store: database.upkeep(),
      )
    })
  }
}
