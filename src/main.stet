// A county's registry of parcels and their subdivisions. Any number of copies can share the
// database. NOTES.md has the rules that must always hold, and README.md says what's proved.

import cores
import settings
import system
import server/account
import server/config
import server/db { Db }
import server/http
import server/members
import server/members_sql
import server/session
import server/session_sql
import ./access { Role }
import ./accounts
import ./approvals
import ./county
import ./database
import ./filings
import ./holds
import ./limits
import ./lineage
import ./parcels
import ./refusal
import ./rejections
import ./reports
import ./search
import ./submissions

fn add_routes(edit router: http.Router<Text>) {
  accounts.add_routes(edit router)
  parcels.add_routes(edit router)
  filings.add_routes(edit router)
  submissions.add_routes(edit router)
  reports.add_routes(edit router)
  approvals.add_routes(edit router)
  rejections.add_routes(edit router)
  holds.add_routes(edit router)
  search.add_routes(edit router)
  lineage.add_routes(edit router)
  router.health("/healthz", () => true)
}

// HOSTS lists the names that the server answers to, and DATABASE_URL names the database.
fn main() {
  system.private_file_modes()  // so that this machine's other users can't read what it saves
  host = settings.host("HOST") else "127.0.0.1"
  port = settings.port("PORT") else 8080
  rules = county.read_rules()
  http_config = http.Config { max_body: 65_536, staff_role: Int(Role.clerk) }

  // Check the settings first, since a migration can't be undone.
  http_config.validate(host)
  account.reserve_hash_memory()
  session.bearer_only()

  // Transactions behave as if they ran one at a time, across all copies of the server. So what a
  // handler has checked is still true when it commits.
  var opened = db.open_from_settings(db.all_serializable())
  opened.idle_transaction_timeout = limits.max_pause_in_transaction
  opened.migrate<database.Migrations>()

  with Db = opened {
    role = Int(Role.registrar)
    members.add_admin_from_env("REGISTRAR_NAME", "REGISTRAR_PASSWORD", database.accounts, role)
  }

  cores.each(config.core_count(port), _ => {
    with Db = opened,
        session.Sessions = session_sql.in_db(),
        settings.Given = settings.give(rules) {
      http.serve(
        host,
        port,
        http_config,
        request => members_sql.identify_caller(request, database.accounts),
        refusal.reply,
        add_routes,
      )
    }
  })
}
