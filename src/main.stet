// An HTTP service in which curators review the adduct and isotope assignments of metabolomics
// features. Any number of copies can share the database. NOTES.md lists what must always hold.

import cores
import settings
import system
import server/account
import server/config
import server/db { Db }
import server/http
import server/session
import server/session_sql
import ./accounts
import ./batches
import ./database
import ./feature_store
import ./importing
import ./review
import ./search
import ./sheet
import ./tolerance

// A feature is written only by its import, by a change that `Feature.apply` has accepted, or by an
// admin's correction of its batch's tolerance.
claim never uses Db.write except [
  batches.add_batch,
  feature_store.add,
  feature_store.update,
  tolerance.correct_tolerance,
]

// What each route asks of its caller. A new one has to be an admin's, until it's listed here.
spec fn entry_for(route: Str) -> http.Entry {
  match route {
    "POST /login" | "GET /healthz" => :nothing
    "POST /logout" | "PUT /password" => :credential
    "GET /batches" | "GET /batches/:batch_id/features"
      | "GET HEAD /batches/:batch_id/approved.csv" => :credential
    "GET /features/:id" | "PUT /features/:id/assignments" | "PUT /features/:id/status" =>
      :credential
    else => :staff
  }
}

fn add_routes(edit router: http.Router<Text>) {
  claim before http.Router.adds(_, route, _) { route.entry == entry_for(route.text) }

  accounts.add_routes(edit router)
  batches.add_routes(edit router)
  tolerance.add_routes(edit router)
  importing.add_routes(edit router)
  review.add_routes(edit router)
  search.add_routes(edit router)
  sheet.add_routes(edit router)
  router.health("/healthz", () => true)
}

// HOSTS lists the names that the server answers to, and DATABASE_URL names the database.
fn main() {
  system.private_file_modes()
  host = settings.host("HOST") else "127.0.0.1"
  port = settings.port("PORT") else 8080
  admin_rank = settings.int("ADMIN_RANK", accounts.min_admin_rank, accounts.max_admin_rank)
    else accounts.min_admin_rank
  http_config = http.Config {
    max_body: 65_536,
    staff_role: accounts.min_admin_rank,
    logged_params: ["id", "batch_id"],  // so that the log says who changed which feature
  }

  // Check the settings first, since a migration can't be undone.
  http_config.validate(host)
  session.bearer_only()
  account.reserve_hash_memory()

  // At this level, only the locks that batch_locks.stet describes keep writes apart.
  var opened = db.open_from_settings(db.all_read_committed())
  opened.migrate<database.Migrations>()
  with Db = opened { accounts.add_admin(admin_rank) }

  cores.each(config.core_count(port), _ => {
    with Db = opened, session.Sessions = session_sql.in_db() {
      http.serve(host, port, http_config, accounts.identify_caller, http.coded_errors, add_routes)
    }
  })
}
