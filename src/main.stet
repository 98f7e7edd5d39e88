// Signature Authority Lookback records who may sign which test reports, and traces what has to be
// signed again when that authority is withdrawn retroactively. NOTES.md lists its rules.
//
// Routes: accounts, decisions, reports, signing, correction_routes and audit, which has the
// lookback and the plan. access says who may call them, queries lists their parameters, as_of_query
// settles the time that one asks about, and budgets says what the largest may use.
//
// Logic, as pure functions: authority, support, corrections, citations, lookback and plan.
//
// Storage: state holds the records, and its part store_rules checks each change to them. knowledge
// reads them as of a time, with the help of tables.
//
// Proofs, which never run: records and plan_terms define the terms that claims use, record_lemmas
// and chain_lemmas reason about them, and safeguards shows that corrections do no harm.

import cores
import settings
import system
import server/auth
import server/config
import server/http
import server/members
import server/saved_state
import ./access
import ./accounts
import ./audit
import ./correction_routes
import ./decisions
import ./queries
import ./reports
import ./safeguards
import ./signing
import ./state { database }

fn add_routes(edit router: http.Router<Text>) {
  accounts.add_routes(edit router)
  decisions.add_routes(edit router)
  reports.add_routes(edit router)
  signing.add_routes(edit router)
  correction_routes.add_routes(edit router)
  audit.add_routes(edit router)
  router.health("/healthz", () => true)
}

fn sign_in(request: http.SignInRequest) -> auth.SignIn<Text> {
  members.identify_caller(request, database.members())
}

fn main() {
  system.private_file_modes()  // so that this machine's other users can't read what it saves
  host = settings.host("HOST") else "127.0.0.1"
  port = settings.port("PORT") else 8080
  http_config = http.Config {
    max_body: 65_536,
    staff_role: access.manager_rank,
    // A reply is held until it's read, so this limits the memory that one account can tie up.
    calls_per_tenant: 32,
  }

  // Check the settings first, since opening the data may upgrade it, and that can't be undone.
  http_config.validate(host)
  with saved_state.Store = database.open() {
    members.add_admin_from_env("ADMIN_NAME", "ADMIN_PASSWORD", database, access.admin_rank)
    cores.each(config.core_count(port), _ => {
      http.serve(
        host,
        port,
        http_config,
        sign_in,
        http.coded_errors,
        add_routes,
        store: database.upkeep(),
        order: queries.RefuseUnknown {},
      )
    })
  }
}
