// The server's routes.
import server/backend
import server/http
import ./acceptances
import ./account
import ./account_mail
import ./approvals
import ./corrections
import ./declarations
import ./formats
import ./history
import ./kinds
import ./overview
import ./people
import ./releases
import ./reset
import ./state { database }
import ./withdrawals

// To keep one user from filling the server, add `calls_per_tenant` (`stet doc OVERLOAD`).
pub fn config() -> http.Config {
  http.Config {
    logged_params: ["id"],  // The log shows each mutation's id, so it mustn't be a secret.
  }
}

// A file's add_routes serves its queries and mutations.
pub fn add(edit router: backend.Router) {
  add_acceptance_route(edit router)
  account.add_routes(edit router)
  add_approval_route(edit router)
  corrections.add_routes(edit router)
  add_declaration_routes(edit router)
  formats.add_routes(edit router)
  history.add_routes(edit router)
  kinds.add_routes(edit router)
  overview.add_routes(edit router)
  people.add_routes(edit router)
  releases.add_routes(edit router)
  reset.add_routes(edit router)
  add_withdrawal_route(edit router)
  backend.add_sign_out(edit router, database)
  router.background(() => account_mail.send_links(database))
}

fn add_approval_route(edit router: backend.Router) {
  // A second export in that file could hand `approve` a review of its own making.
  claim http.Router.adds.calls.size <= 1

  approvals.add_routes(edit router)
}

// The same goes for a manager's decisions, and the effects that they saw.
fn add_acceptance_route(edit router: backend.Router) {
  claim http.Router.adds.calls.size <= 1

  acceptances.add_routes(edit router)
}

fn add_withdrawal_route(edit router: backend.Router) {
  claim http.Router.adds.calls.size <= 1

  withdrawals.add_routes(edit router)
}

// A third export in that file could choose a correction for a draft by itself.
fn add_declaration_routes(edit router: backend.Router) {
  claim http.Router.adds.calls.size <= 2

  declarations.add_routes(edit router)
}

// Says who sent each request.
pub fn identify(request: backend.Credentials) -> backend.Identity {
  backend.identify(request, database.members())
}
