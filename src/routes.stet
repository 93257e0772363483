// The server's routes.
import server/backend
import server/http
import ./account
import ./account_mail
import ./balances
import ./directory
import ./home
import ./late
import ./notices
import ./people
import ./progress
import ./referrals
import ./reset
import ./sending
import ./state { database }
import ./suggestions
import ./unanswered

// To keep one user from filling the server, add `calls_per_tenant` (`stet doc OVERLOAD`).
pub fn config() -> http.Config {
  http.Config {
    logged_params: ["id"],  // The log shows each mutation's id, so it mustn't be a secret.
  }
}

// A file's add_routes serves its queries and mutations.
pub fn add(edit router: backend.Router) {
  account.add_routes(edit router)
  balances.add_routes(edit router)
  directory.add_routes(edit router)
  home.add_routes(edit router)
  late.add_routes(edit router)
  people.add_routes(edit router)
  progress.add_routes(edit router)
  referrals.add_routes(edit router)
  reset.add_routes(edit router)
  sending.add_routes(edit router)
  suggestions.add_routes(edit router)
  unanswered.add_routes(edit router)
  backend.add_sign_out(edit router, database)
  router.background(() => account_mail.send_codes(database))
  router.background(() => account_mail.send_links(database))
  router.background(() => late.watch_due_dates())
  router.background(() => notices.send_all())
}

// Says who sent each request.
pub fn identify(request: backend.Credentials) -> backend.Identity {
  backend.identify(request, database.members())
}
