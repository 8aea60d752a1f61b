// The server's routes.
import server/backend
import server/http
import ./account
import ./account_mail
import ./area
import ./branches
import ./chasing
import ./comparison
import ./overview
import ./people
import ./reminder_mail
import ./reset
import ./returns
import ./review
import ./state { database }

// Calls aren't limited per account, since everyone is invited and can be disabled.
pub fn config() -> http.Config {
  http.Config {
    logged_params: ["id"],  // The log shows each mutation's id, so it mustn't be a secret.
  }
}

// A file's add_routes serves its queries and mutations.
pub fn add(edit router: backend.Router) {
  account.add_routes(edit router)
  area.add_routes(edit router)
  branches.add_routes(edit router)
  chasing.add_routes(edit router)
  comparison.add_routes(edit router)
  overview.add_routes(edit router)
  people.add_routes(edit router)
  reset.add_routes(edit router)
  returns.add_routes(edit router)
  review.add_routes(edit router)
  backend.add_sign_out(edit router, database)
  router.background(() => account_mail.send_links(database))
  router.background(() => reminder_mail.send_queued())
}

// Says who sent each request.
pub fn identify(request: backend.Credentials) -> backend.Identity {
  backend.identify(request, database.members())
}
