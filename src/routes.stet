// The server's routes.
import server/backend
import server/http
import ./account
import ./account_mail
import ./campgrounds
import ./cases
import ./claims
import ./decisions
import ./desk
import ./finds
import ./news
import ./people
import ./reports
import ./reset
import ./searches
import ./shipping
import ./state { database }
import ./suggestions

// To keep one user from filling the server, add `calls_per_tenant` (`stet doc OVERLOAD`).
pub fn config() -> http.Config {
  http.Config {
    logged_params: ["id"],  // The log shows each mutation's id, so it mustn't be a secret.
  }
}

// A file's add_routes serves its queries and mutations.
pub fn add(edit router: backend.Router) {
  account.add_routes(edit router)
  campgrounds.add_routes(edit router)
  cases.add_routes(edit router)
  claims.add_routes(edit router)
  decisions.add_routes(edit router)
  desk.add_routes(edit router)
  finds.add_routes(edit router)
  people.add_routes(edit router)
  reports.add_routes(edit router)
  reset.add_routes(edit router)
  searches.add_routes(edit router)
  shipping.add_routes(edit router)
  suggestions.add_routes(edit router)
  backend.add_sign_out(edit router, database)
  router.background(() => account_mail.send_codes(database))
  router.background(() => account_mail.send_links(database))
  router.background(() => news.send_queued())
  router.background(() => news.queue_reminders())
}

// Says who sent each request.
pub fn identify(request: backend.Credentials) -> backend.Identity {
  backend.identify(request, database.members())
}
