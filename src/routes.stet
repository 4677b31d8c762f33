// The server's routes.
import server/backend
import server/http
import server/jobs
import ./account
import ./account_mail
import ./businesses
import ./corrections
import ./directory
import ./listings
import ./merging
import ./neighbors
import ./people
import ./profiles
import ./recommendations
import ./requests
import ./reset
import ./reviews
import ./state { database }

// To keep one user from filling the server, add `calls_per_tenant` (`stet doc OVERLOAD`).
pub fn config() -> http.Config {
  http.Config {
    logged_params: ["id"],  // The log shows each mutation's id, so it mustn't be a secret.
  }
}

// A file's add_routes serves its queries and mutations.
pub fn add(edit router: backend.Router) {
  account.add_routes(edit router)
  businesses.add_routes(edit router)
  corrections.add_routes(edit router)
  directory.add_routes(edit router)
  listings.add_routes(edit router)
  merging.add_routes(edit router)
  neighbors.add_routes(edit router)
  people.add_routes(edit router)
  profiles.add_routes(edit router)
  recommendations.add_routes(edit router)
  requests.add_routes(edit router)
  reset.add_routes(edit router)
  reviews.add_routes(edit router)
  backend.add_sign_out(edit router, database)
  router.background(() => account_mail.send_codes(database))
  router.background(() => account_mail.send_links(database))
  router.background(() => {
    jobs.when_due(database, db => db.requests.times(it => it.expires_at), requests.close_expired)
  })
}

// Says who sent each request.
pub fn identify(request: backend.Credentials) -> backend.Identity {
  backend.identify(request, database.members())
}
