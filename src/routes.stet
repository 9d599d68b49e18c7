// The server's routes.
import server/backend
import server/http
import ./account
import ./account_mail
import ./corrections
import ./deals
import ./history
import ./loads
import ./nearby
import ./people
import ./phone_calls
import ./places
import ./prospects
import ./reset
import ./trips
import ./sales
import ./sample
import ./shippers
import ./state { database }

// To keep one user from filling the server, add `calls_per_tenant` (`stet doc OVERLOAD`).
pub fn config() -> http.Config {
  http.Config {
    logged_params: ["id"],  // The log shows each mutation's id, so it mustn't be a secret.
  }
}

// A file's add_routes serves its queries and mutations.
pub fn add(edit router: backend.Router) {
  account.add_routes(edit router)
  corrections.add_routes(edit router)
  deals.add_routes(edit router)
  history.add_routes(edit router)
  loads.add_routes(edit router)
  nearby.add_routes(edit router)
  people.add_routes(edit router)
  phone_calls.add_routes(edit router)
  places.add_routes(edit router)
  prospects.add_routes(edit router)
  reset.add_routes(edit router)
  sales.add_routes(edit router)
  sample.add_routes(edit router)
  shippers.add_routes(edit router)
  trips.add_routes(edit router)
  backend.add_sign_out(edit router, database)
  router.background(() => account_mail.send_codes(database))
  router.background(() => account_mail.send_links(database))
}

// Says who sent each request.
pub fn identify(request: backend.Credentials) -> backend.Identity {
  backend.identify(request, database.members())
}
