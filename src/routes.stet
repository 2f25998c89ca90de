// The server's routes.
import server/backend
import server/http
import ./account
import ./account_mail
import ./addenda
import ./addendum_mail
import ./bill
import ./deciding
import ./download
import ./drafting
import ./filing
import ./importing
import ./measuring
import ./people
import ./preparing
import ./publishing
import ./queries
import ./reset
import ./review
import ./sample
import ./state { database }

// To keep one user from filling the server, add `calls_per_tenant` (`stet doc OVERLOAD`).
pub fn config() -> http.Config {
  http.Config {
    logged_params: ["id"],  // The log shows each mutation's id, so it mustn't be a secret.
  }
}

// A file's add_routes serves its queries and mutations.
pub fn add(edit router: backend.Router) {
  account.add_routes(edit router)
  addenda.add_routes(edit router)
  bill.add_routes(edit router)
  deciding.add_routes(edit router)
  download.add_route(edit router)
  drafting.add_routes(edit router)
  filing.add_routes(edit router)
  importing.add_routes(edit router)
  measuring.add_routes(edit router)
  people.add_routes(edit router)
  preparing.add_routes(edit router)
  publishing.add_routes(edit router)
  queries.add_routes(edit router)
  reset.add_routes(edit router)
  review.add_routes(edit router)
  sample.add_routes(edit router)
  backend.add_sign_out(edit router, database)
  router.background(() => account_mail.send_codes(database))
  router.background(() => account_mail.send_links(database))
  router.background(() => addendum_mail.send_all())
}

// Says who sent each request.
pub fn identify(request: backend.Credentials) -> backend.Identity {
  backend.identify(request, database.members())
}
