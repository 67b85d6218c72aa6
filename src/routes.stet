// The server's routes.
import server/backend
import server/http
import ./account
import ./account_mail
import ./approvals
import ./desk
import ./greetings
import ./joins
import ./lines
import ./on_air
import ./orders
import ./payments
import ./people
import ./rebooking
import ./reset
import ./schedule
import ./state { database }
import ./studio

// To keep one user from filling the server, add `calls_per_tenant` (`stet doc OVERLOAD`).
pub fn config() -> http.Config {
  http.Config {
    logged_params: ["id"],  // The log shows each mutation's id, so it mustn't be a secret.
  }
}

// A file's add_routes serves its queries and mutations.
pub fn add(edit router: backend.Router) {
  account.add_routes(edit router)
  approvals.add_routes(edit router)
  desk.add_routes(edit router)
  greetings.add_routes(edit router)
  joins.add_routes(edit router)
  lines.add_routes(edit router)
  on_air.add_routes(edit router)
  orders.add_routes(edit router)
  payments.add_routes(edit router)
  people.add_routes(edit router)
  rebooking.add_routes(edit router)
  reset.add_routes(edit router)
  schedule.add_routes(edit router)
  studio.add_routes(edit router)
  backend.add_sign_out(edit router, database)
  router.background(() => account_mail.send_codes(database))
  router.background(() => account_mail.send_links(database))
}

// Says who sent each request.
pub fn identify(request: backend.Credentials) -> backend.Identity {
  backend.identify(request, database.members())
}
