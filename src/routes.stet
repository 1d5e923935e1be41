// The server's routes.
import server/backend
import server/http
import ./account
import ./account_mail
import ./appointments
import ./booking
import ./call_mail
import ./hours
import ./people
import ./preferences
import ./report
import ./reset
import ./state { database }
import ./team
import ./time_off

// allowance.stet limits what a customer can save. To limit their other requests too, add
// `calls_per_tenant`.
pub fn config() -> http.Config {
  http.Config {
    logged_params: ["id"],  // The log shows each mutation's id, so it mustn't be a secret.
  }
}

// A file's add_routes serves its queries and mutations.
pub fn add(edit router: backend.Router) {
  account.add_routes(edit router)
  appointments.add_routes(edit router)
  booking.add_routes(edit router)
  hours.add_routes(edit router)
  people.add_routes(edit router)
  preferences.add_routes(edit router)
  report.add_routes(edit router)
  reset.add_routes(edit router)
  team.add_routes(edit router)
  time_off.add_routes(edit router)
  backend.add_sign_out(edit router, database)
  router.background(() => account_mail.send_codes(database))
  router.background(() => account_mail.send_links(database))
  router.background(() => call_mail.send_queued())
}

// Says who sent each request.
pub fn identify(request: backend.Credentials) -> backend.Identity {
  backend.identify(request, database.members())
}
