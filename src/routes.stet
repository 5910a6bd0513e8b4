// The server's routes.
import server/backend
import server/http
import ./absences
import ./account
import ./account_mail
import ./answer_mail
import ./answers
import ./calendar
import ./centers
import ./children
import ./closures
import ./desk
import ./people
import ./requests
import ./reset
import ./roll
import ./rooms
import ./sample
import ./schedule_mail
import ./state { database }
import ./warnings
import ./week

// To keep one user from filling the server, add `calls_per_tenant` (`stet doc OVERLOAD`).
pub fn config() -> http.Config {
  http.Config {
    logged_params: ["id"],  // The log shows each mutation's id, so it mustn't be a secret.
  }
}

// A file's add_routes serves its queries and mutations.
pub fn add(edit router: backend.Router) {
  absences.add_routes(edit router)
  account.add_routes(edit router)
  answers.add_routes(edit router)
  calendar.add_routes(edit router)
  centers.add_routes(edit router)
  children.add_routes(edit router)
  closures.add_routes(edit router)
  desk.add_routes(edit router)
  people.add_routes(edit router)
  requests.add_routes(edit router)
  reset.add_routes(edit router)
  roll.add_routes(edit router)
  rooms.add_routes(edit router)
  sample.add_routes(edit router)
  warnings.add_routes(edit router)
  week.add_routes(edit router)
  backend.add_sign_out(edit router, database)
  router.background(() => account_mail.send_codes(database))
  router.background(() => account_mail.send_links(database))
  router.background(() => answer_mail.send_queued())
  router.background(() => schedule_mail.send_queued())
}

// Says who sent each request.
pub fn identify(request: backend.Credentials) -> backend.Identity {
  backend.identify(request, database.members())
}
