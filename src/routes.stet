// The server's routes.
import server/backend
import server/http
import ./account
import ./account_mail
import ./bookings
import ./field
import ./guest_book
import ./invitations
import ./people
import ./plans
import ./questionnaire
import ./reset
import ./state { database }
import ./stay_mail
import ./stays
import ./weekends

pub fn config() -> http.Config {
  http.Config {
    logged_params: ["id"],  // The log shows each mutation's id, so it mustn't be a secret.
  }
}

// A file's add_routes serves its queries and mutations.
pub fn add(edit router: backend.Router) {
  account.add_routes(edit router)
  bookings.add_routes(edit router)
  field.add_routes(edit router)
  guest_book.add_routes(edit router)
  people.add_routes(edit router)
  plans.add_routes(edit router)
  questionnaire.add_routes(edit router)
  reset.add_routes(edit router)
  stays.add_routes(edit router)
  weekends.add_routes(edit router)
  backend.add_sign_out(edit router, database)
  router.background(() => account_mail.send_codes(database))
  router.background(() => account_mail.send_links(database))
  router.background(() => invitations.renew_queued())
  router.background(() => stay_mail.send_queued())
}

// Says who sent each request.
pub fn identify(request: backend.Credentials) -> backend.Identity {
  backend.identify(request, database.members())
}
