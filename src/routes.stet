// The server's routes.
import server/backend
import server/http
import ./account
import ./account_mail
import ./belt
import ./bouts
import ./closures
import ./history
import ./holidays
import ./house_rules
import ./line
import ./news
import ./notices
import ./people
import ./players
import ./reminders
import ./requests
import ./reset
import ./results
import ./standings
import ./state { database }

pub fn config() -> http.Config {
  http.Config {
    logged_params: ["id"],  // The log shows each mutation's id, so it mustn't be a secret.
  }
}

// A file's add_routes serves its queries and mutations.
pub fn add(edit router: backend.Router) {
  account.add_routes(edit router)
  belt.add_routes(edit router)
  bouts.add_routes(edit router)
  closures.add_routes(edit router)
  history.add_routes(edit router)
  holidays.add_routes(edit router)
  house_rules.add_routes(edit router)
  line.add_routes(edit router)
  news.add_routes(edit router)
  people.add_routes(edit router)
  players.add_routes(edit router)
  reminders.add_routes(edit router)
  requests.add_routes(edit router)
  reset.add_routes(edit router)
  results.add_routes(edit router)
  standings.add_routes(edit router)
  backend.add_sign_out(edit router, database)
  router.background(() => account_mail.send_codes(database))
  router.background(() => account_mail.send_links(database))
  router.background(() => notices.deliver_all())
  router.background(() => reminders.hold_rounds())
  router.background(() => reminders.deliver_all())
}

// Says who sent each request.
pub fn identify(request: backend.Credentials) -> backend.Identity {
  backend.identify(request, database.members())
}
