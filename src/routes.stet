// The server's routes.
import server/backend
import server/http
import ./account
import ./account_mail
import ./calendar
import ./days_off
import ./diaries
import ./extras
import ./history
import ./horses
import ./news
import ./news_mail
import ./people
import ./proposals
import ./reset
import ./state { database }
import ./statement

// To keep one user from filling the server, add `calls_per_tenant` (`stet doc OVERLOAD`).
pub fn config() -> http.Config {
  http.Config {
    logged_params: ["id"],  // The log shows each mutation's id, so it mustn't be a secret.
  }
}

// A file's add_routes serves its queries and mutations.
pub fn add(edit router: backend.Router) {
  account.add_routes(edit router)
  calendar.add_routes(edit router)
  days_off.add_routes(edit router)
  diaries.add_routes(edit router)
  extras.add_routes(edit router)
  history.add_routes(edit router)
  horses.add_routes(edit router)
  news.add_routes(edit router)
  people.add_routes(edit router)
  proposals.add_routes(edit router)
  reset.add_routes(edit router)
  statement.add_routes(edit router)
  backend.add_sign_out(edit router, database)
  router.background(() => account_mail.send_codes(database))
  router.background(() => account_mail.send_links(database))
  router.background(() => calendar.follow_clock())
  router.background(() => news_mail.send_queued())
}

// Says who sent each request.
pub fn identify(request: backend.Credentials) -> backend.Identity {
  backend.identify(request, database.members())
}
