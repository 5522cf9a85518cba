// The server's routes.
import server/backend
import server/http
import ./account
import ./account_mail
import ./answering
import ./board
import ./discussion
import ./history
import ./news
import ./people
import ./posting
import ./reading
import ./record
import ./record_download
import ./reminders
import ./reset
import ./results
import ./roster
import ./sharing
import ./state { database }
import ./teams
import ./upkeep

// To keep one user from filling the server, add `calls_per_tenant` (`stet doc OVERLOAD`).
pub fn config() -> http.Config {
  http.Config {
    logged_params: ["id"],  // The log shows each mutation's id, so it mustn't be a secret.
  }
}

// A file's add_routes serves its queries and mutations.
pub fn add(edit router: backend.Router) {
  account.add_routes(edit router)
  answering.add_routes(edit router)
  board.add_routes(edit router)
  discussion.add_routes(edit router)
  history.add_routes(edit router)
  news.add_routes(edit router)
  people.add_routes(edit router)
  posting.add_routes(edit router)
  reading.add_routes(edit router)
  record.add_routes(edit router)
  record_download.add_route(edit router)
  reminders.add_routes(edit router)
  reset.add_routes(edit router)
  results.add_routes(edit router)
  roster.add_routes(edit router)
  sharing.add_routes(edit router)
  teams.add_routes(edit router)
  upkeep.add_routes(edit router)
  backend.add_sign_out(edit router, database)
  router.background(() => reminders.deliver())
  router.background(() => account_mail.send_links(database))
}

// Says who sent each request.
pub fn identify(request: backend.Credentials) -> backend.Identity {
  backend.identify(request, database.members())
}
