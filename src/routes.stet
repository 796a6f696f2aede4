// The server's routes.
import server/backend
import server/http
import ./account
import ./account_mail
import ./cover
import ./door_list
import ./history
import ./lineups
import ./mailing
import ./notices
import ./parties
import ./agenda
import ./board
import ./by_phone
import ./clerks
import ./counts
import ./reasons
import ./reset
import ./retiring
import ./roster
import ./seats
import ./sign_ins
import ./state { database }
import ./undoing

// To keep one user from filling the server, add `calls_per_tenant` (`stet doc OVERLOAD`).
pub fn config() -> http.Config {
  http.Config {
    logged_params: ["id"],  // The log shows each mutation's id, so it mustn't be a secret.
  }
}

// A file's add_routes serves its queries and mutations.
pub fn add(edit router: backend.Router) {
  account.add_routes(edit router)
  counts.add_routes(edit router)
  cover.add_routes(edit router)
  door_list.add_routes(edit router)
  history.add_routes(edit router)
  lineups.add_routes(edit router)
  notices.add_routes(edit router)
  parties.add_routes(edit router)
  agenda.add_routes(edit router)
  board.add_routes(edit router)
  by_phone.add_routes(edit router)
  clerks.add_routes(edit router)
  reset.add_routes(edit router)
  retiring.add_routes(edit router)
  roster.add_routes(edit router)
  seats.add_routes(edit router)
  sign_ins.add_routes(edit router)
  undoing.add_routes(edit router)
  backend.add_sign_out(edit router, database)
  router.background(() => account_mail.send_links(database))
  router.background(() => mailing.send_letters())
  router.background(() => reasons.keep_deleting())
  router.background(() => undoing.keep_forgetting())
}

// Says who sent each request.
pub fn identify(request: backend.Credentials) -> backend.Identity {
  backend.identify(request, database.members())
}
