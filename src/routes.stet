// The server's routes.
import server/backend
import server/http
import ./account
import ./account_mail
import ./board
import ./decisions
import ./desk
import ./finds
import ./handovers
import ./items
import ./matches
import ./people
import ./places
import ./register
import ./reports
import ./reset
import ./rulings
import ./shelf
import ./state { database }
import ./sweep_lists
import ./sweeps
import ./things

// Everyone who can sign in works at the resort, so there's no limit on one person's calls.
pub fn config() -> http.Config {
  http.Config {
    logged_params: ["id"],  // The log shows each mutation's id, so it mustn't be a secret.
  }
}

// A file's add_routes serves its queries and mutations.
pub fn add(edit router: backend.Router) {
  account.add_routes(edit router)
  board.add_routes(edit router)
  decisions.add_routes(edit router)
  desk.add_routes(edit router)
  finds.add_routes(edit router)
  handovers.add_routes(edit router)
  items.add_routes(edit router)
  matches.add_routes(edit router)
  people.add_routes(edit router)
  places.add_routes(edit router)
  register.add_routes(edit router)
  reports.add_routes(edit router)
  reset.add_routes(edit router)
  rulings.add_routes(edit router)
  shelf.add_routes(edit router)
  sweep_lists.add_routes(edit router)
  sweeps.add_routes(edit router)
  things.add_routes(edit router)
  backend.add_sign_out(edit router, database)
  router.background(() => account_mail.send_links(database))
}

// Says who sent each request.
pub fn identify(request: backend.Credentials) -> backend.Identity {
  backend.identify(request, database.members())
}
