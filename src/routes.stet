// The server's routes.
import server/backend
import server/http
import ./account
import ./account_mail
import ./decisions
import ./leavers
import ./notices
import ./overview
import ./people
import ./problems
import ./reset
import ./roll_up
import ./state { database }

pub fn config() -> http.Config {
  http.Config {
    logged_params: ["id"],  // The log shows each mutation's id, so it mustn't be a secret.
  }
}

// A file's add_routes serves its queries and mutations.
pub fn add(edit router: backend.Router) {
  account.add_routes(edit router)
  decisions.add_routes(edit router)
  leavers.add_routes(edit router)
  overview.add_routes(edit router)
  people.add_routes(edit router)
  problems.add_routes(edit router)
  reset.add_routes(edit router)
  roll_up.add_routes(edit router)
  backend.add_sign_out(edit router, database)
  router.background(() => account_mail.send_links(database))
  router.background(() => notices.send_queued())
  router.background(() => notices.remind_on_mondays())
}

// Says who sent each request.
pub fn identify(request: backend.Credentials) -> backend.Identity {
  backend.identify(request, database.members())
}
