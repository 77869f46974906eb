// The server's routes.
import server/backend
import server/http
import ./account
import ./account_mail
import ./baselines
import ./forecasts
import ./history
import ./notices
import ./people
import ./projects
import ./questions
import ./reminders
import ./reset
import ./state { database }

pub fn config() -> http.Config {
  http.Config {
    logged_params: ["id"],  // The log shows each mutation's id, so it mustn't be a secret.
  }
}

// A file's add_routes serves its queries and mutations.
pub fn add(edit router: backend.Router) {
  account.add_routes(edit router)
  baselines.add_routes(edit router)
  forecasts.add_routes(edit router)
  history.add_routes(edit router)
  people.add_routes(edit router)
  projects.add_routes(edit router)
  questions.add_routes(edit router)
  reset.add_routes(edit router)
  backend.add_sign_out(edit router, database)
  router.background(() => account_mail.send_links(database))
  router.background(() => notices.send_all())
  router.background(() => reminders.send_when_due())
}

// Says who sent each request.
pub fn identify(request: backend.Credentials) -> backend.Identity {
  backend.identify(request, database.members())
}
