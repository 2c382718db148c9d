// The server's routes.
import server/backend
import server/http
import ./account
import ./account_mail
import ./assigning
import ./claiming
import ./closing
import ./dealing
import ./disabled_dealers
import ./downloads
import ./history
import ./home
import ./nights
import ./notices
import ./people
import ./reminders
import ./reset
import ./sales
import ./scoring
import ./seasons
import ./standings
import ./state { database }
import ./wishes

// Nothing limits how fast an account may call. To do that, add `calls_per_tenant_per_second`.
pub fn config() -> http.Config {
  http.Config {
    logged_params: ["id"],  // The log shows each mutation's id, so it mustn't be a secret.
  }
}

// A file's add_routes serves its queries and mutations.
pub fn add(edit router: backend.Router) {
  account.add_routes(edit router)
  assigning.add_routes(edit router)
  claiming.add_routes(edit router)
  closing.add_routes(edit router)
  dealing.add_routes(edit router)
  disabled_dealers.add_routes(edit router)
  history.add_routes(edit router)
  home.add_routes(edit router)
  nights.add_routes(edit router)
  people.add_routes(edit router)
  reminders.add_routes(edit router)
  reset.add_routes(edit router)
  sales.add_routes(edit router)
  scoring.add_routes(edit router)
  seasons.add_routes(edit router)
  standings.add_routes(edit router)
  wishes.add_routes(edit router)
  downloads.add_downloads(edit router)
  backend.add_sign_out(edit router, database)
  router.background(() => account_mail.send_links(database))
  router.background(() => dealing.deal_when_due())
  router.background(() => notices.send_all())
}

// Says who sent each request.
pub fn identify(request: backend.Credentials) -> backend.Identity {
  backend.identify(request, database.members())
}
