// The server's routes.
import server/backend
import server/http
import ./account
import ./account_mail
import ./amendments
import ./fieldwork
import ./history
import ./letters
import ./mailings
import ./nests
import ./outbox
import ./overview
import ./people
import ./renewals
import ./reset
import ./sending
import ./sponsors
import ./sponsorships
import ./state { database }
import ./story

pub fn config() -> http.Config {
  http.Config {
    logged_params: ["id"],  // The log shows each mutation's id, so it mustn't be a secret.
  }
}

// A file's add_routes serves its queries and mutations.
pub fn add(edit router: backend.Router) {
  account.add_routes(edit router)
  amendments.add_routes(edit router)
  fieldwork.add_routes(edit router)
  history.add_routes(edit router)
  letters.add_routes(edit router)
  nests.add_routes(edit router)
  overview.add_routes(edit router)
  people.add_routes(edit router)
  renewals.add_routes(edit router)
  reset.add_routes(edit router)
  sponsors.add_routes(edit router)
  sponsorships.add_routes(edit router)
  story.add_routes(edit router)

  // Each of these may handle 1,500 whole stories at once.
  router.with(http.Options { memory: 1 << 30 }, group => {
    mailings.add_routes(edit group)
    outbox.add_routes(edit group)
    sending.add_routes(edit group)
  })

  backend.add_sign_out(edit router, database)
  router.background(() => account_mail.send_links(database))
}

// Says who sent each request.
pub fn identify(request: backend.Credentials) -> backend.Identity {
  backend.identify(request, database.members())
}
