// The server's routes.
import server/backend
import server/http
import ./account
import ./account_mail
import ./archive
import ./complaints
import ./conversations
import ./going_back
import ./library
import ./own_conversations
import ./people
import ./ranking
import ./report
import ./reset
import ./state { database }
import ./verdicts
import ./writing

// To keep one user from filling the server, add `calls_per_tenant` (`stet doc OVERLOAD`).
pub fn config() -> http.Config {
  http.Config {
    logged_params: ["id"],  // The log shows each mutation's id, so it mustn't be a secret.
  }
}

// A file's add_routes serves its queries and mutations.
pub fn add(edit router: backend.Router) {
  account.add_routes(edit router)
  archive.add_routes(edit router)
  complaints.add_routes(edit router)
  conversations.add_routes(edit router)
  going_back.add_routes(edit router)
  library.add_routes(edit router)
  own_conversations.add_routes(edit router)
  people.add_routes(edit router)
  ranking.add_routes(edit router)
  report.add_routes(edit router)
  reset.add_routes(edit router)
  verdicts.add_routes(edit router)
  writing.add_routes(edit router)
  backend.add_sign_out(edit router, database)
  router.background(() => account_mail.send_codes(database))
  router.background(() => account_mail.send_links(database))
}

// Says who sent each request.
pub fn identify(request: backend.Credentials) -> backend.Identity {
  backend.identify(request, database.members())
}
