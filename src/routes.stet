// The server's routes.
import server/backend
import server/http
import server/verbs { Verbs }
import ./account
import ./account_mail
import ./awards
import ./comparing
import ./drawings
import ./giving_up
import ./handoffs
import ./lists
import ./notices
import ./offers
import ./parts
import ./people
import ./profiles
import ./quoting
import ./reopening
import ./reset
import ./state { database }
import ./whereabouts

// To keep one user from filling the server, add `calls_per_tenant` (`stet doc OVERLOAD`).
pub fn config() -> http.Config {
  http.Config {
    logged_params: ["id"],  // The log shows each mutation's id, so it mustn't be a secret.
  }
}

// A file's add_routes serves its queries and mutations.
pub fn add(edit router: backend.Router) {
  account.add_routes(edit router)
  awards.add_routes(edit router)
  comparing.add_routes(edit router)
  drawings.add_routes(edit router)
  router.stream("GET /drawings/:part_id/:id", drawings.send)
  giving_up.add_routes(edit router)
  handoffs.add_routes(edit router)
  lists.add_routes(edit router)
  notices.add_routes(edit router)
  offers.add_routes(edit router)
  parts.add_routes(edit router)
  people.add_routes(edit router)
  profiles.add_routes(edit router)
  quoting.add_routes(edit router)
  reopening.add_routes(edit router)
  reset.add_routes(edit router)
  whereabouts.add_routes(edit router)
  backend.add_sign_out(edit router, database)
  router.background(() => account_mail.send_codes(database))
  router.background(() => account_mail.send_links(database))
}

// Says who sent each request.
pub fn identify(request: backend.Credentials) -> backend.Identity {
  backend.identify(request, database.members())
}
