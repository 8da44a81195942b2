// The server's routes.
import server/backend
import server/http
import server/jobs
import ./account
import ./account_mail
import ./alerts
import ./board
import ./conversations
import ./homes
import ./paths
import ./people
import ./posts
import ./replies
import ./reset
import ./residents
import ./state { database }
import ./street_map

// To keep one user from filling the server, add `calls_per_tenant` (`stet doc http.Config`).
pub fn config() -> http.Config {
  http.Config {
    logged_params: ["id"],  // The log shows each mutation's id, so it mustn't be a secret.
  }
}

// A file's add_routes serves its queries and mutations.
pub fn add(edit router: backend.Router) {
  account.add_routes(edit router)
  alerts.add_routes(edit router)
  board.add_routes(edit router)
  conversations.add_routes(edit router)
  homes.add_routes(edit router)
  paths.add_routes(edit router)
  people.add_routes(edit router)
  posts.add_routes(edit router)
  replies.add_routes(edit router)
  reset.add_routes(edit router)
  residents.add_routes(edit router)
  street_map.add_routes(edit router)
  backend.add_sign_out(edit router, database)
  router.background(
    () => jobs.when_due(database, db => db.posts.times(it => it.expiry), posts.expire)
  )
  router.background(() => account_mail.send_codes(database))
  router.background(() => account_mail.send_links(database))
  alerts.add_senders(edit router)
}

// Says who sent each request.
pub fn identify(request: backend.Credentials) -> backend.Identity {
  backend.identify(request, database.members())
}
