// The server's routes.
import server/backend
import server/http
import server/jobs
import ./account
import ./areas
import ./drafts
import ./fix_list
import ./fixes
import ./follow_ups
import ./people
import ./predictions
import ./replies
import ./stages
import ./surveys
import ./visits
import ./waits
import ./state { database }

pub fn config() -> http.Config {
  http.Config {
    logged_params: ["id"],  // The log shows each mutation's id, so it mustn't be a secret.
  }
}

// A file's add_routes serves its queries and mutations.
pub fn add(edit router: backend.Router) {
  account.add_routes(edit router)
  areas.add_routes(edit router)
  drafts.add_routes(edit router)
  fix_list.add_routes(edit router)
  fixes.add_routes(edit router)
  follow_ups.add_routes(edit router)
  people.add_routes(edit router)
  predictions.add_routes(edit router)

  // Otherwise a hash of each reply is kept with its retry key, and would confirm a right guess.
  router.with(http.Options { sensitive: true }, group => replies.add_routes(edit group))
  stages.add_routes(edit router)
  surveys.add_routes(edit router)
  visits.add_routes(edit router)
  waits.add_routes(edit router)
  backend.add_sign_out(edit router, database)
  router.background(
    () => jobs.when_due(database, db => db.surveys.times(it => it.closes), stages.close_when_due)
  )
}

// Says who sent each request.
pub fn identify(request: backend.Credentials) -> backend.Identity {
  backend.identify(request, database.members())
}
