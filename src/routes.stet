// The server's routes.
import server/backend
import server/http
import ./account
import ./account_mail
import ./answers
import ./appeals
import ./ballot
import ./closing_mail
import ./desk
import ./desk_mail
import ./elections
import ./member_mail
import ./people
import ./profiles
import ./questions
import ./record
import ./replies
import ./reply_mail
import ./reports
import ./reset
import ./state { database }
import ./takedown_mail
import ./takedowns
import ./threads

pub fn config() -> http.Config {
  http.Config {
    logged_params: ["id"],  // The log shows each mutation's id, so it mustn't be a secret.
  }
}

// A file's add_routes serves its queries and mutations.
pub fn add(edit router: backend.Router) {
  account.add_routes(edit router)
  answers.add_routes(edit router)
  appeals.add_routes(edit router)
  ballot.add_routes(edit router)
  desk.add_routes(edit router)
  elections.add_routes(edit router)
  people.add_routes(edit router)
  profiles.add_routes(edit router)
  questions.add_routes(edit router)
  record.add_routes(edit router)
  replies.add_routes(edit router)
  reports.add_routes(edit router)
  reset.add_routes(edit router)
  takedowns.add_routes(edit router)
  threads.add_routes(edit router)
  backend.add_sign_out(edit router, database)
  router.background(() => account_mail.send_codes(database))
  router.background(() => account_mail.send_links(database))
  router.background(() => member_mail.send_queued(closing_mail.Notices {}, closing_mail.letter))
  router.background(() => member_mail.send_queued(desk_mail.Notices {}, desk_mail.letter))
  router.background(() => member_mail.send_queued(reply_mail.Notices {}, reply_mail.letter))
  router.background(() => member_mail.send_queued(takedown_mail.Notices {}, takedown_mail.letter))
}

// Says who sent each request.
pub fn identify(request: backend.Credentials) -> backend.Identity {
  backend.identify(request, database.members())
}
