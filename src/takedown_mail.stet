// Tells a candidate that an officer has taken down one of their posts or put it back, and why.
import json { Json }
import server/backend { Tx }
import server/jobs
import ../share/direction { in_typed_order }
import ./mail_settings { Mailer }
import ./member_mail
import ./posts { Posted }
import ./state { database }

pub type Outcome = taken_down | put_back

// The mail leaves out the post's text.
data Notice {
  author_id: Text,
  election_id: Text,
  question_id: Text,
  is_reply: Bool,
  outcome: Outcome,
  reason: Text,
}

Notice is Json { is_saved = true }

data Notices {}

Notices is jobs.Queue {
  name = "takedown_notices"
  Value = Notice
}

// The job is saved along with the ruling, so a crash can't lose it.
pub fn queue(edit tx: Tx, posted: Posted, outcome: Outcome, reason: Str) {
  Posted { id, election_id, question_id, author_id, .. } = posted
  is_reply = id is :reply(_, _)
  notice = Notice { author_id, election_id, question_id, is_reply, outcome, reason }
  Notices {}.add(edit tx, author_id, notice)
}

// Runs until the server stops. account_mail logs what's wrong with the settings.
pub fn send_queued() {
  mailer = mail_settings.mailer() catch _ { return }
  site_url = mail_settings.site_url() catch _ { return }
  Notices {}.run_calls(database, :one_peer, job => send(mailer, site_url, job))
}

// Mails may arrive late or out of order, so each points to the page for how things stand.
fn send(mailer: Mailer, site_url: Href, job: jobs.Job<Notice>) {
  Notice { author_id, election_id, question_id, is_reply, outcome, reason } = job.value
  link: Href = "{site_url}/elections/{election_id}/questions/{question_id}"
  noun = if is_reply { "free reply" } else { "answer" }
  verb = if outcome is :taken_down { "taken down" } else { "put back" }
  text = """
    An election officer has {verb} your {noun}, and gave this reason:

    {in_typed_order(reason)}

    The question's page shows whether it's on show now.

    {link}

    """
  member_mail.send(mailer, job.idempotency_key, author_id, "Your {noun} was {verb}", text)
}
