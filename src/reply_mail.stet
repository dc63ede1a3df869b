// Tells a rival that they have a free reply, since one that they don't know of is no use to them.
import json { Json }
import server/backend { Tx }
import server/jobs
import ./mail_settings { Mailer }
import ./member_mail
import ./rows { Answer }
import ./state { database }

// The mail leaves out the answer's text, which may be deleted later.
data Notice { rival_id: Text, election_id: Text, question_id: Text, words: Int }

Notice is Json { is_saved = true }

data Notices {}

Notices is jobs.Queue {
  name = "reply_notices"
  Value = Notice
}

// The job is saved along with the right, so a crash can't lose it.
pub fn queue(edit tx: Tx, rival_id: Str, answer: Answer) {
  notice = Notice {
    rival_id,
    election_id: answer.election_id,
    question_id: answer.question_id,
    words: answer.post.words,
  }

  Notices {}.add(edit tx, rival_id, notice)
}

// Runs until the server stops. account_mail logs what's wrong with the settings.
pub fn send_queued() {
  mailer = mail_settings.mailer() catch _ { return }
  site_url = mail_settings.site_url() catch _ { return }
  Notices {}.run_calls(database, :one_peer, job => send(mailer, site_url, job))
}

fn send(mailer: Mailer, site_url: Href, job: jobs.Job<Notice>) {
  notice = job.value
  link: Href = "{site_url}/elections/{notice.election_id}/questions/{notice.question_id}"
  text = "A rival's answer has given you a free reply of up to {notice.words.with_noun("word", "words")}.\n\n{link}\n"
  member_mail.send(mailer, job.idempotency_key, notice.rival_id, "You have a free reply", text)
}
