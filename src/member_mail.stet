// The frame that the mail to candidates and officers shares. Each kind has a file of its own, which
// says who is told and what. Its job is saved along with the change that it tells of, so a crash
// can't lose it.
import error
import smtp
import server/jobs
import server/mail
import ./mail_settings { Mailer }
import ./state { database }

// `to` is an account's id.
pub data Letter { to: Text, subject: Text, text: Text }

// Sends one queue's mail until the server stops. `write` is called at each try, and has to give the
// same letter each time, or none if it's no longer wanted.
pub fn send_queued<Q: jobs.Queue>(queue: Q, write: concurrent fn(Q.Value, Href) -> Letter?) {
  // account_mail logs what's wrong with the settings.
  (mailer, site_url) = mail_settings.read() catch _ { return }
  queue.run_calls(database, :one_peer, job => {
    if write(job.value, site_url) is some(letter) { send(mailer, job.idempotency_key, letter) }
  })
}

fn send(mailer: Mailer, key: Str, letter: Letter) {
  member = database.members().get(letter.to) else return
  if member.disabled { return }
  address =
    smtp.Address.parse_international(member.name) else fail jobs.give_up(error.other("bad address"))

  message = smtp.Mail {
    sender: smtp.Mailbox { name: "Equal Words", address: mailer.sender },
    to: [smtp.Mailbox { name: "", address }],
    subject: letter.subject,
    text: letter.text,
  }

  jobs.require_sent(mail.try_send_smtp(mailer.relay, key, message))
}
