// Sends one mail to a candidate or an officer, for the queues that tell them of something.
import error
import smtp
import server/jobs
import server/mail
import ./mail_settings { Mailer }
import ./state { database }

// `key` is the job's, so every try has to send the same mail.
pub fn send(mailer: Mailer, key: Str, member_id: Str, subject: Str, text: Str) {
  member = database.members().get(member_id) else return
  if member.disabled { return }
  address =
    smtp.Address.parse_international(member.name) else fail jobs.give_up(error.other("bad address"))

  message = smtp.Mail {
    sender: smtp.Mailbox { name: "Equal Words", address: mailer.sender },
    to: [smtp.Mailbox { name: "", address }],
    subject,
    text,
  }

  jobs.require_sent(mail.try_send_smtp(mailer.relay, key, message))
}
