// Tells an election's officers that there's something new on their desk.
import json { Json }
import server/backend { Tx }
import server/jobs
import ./access
import ./mail_settings { Mailer }
import ./member_mail
import ./rows { Election }
import ./state { database }

pub type Arrival = report | appeal

// The mail quotes nothing, since it could be read by someone who mustn't see that.
data Notice { officer_id: Text, election_id: Text, arrival: Arrival }

Notice is Json { is_saved = true }

data Notices {}

Notices is jobs.Queue {
  name = "desk_notices"
  Value = Notice
}

// This reads every account.
pub fn officer_ids(tx: Tx, election: Election) -> List<Text> {
  tx.members.list().items.filter(it => access.is_active_officer(it, election)).map(it => it.id)
}

// The jobs are saved along with the report or the appeal, so a crash can't lose them.
pub fn queue(edit tx: Tx, to: [Text], election_id: Str, arrival: Arrival) {
  for officer_id in to {
    Notices {}.add(edit tx, officer_id, Notice { officer_id, election_id, arrival })
  }
}

// Runs until the server stops. account_mail logs what's wrong with the settings.
pub fn send_queued() {
  mailer = mail_settings.mailer() catch _ { return }
  site_url = mail_settings.site_url() catch _ { return }
  Notices {}.run_calls(database, :one_peer, job => send(mailer, site_url, job))
}

fn send(mailer: Mailer, site_url: Href, job: jobs.Job<Notice>) {
  Notice { officer_id, election_id, arrival } = job.value

  // They may have lost their role while the mail was waiting.
  officer = database.members().get(officer_id) else return
  election = database.state().elections.get(election_id) else return
  if not access.is_active_officer(officer, election) { return }

  link: Href = "{site_url}/elections/{election_id}/office"
  subject = match arrival {
    :report => "A post has been reported"
    :appeal => "A candidate has appealed for a free reply"
  }

  text = "{subject}. Please look at the officer's desk.\n\n{link}\n"
  member_mail.send(mailer, job.idempotency_key, officer_id, subject, text)
}
