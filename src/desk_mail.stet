// Tells an election's officers that there's something new on their desk.
import json { Json }
import server/backend { Tx }
import server/jobs
import ./access
import ./member_mail { Letter }
import ./rows { Election }
import ./state { database }

pub type Arrival = report | appeal

// The mail quotes nothing, since it could be read by someone who mustn't see that.
pub data Notice { officer_id: Text, election_id: Text, arrival: Arrival }

pub Notice is Json { is_saved = true }

pub data Notices {}

pub Notices is jobs.Queue {
  name = "desk_notices"
  Value = Notice
}

// This reads every account.
pub fn officer_ids(tx: Tx, election: Election) -> List<Text> {
  tx.members.list().items.filter(it => access.is_active_officer(it, election)).map(it => it.id)
}

pub fn queue(edit tx: Tx, to: [Text], election_id: Str, arrival: Arrival) {
  for officer_id in to {
    Notices {}.add(edit tx, officer_id, Notice { officer_id, election_id, arrival })
  }
}

pub fn letter(notice: Notice, site_url: Href) -> Letter? {
  Notice { officer_id, election_id, arrival } = notice

  // They may have lost their role while the mail was waiting.
  officer = try database.members().get(officer_id)
  election = try database.state().elections.get(election_id)
  if not access.is_active_officer(officer, election) { return none }

  link: Href = "{site_url}/elections/{election_id}/office"
  subject = match arrival {
    :report => "A post has been reported"
    :appeal => "A candidate has appealed for a free reply"
  }

  text = "{subject}. Please look at the officer's desk.\n\n{link}\n"
  Letter { to: officer_id, subject, text }
}
