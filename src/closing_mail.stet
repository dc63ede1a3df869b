// Tells the candidates that the closing time has moved, so that nobody is left with unspent words.
import json { Json }
import time
import server/backend { Tx }
import server/jobs
import ../share/direction { in_typed_order }
import ./member_mail { Letter }
import ./rows { Election }

// Mails may arrive late or out of order, so each says when its move was made.
pub data Notice { candidate_id: Text, election_id: Text, title: Text, moved_at: Moment, to: Moment }

pub Notice is Json { is_saved = true }

pub data Notices {}

pub Notices is jobs.Queue {
  name = "closing_notices"
  Value = Notice
}

pub fn queue(edit tx: Tx, election_id: Str, election: Election) {
  for candidate in election.ballot {
    notice = Notice {
      candidate_id: candidate.id,
      election_id,
      title: election.title,
      moved_at: tx.now,
      to: election.closes_at,
    }

    Notices {}.add(edit tx, candidate.id, notice)
  }
}

pub fn letter(notice: Notice, site_url: Href) -> Letter? {
  Notice { candidate_id, election_id, title, moved_at, to } = notice
  link: Href = "{site_url}/elections/{election_id}"
  text = """
    Answers in {in_typed_order(title)} now close on {in_utc(to)}.

    An officer moved that on {in_utc(moved_at)}. The election's page has the latest time, in your own time zone.

    {link}

    """
  Letter { to: candidate_id, subject: "The closing time has moved", text }
}

// The server doesn't know where its readers are.
fn in_utc(at: Moment) -> Text {
  clock = time.time_of_day(at)
  "{time.date(at)} at {clock.hour.zero_pad(2)}:{clock.minute.zero_pad(2)} UTC"
}
