// Tells a candidate that an officer has taken down one of their posts or put it back, and why.
import json { Json }
import server/backend { Tx }
import server/jobs
import ../share/direction { in_typed_order }
import ./member_mail { Letter }
import ./posts { Posted }

pub type Outcome = taken_down | put_back

// The mail leaves out the post's text.
pub data Notice {
  author_id: Text,
  election_id: Text,
  question_id: Text,
  is_reply: Bool,
  outcome: Outcome,
  reason: Text,
}

pub Notice is Json { is_saved = true }

pub data Notices {}

pub Notices is jobs.Queue {
  name = "takedown_notices"
  Value = Notice
}

pub fn queue(edit tx: Tx, posted: Posted, outcome: Outcome, reason: Str) {
  Posted { id, election_id, question_id, author_id, .. } = posted
  is_reply = id is :reply(_, _)
  notice = Notice { author_id, election_id, question_id, is_reply, outcome, reason }
  Notices {}.add(edit tx, author_id, notice)
}

// Mails may arrive late or out of order, so each points to the page for how things stand.
pub fn letter(notice: Notice, site_url: Href) -> Letter? {
  Notice { author_id, election_id, question_id, is_reply, outcome, reason } = notice
  link: Href = "{site_url}/elections/{election_id}/questions/{question_id}"
  noun = if is_reply { "free reply" } else { "answer" }
  verb = if outcome is :taken_down { "taken down" } else { "put back" }
  text = """
    An election officer has {verb} your {noun}, and gave this reason:

    {in_typed_order(reason)}

    The question's page shows whether it's on show now.

    {link}

    """
  Letter { to: author_id, subject: "Your {noun} was {verb}", text }
}
