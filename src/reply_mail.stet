// Tells a rival that they have a free reply, since one that they don't know of is no use to them.
import json { Json }
import server/backend { Tx }
import server/jobs
import ./member_mail { Letter }
import ./rows { Answer }

// The mail leaves out the answer's text, which may be deleted later.
pub data Notice { rival_id: Text, election_id: Text, question_id: Text, words: Int }

pub Notice is Json { is_saved = true }

pub data Notices {}

pub Notices is jobs.Queue {
  name = "reply_notices"
  Value = Notice
}

pub fn queue(edit tx: Tx, rival_id: Str, answer: Answer) {
  notice = Notice {
    rival_id,
    election_id: answer.election_id,
    question_id: answer.question_id,
    words: answer.post.words,
  }

  Notices {}.add(edit tx, rival_id, notice)
}

pub fn letter(notice: Notice, site_url: Href) -> Letter? {
  link: Href = "{site_url}/elections/{notice.election_id}/questions/{notice.question_id}"
  text = "A rival's answer has given you a free reply of up to {notice.words.with_noun("word", "words")}.\n\n{link}\n"
  Letter { to: notice.rival_id, subject: "You have a free reply", text }
}
