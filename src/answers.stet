// Candidates spend their words on answers.
import calls { Seen }
import server/backend { Tx, User }
import ./access
import ./posts
import ./replies
import ./reply_mail
import ./reports
import ./rows { Answer, PostText, Question, Right }
import ./state { State }

pub fn words_spent(db: State, election_id: Str, candidate_id: Str) -> Size {
  db.spent.get((election_id, candidate_id)) else 0
}

pub fn has_answered(db: State, question_id: Str, candidate_id: Str) -> Bool {
  claim result == is_answered(db, question_id, candidate_id)

  db.answers.count_by(it => it.on_show, (question_id, candidate_id)) > 0
}

// For claims, which look at the answers themselves and not at an index.
pub spec fn is_answered(db: State, question_id: Str, candidate_id: Str) -> Bool {
  any id: Text {
    db.answers.row(id) is some(answer)
      and answer.question_id == question_id
      and answer.author_id == candidate_id
      and answer.post.text is not none
  }
}

// Each answer that names a rival mails them, and a deleted one still takes up room on the page.
const most_tries = 3

pub fn has_no_tries_left(db: State, question_id: Str, candidate_id: Str) -> Bool {
  // The rule reads this index too, so only this claim would notice if it left an answer out.
  claim every id: Text {
    db.answers.rows_with(it => it.tries, (question_id, candidate_id)).has(id)
      == (db.answers.row(id) is some(answer)
        and answer.question_id == question_id
        and answer.author_id == candidate_id)
  }

  db.answers.count_by(it => it.tries, (question_id, candidate_id)) >= most_tries
}

// A page from before questions could be reworded doesn't say what it showed, so it can only answer
// a question that has had one wording.
fn check_wording(asked: Question, wording: Seen<Text?>) {
  if wording.value is not none {
    wording.check_unchanged(some(Text(asked.text)), "That question has been reworded.")
  } else if asked.first_wording is not none {
    fail calls.invalid("That question has been reworded. Reload the page to answer it.")
  }
}

// Mutations take effect one at a time, so of two answers that are posted at once, the second finds
// that the first has been paid for.
export mutation post(
  user: User,
  edit db: State,
  edit tx: Tx,
  question_id: Text,
  text: PostText,
  // allow(unchecked-edit): only an older page leaves this out, and `check_wording` covers that.
  wording: Seen<Text?> = Seen.of(none),
) -> Text {
  // Nobody pays for an answer to any wording but the one that their page showed.
  claim if succeeds {
    (old db).questions.row(question_id) is some(saved)
      and db.answers.row(result)?.question_id == question_id
      and if wording.value is some(shown) {
        shown == saved.text
      } else {
        saved.first_wording is none
      }
  }

  asked = access.question_to_answer(db, user, question_id, tx.now)
  election_id = asked.election_id
  if has_answered(db, question_id, user.id) {
    fail calls.forbidden("You've already answered this question.")
  }

  if has_no_tries_left(db, question_id, user.id) {
    fail calls.forbidden("You've posted {most_tries} answers to this question, which is the most.")
  }

  check_wording(asked, wording)
  spent = words_spent(db, election_id, user.id)
  left = access.election(db, election_id).allowance - spent
  written = posts.within(left, text, tx.now, "you have {left.with_commas()} left")
  answer = Answer { election_id, question_id, author_id: user.id, post: written }
  rival_ids = replies.rivals_named_in(db, answer)

  id = tx.new_id()
  db.spent.put((election_id, user.id), spent + written.words)
  db.answers.insert(id, answer)
  for done, rival_id in rival_ids {
    invariant every i in 0..done { db.rights.row((id, rival_ids[i])) is not none }
    invariant every key: (Text, Text) {
      if db.rights.row(key) is some(right) {
        right.grounds is :named or (old db).rights.row(key) is not none
      }
    }

    db.rights.insert((id, rival_id), Right { election_id })
  }

  for rival_id in rival_ids { reply_mail.queue(edit tx, rival_id, answer) }
  id
}

// An answer can't be edited, so its id says exactly what the candidate saw.
export mutation delete(user: User, edit db: State, id: Text) {
  answer = access.own_answer(db, user, id)
  kept = answer.post.kept(user.id) else return
  db.deleted_texts.put(id, kept)
  db.answers.put(id, Answer { ..answer, post: answer.post.deleted() })
  reports.lapse(edit db, :post(:answer(id)))
}
