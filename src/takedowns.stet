// An officer takes a candidate's answer or free reply off the page, or puts it back. The reason for
// each is public.
import calls
import server/backend { Staff, Tx, User }
import server/private_rows { Private }
import ./access
import ./answers
import ./posts
import ./record
import ./reports
import ./rows { KeptText, Post, PostId, Reason, Takedown }
import ./state { State }
import ./takedown_mail

// A post can't be edited, so its id says exactly what the officer saw.
export mutation take_down(_: Staff, edit db: State, edit tx: Tx, id: PostId, reason: Reason) {
  posted = access.post_to_rule_on(db, tx.user_id, id)
  text = posted.post.text else fail calls.invalid("That post has already left the page.")
  takedown = Takedown { reason, kept: Private(posted.author_id, KeptText { text }) }
  posts.replace(edit db, id, Post { ..posted.post, text: none, takedown })
  reports.lapse(edit db, :post(id))
  record.add(edit db, edit tx, posted.election_id, :took_down(posted.ruling(reason)))
  takedown_mail.queue(edit tx, posted, :taken_down, reason)
}

// It keeps its id and its time, and so its place. It was paid for and its rivals were given their
// replies when it was posted.
export mutation put_back(officer: Staff, edit db: State, edit tx: Tx, id: PostId, reason: Reason) {
  posted = access.post_to_rule_on(db, tx.user_id, id)
  if posted.post.text is not none { fail calls.invalid("That post is already on show.") }
  text = access.taken_down_text(db, User.of_staff(officer), id)
    else fail calls.invalid("Its author has deleted it, so it can't be put back.")
  if id is :answer(_) and answers.has_answered(db, posted.question_id, posted.author_id) {
    fail calls.invalid("Its author has another answer to that question on show.")
  }

  posts.replace(edit db, id, Post { ..posted.post, text, takedown: none })
  record.add(edit db, edit tx, posted.election_id, :put_back(posted.ruling(reason)))
  takedown_mail.queue(edit tx, posted, :put_back, reason)
}
