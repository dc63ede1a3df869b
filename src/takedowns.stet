// An officer takes a candidate's answer or free reply off the page. The reason is public.
import calls
import server/backend { Staff, Tx }
import server/private_rows { Private }
import ./access
import ./posts
import ./record
import ./rows { KeptText, Post, PostId, Reason, Takedown }
import ./state { State }

// A post can't be edited, so its id says exactly what the officer saw.
export mutation take_down(_: Staff, edit db: State, edit tx: Tx, id: PostId, reason: Reason) {
  posted = access.post_to_rule_on(db, tx.user_id, id)
  text = posted.post.text else fail calls.invalid("That post has already left the page.")
  takedown = Takedown { reason, kept: Private(posted.author_id, KeptText { text }) }
  posts.replace(edit db, id, Post { ..posted.post, text: none, takedown })
  record.add(edit db, edit tx, posted.election_id, :took_down(posted.ruling(reason)))
}
