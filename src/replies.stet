// Free replies. A rival gets one by being named in an answer.
import calls
import server/backend { Tx, User }
import ../share/naming
import ./access
import ./ballot
import ./posts
import ./rows { Answer, PostText, Right }
import ./state { State }

pub fn rivals_named_in(db: State, answer: Answer) -> List<Text> {
  election = db.elections.get(answer.election_id) else return []
  naming.rivals_named(answer.post.text else "", answer.author_id, election.nameables())
}

// Nothing here looks for names, so a reply earns nobody another.
export mutation post(user: User, edit db: State, edit tx: Tx, answer_id: Text, text: PostText) {
  right = access.right_to_use(db, user, answer_id, tx.now)
  limit = access.answer(db, answer_id).post.words
  reply = posts.within(limit, text, tx.now, "the answer had only {limit.with_commas()}")
  db.rights.put((answer_id, user.id), Right { ..right, reply })
}

// The right stays used.
export mutation delete(user: User, edit db: State, answer_id: Text) {
  right = access.own_right(db, user, answer_id)
  reply = right.reply else fail calls.invalid("You haven't replied to that answer.")
  db.rights.put((answer_id, user.id), Right { ..right, reply: reply.deleted() })
}
