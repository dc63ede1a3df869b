// Free replies. A rival gets one by being named in an answer, or from an officer.
import calls
import server/backend { Staff, Tx, User }
import ../share/naming
import ./access
import ./posts
import ./record
import ./reply_mail
import ./reports
import ./rows { Answer, Election, Grant, PostText, Reason, Right }
import ./state { State }

pub fn rivals_named_in(db: State, answer: Answer) -> List<Text> {
  // The rules and the mutation both call this, so only these claims would notice a mistake in it.
  claim every id in result {
    id != answer.author_id and db.elections.row(answer.election_id)?.has_candidate(id) == true
  }

  claim if db.elections.row(answer.election_id) is some(election)
      and answer.post.text is some(text) {
    every rival in election.ballot {
      rival.id == answer.author_id
        or result.has(rival.id) == naming.names(text, election.nameables(), rival.id)
    }
  }

  election = db.elections.get(answer.election_id) else return []
  naming.rivals_named(answer.post.text else "", answer.author_id, election.nameables())
}

// The rivals whom an officer could still give a reply to this answer.
pub fn rivals_without_a_right(db: State, answer_id: Str) -> List<Text> {
  answer = access.answer(db, answer_id)
  candidate_ids = access.election(db, answer.election_id).ballot.map(candidate => candidate.id)
  candidate_ids.filter(id => id != answer.author_id and not db.rights.has((answer_id, id)))
}

// The rights that one rival can still use in an election.
pub fn outstanding(
  db: State,
  election_id: Str,
  election: Election,
  rival_id: Str,
  now: Moment,
) -> List<Right> {
  theirs = db.rights.all_with_key(it => it.rival, (election_id, rival_id)).values()
  theirs.filter(right => right.is_outstanding(election, now))
}

// For an attack that names nobody. The reason is public.
export mutation grant(
  _: Staff,
  edit db: State,
  edit tx: Tx,
  answer_id: Text,
  rival_id: Text,
  reason: Reason,
) {
  answer = access.answer(db, answer_id)
  Answer { election_id, question_id, author_id, .. } = answer
  election = access.election_to_run(db, tx.user_id, election_id)
  access.check_takes_replies(db, election_id, tx.now)
  if rival_id == author_id or not election.has_candidate(rival_id) {
    fail calls.invalid("Choose one of the author's rivals.")
  }

  if db.rights.has((answer_id, rival_id)) {
    fail calls.invalid("They already have a free reply to this answer.")
  }

  right = Right { election_id, grounds: :granted(reason), granted_at: tx.now }
  db.rights.insert((answer_id, rival_id), right)
  granted = Grant { question_id, author_id, rival_id, reason }
  record.add(edit db, edit tx, election_id, :granted(granted))
  reply_mail.queue(edit tx, rival_id, answer)
}

// Nothing here looks for names, so a reply earns nobody another.
export mutation post(user: User, edit db: State, edit tx: Tx, answer_id: Text, text: PostText) {
  right = access.right_to_use(db, user, answer_id, tx.now)
  limit = access.answer(db, answer_id).post.words
  reply = posts.within(limit, text, tx.now, "the answer had only {limit.with_commas()}")
  db.rights.put((answer_id, user.id), Right { ..right, reply })
}

// The right stays used.
export mutation delete(user: User, edit db: State, answer_id: Text) {
  right = access.own_right(db, user, answer_id)
  reply = right.reply else fail calls.invalid("You haven't replied to that answer.")
  db.rights.put((answer_id, user.id), Right { ..right, reply: reply.deleted() })
  reports.lapse(edit db, :post(:reply(answer_id, user.id)))
}
