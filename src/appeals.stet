// A rival who feels attacked without being named asks the officers for a free reply. An officer
// upholds that with `replies.grant`.
import calls
import server/backend { Now, Staff, Tx, User }
import server/private_rows { Private }
import ./access
import ./desk_mail
import ./rows { Appeal, Reason }
import ./state { State }
import ./threads { ShownAnswer }

export mutation make(user: User, edit db: State, edit tx: Tx, answer_id: Text, note: Reason) {
  election_id = access.answer_to_appeal(db, user, answer_id, tx.now).election_id
  appeal = Appeal { note, made_at: tx.now }
  db.appeals.insert((election_id, answer_id, user.id), Private(user.id, appeal))
  officer_ids = desk_mail.officer_ids(tx, access.election(db, election_id))
  desk_mail.queue(edit tx, officer_ids, election_id, :appeal)
}

export mutation decline(
  officer: Staff,
  edit db: State,
  edit tx: Tx,
  answer_id: Text,
  rival_id: Text,
  reason: Reason,
) {
  election_id = access.answer(db, answer_id).election_id
  _ = access.election_to_run(db, tx.user_id, election_id)
  appeal = access.appeal(db, User.of_staff(officer), election_id, answer_id, rival_id)
    else fail calls.not_found("There's no such appeal.")
  if not is_waiting(db, answer_id, rival_id, appeal) {
    fail calls.invalid("That appeal has already been decided.")
  }

  declined = Appeal { ..appeal, declined_because: reason }
  db.appeals.put((election_id, answer_id, rival_id), Private(rival_id, declined))
}

fn is_waiting(db: State, answer_id: Str, rival_id: Str, appeal: Appeal) -> Bool {
  appeal.declined_because is none and not db.rights.has((answer_id, rival_id))
}

pub data WaitingAppeal { rival_id: Text, note: Text, made_at: Moment, answer: ShownAnswer }

// An officer gets all of those that wait for a decision, and a candidate their own. The oldest is
// first.
export query waiting(user: User, db: State, now: Now, election_id: Text) -> List<WaitingAppeal> {
  var found = List<WaitingAppeal>()
  if not access.election(db, election_id).takes_replies(now) { return found }
  for (_, answer_id, rival_id) in db.appeals.all().under(election_id).keys() {
    appeal = access.appeal(db, user, election_id, answer_id, rival_id) else continue
    if not is_waiting(db, answer_id, rival_id, appeal) { continue }
    answer = threads.shown_answer(db, user, now, answer_id)
    found.push(WaitingAppeal { rival_id, note: appeal.note, made_at: appeal.made_at, answer })
  }

  found.sorted_by(appeal => appeal.made_at)
}
