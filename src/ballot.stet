// Who stands in an election. An officer draws up the ballot, and then opens the campaign.
import calls { Seen }
import text_search
import server/backend { Staff, Tx }
import ../share/direction { in_typed_order }
import ../share/name_parts { Nameable }
import ../share/namesakes
import ./access
import ./account
import ./record
import ./replies
import ./rows { Candidate, Election, Nicknames, UserName }
import ./state { database, State }

pub data Student { id: Text, name: Text, email: Text }

const most_suggestions = 8

// Finds students who could be added to the ballot, by their name or address.
export query suggest(officer: Staff, election_id: Text, search: Text) -> List<Student> {
  db = database.state()
  election = access.election_to_run(db, officer.id, election_id)
  var found = List<Student>()
  for member in database.members().list().items {
    if not access.may_stand(member) or election.has_candidate(member.id) { continue }
    student = Student { id: member.id, name: account.name_of(db, member.id), email: member.name }
    if text_search.contains("{student.name} {student.email}", search) { found.push(student) }
    if found.size == most_suggestions { break }
  }

  found
}

// Without a `name`, the ballot has the one on their account.
export mutation add(
  _: Staff,
  edit db: State,
  edit tx: Tx,
  election_id: Text,
  student_id: Text,
  name: UserName?,
  nicknames: Nicknames,
) {
  var election = access.election_to_prepare(db, tx.user_id, election_id)
  member = tx.members.get(student_id) else fail calls.invalid("Choose a student.")
  if not access.may_stand(member) {
    fail calls.invalid("Only a student with an active account can stand, and not an officer.")
  }

  if election.has_candidate(student_id) { fail calls.invalid("They're already on the ballot.") }

  ballot_name = name else db.names.get(student_id) else fail calls.invalid("Enter their name.")
  if election.ballot.first_where(it => not namesakes.can_tell_apart(ballot_name, it.name))
      is some(other) {
    fail calls.invalid(
      "That name can't be told apart from {in_typed_order(other.name)}. Each needs a part that the other lacks, such as an initial."
    )
  }

  election.ballot.push(Candidate { id: student_id, name: ballot_name, nicknames })
  election.sort_ballot()
  db.elections.put(election_id, election)
}

export mutation remove(
  _: Staff,
  edit db: State,
  edit tx: Tx,
  election_id: Text,
  candidate_id: Text,
) {
  var election = access.election_to_prepare(db, tx.user_id, election_id)
  election.ballot.retain(candidate => candidate.id != candidate_id)
  db.elections.put(election_id, election)
}

// Strikes out a part of a candidate's name, or restores it. It's for a part that would give them
// free replies by accident, as "Law" would in "Alex Smith (Law)".
export mutation set_struck(
  _: Staff,
  edit db: State,
  edit tx: Tx,
  election_id: Text,
  candidate_id: Text,
  part: Text,
  is_struck: Bool,
) {
  var election = access.election_to_prepare(db, tx.user_id, election_id)
  at = election.ballot.find_where(it => it.id == candidate_id)
    else fail calls.invalid("They aren't on the ballot.")
  edit candidate = election.ballot[at]
  parts = name_parts.strikable_parts(candidate.name)
  if not parts.has(part) { fail calls.invalid("That isn't a part of their name.") }
  candidate.struck =
    parts.filter(it => if it == part { is_struck } else { candidate.struck.has(it) })
  db.elections.put(election_id, election)
}

// All that opening the campaign makes final.
pub data Terms { allowance: Int, ballot: List<Nameable> }

export mutation open(_: Staff, edit db: State, edit tx: Tx, election_id: Text, seen: Seen<Terms>) {
  var election = access.election_to_prepare(db, tx.user_id, election_id)
  seen.check_unchanged(Terms { allowance: election.allowance, ballot: election.nameables() })
  if election.ballot.is_empty() {
    fail calls.invalid("Put the candidates on the ballot first.")
  }

  if election.closes_at <= tx.now {
    fail calls.invalid("The closing time has already passed. Choose a later one first.")
  }

  election.has_opened = true
  record.add(edit db, edit tx, election_id, :opened(election.closes_at))
  db.elections.put(election_id, election)
}

// ## When a candidate stops being one

// Whether they're on the ballot of an election that isn't over for them, even if it hasn't opened.
pub fn is_candidate(db: State, user_id: Str, now: Moment) -> Bool {
  claim result == not has_no_campaign(db, user_id, now)

  db.elections.all()
    .to_list()
    .any(((id, election)) => is_candidate_in(db, id, election, user_id, now))
}

// The same, but only from when that election's campaign opens.
pub fn is_candidate_since_opening(db: State, user_id: Str, now: Moment) -> Bool {
  claim result == any election_id: Text {
    db.elections.row(election_id) is some(election)
      and election.has_opened
      and election.has_candidate(user_id)
      and not is_over_for(db, election_id, election, user_id, now)
  }

  db.elections.all().to_list().any(((id, election)) => {
    election.has_opened and is_candidate_in(db, id, election, user_id, now)
  })
}

fn is_candidate_in(
  db: State,
  election_id: Str,
  election: Election,
  user_id: Str,
  now: Moment,
) -> Bool {
  claim result
    == (election.has_candidate(user_id)
      and not is_over_for(db, election_id, election, user_id, now))

  election.has_candidate(user_id)
    and (election.phase(now) is not :closed
      or not replies.outstanding(db, election_id, election, user_id, now).is_empty())
}

// Whether every election whose ballot they're on is over for them.
pub spec fn has_no_campaign(db: State, user_id: Str, now: Moment) -> Bool {
  every election_id: Text {
    if db.elections.row(election_id) is some(election) and election.has_candidate(user_id) {
      is_over_for(db, election_id, election, user_id, now)
    }
  }
}

// Answers closed a day ago, and each of their free replies has been used or is past due.
spec fn is_over_for(
  db: State,
  election_id: Str,
  election: Election,
  user_id: Str,
  now: Moment,
) -> Bool {
  election.has_opened and election.closes_at <= now - 24h and every answer_id: Text {
    if db.rights.row((answer_id, user_id)) is some(right) and right.election_id == election_id {
      right.reply is not none or right.due_at(election) <= now
    }
  }
}
