// Who stands in an election. An officer draws up the ballot, and then opens the campaign.
import calls { Seen }
import text_search
import unicode
import server/backend { Staff, Tx }
import ../share/naming { Nameable }
import ./access
import ./account
import ./elections
import ./rows { Candidate, Nicknames, UserName }
import ./state { database, State }

// The candidates are always in alphabetical order, so that nobody is favored.
pub fn of(db: State, election_id: Str) -> List<Nameable> {
  var ballot = db.candidates.all().under(election_id).map(row => {
    Nameable { id: row.key().1, name: row.value().name, nicknames: row.value().nicknames }
  })

  ballot.sort_by(candidate => text_search.fold(candidate.name))
  ballot
}

pub data Student { id: Text, name: Text, email: Text }

const most_suggestions = 8

// Finds students who could be added to the ballot, by their name or address.
export query suggest(officer: Staff, election_id: Text, search: Text) -> List<Student> {
  db = database.state()
  _ = access.election_to_run(db, officer.id, election_id)
  var found = List<Student>()
  for member in database.members().list().items {
    if not access.may_stand(member) or db.candidates.has((election_id, member.id)) { continue }
    student = Student { id: member.id, name: account.name_of(db, member.id), email: member.name }
    if text_search.contains("{student.name} {student.email}", search) { found.push(student) }
    if found.size == most_suggestions { break }
  }

  found
}

// Without a `name`, the ballot has the one on their account.
export mutation add(
  _: Staff,
  edit db: State,
  edit tx: Tx,
  election_id: Text,
  student_id: Text,
  name: UserName?,
  nicknames: Nicknames,
) {
  _ = access.election_to_prepare(db, tx.user_id, election_id)
  member = tx.members.get(student_id) else fail calls.invalid("Choose a student.")
  if not access.may_stand(member) {
    fail calls.invalid("Only a student with an active account can stand, and not an officer.")
  }

  if db.candidates.has((election_id, student_id)) {
    fail calls.invalid("They're already on the ballot.")
  }

  ballot_name = name else db.names.get(student_id) else fail calls.invalid("Enter their name.")
  if of(db, election_id)
      .any(other => unicode.name_key(other.name) == unicode.name_key(ballot_name)) {
    fail calls.invalid("Another candidate has that name. Add something to tell them apart.")
  }

  db.candidates.insert((election_id, student_id), Candidate { name: ballot_name, nicknames })
}

export mutation remove(
  _: Staff,
  edit db: State,
  edit tx: Tx,
  election_id: Text,
  candidate_id: Text,
) {
  _ = access.election_to_prepare(db, tx.user_id, election_id)
  db.candidates.remove((election_id, candidate_id))
}

// All that opening the campaign makes final.
pub data Terms { allowance: Int, ballot: List<Nameable> }

export mutation open(_: Staff, edit db: State, edit tx: Tx, election_id: Text, seen: Seen<Terms>) {
  var election = access.election_to_prepare(db, tx.user_id, election_id)
  ballot = of(db, election_id)
  seen.check_unchanged(Terms { allowance: election.allowance, ballot })
  if ballot.is_empty() {
    fail calls.invalid("Put the candidates on the ballot first.")
  }

  if election.closes_at <= tx.now {
    fail calls.invalid("The closing time has already passed. Choose a later one first.")
  }

  election.has_opened = true
  db.elections.put(election_id, election)
}
