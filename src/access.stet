// Who may see and do what. Queries and mutations ask these functions, and don't test the user
// themselves.
import calls
import server/backend { Staff, User }
import server/members { Member }
import ./roles { Role }
import ./rows { Election }
import ./state { State }

pub fn is_officer(user: User) -> Bool { user.role >= Role.officer.rank() }

// ## Elections

// The part that someone plays in one election.
pub type Part = voter | candidate | officer

// A candidate is never their own election's officer, whatever their role.
pub fn part_of(db: State, user: User, election_id: Str) -> Part {
  if db.candidates.has((election_id, user.id)) {
    :candidate
  } else if is_officer(user) {
    :officer
  } else {
    :voter
  }
}

// Everyone who is signed in may read every election.
pub fn election(db: State, id: Str) -> Election {
  db.elections.get(id) else fail calls.not_found("There's no such election.")
}

pub fn election_to_run(db: State, officer: Staff, id: Str) -> Election {
  if db.candidates.has((id, officer.id)) {
    fail calls.forbidden("You're a candidate in this election, so you can't be its officer.")
  }

  election(db, id)
}

pub fn election_to_prepare(db: State, officer: Staff, id: Str) -> Election {
  found = election_to_run(db, officer, id)
  if found.has_opened {
    fail calls.forbidden("The campaign has opened, so that's now fixed.")
  }

  found
}

pub fn may_stand(member: Member) -> Bool {
  member.role < Role.officer.rank() and not member.invited and not member.disabled
}
