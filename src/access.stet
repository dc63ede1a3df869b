// Who may see and do what. Queries and mutations ask these functions, and don't test the user
// themselves. Two tests are left to the server library: an export that takes `Staff` refuses anyone
// who isn't an officer, and `members.as_staff` refuses any account that they may not change.
import calls
import server/backend { Staff, User }
import server/members { Member }
import server/private_rows
import ./account
import ./ballot
import ./posts { Posted }
import ./roles { Role }
import ./rows {
  Answer, Appeal, Election, Post, PostId, Question, ReportKey, Right, Subject, reporter_of,
}
import ./state { State }

// Tries one of the tests below, so that the page offers only what the server would allow.
pub fn is_allowed(attempt: fn() fails calls.CallError) -> Bool {
  attempt() catch _ { return false }
  true
}

// ## Accounts

pub fn is_officer(user: User) -> Bool { user.role >= Role.officer.rank() }
pub fn is_admin(user: User) -> Bool { user.role >= Role.admin.rank() }

pub fn check_may_give_roles(staff: Staff) { roles.check_at_least(staff.role, :admin) }

// What `members.as_staff` allows, so that the page offers no more: any account of a lower rank, and
// for an admin, any other admin's.
pub fn may_change_account(staff: Staff, member: Member) -> Bool {
  member.role < staff.role
    or (member.role == staff.role and staff.role >= Role.admin.rank() and member.id != staff.id)
}

// ## Elections

// The part that someone plays in one election.
pub type Part = voter | candidate | officer

// A candidate is never their own election's officer, whatever their role.
pub fn part_of(db: State, user: User, election_id: Str) -> Part {
  // So the page offers the desk to just those whom `is_election_officer` lets use it.
  claim if succeeds { (result is :officer) == is_officer_of(db, user, election_id) }

  if election(db, election_id).has_candidate(user.id) {
    :candidate
  } else if is_officer(user) {
    :officer
  } else {
    :voter
  }
}

// For claims. Someone who has become an officer since they stood in an election isn't one of its
// own.
pub spec fn is_officer_of(db: State, user: User, election_id: Str) -> Bool {
  user.role >= Role.officer.rank()
    and db.elections.row(election_id) is some(found)
    and every candidate in found.ballot { candidate.id != user.id }
}

// Whether they're one of this election's officers. `is_officer` asks only about their role.
pub fn is_election_officer(db: State, user: User, election_id: Str) -> Bool {
  claim result == is_officer_of(db, user, election_id)

  is_officer(user) and db.elections.get(election_id)?.has_candidate(user.id) == false
}

// Everyone who is signed in may read every election.
pub fn election(db: State, id: Str) -> Election {
  db.elections.get(id) else fail calls.not_found("There's no such election.")
}

// For an export that takes `Staff`, which has already refused anyone who isn't an officer.
pub fn election_to_run(db: State, officer_id: Str, id: Str) -> Election {
  found = election(db, id)
  if found.has_candidate(officer_id) {
    fail calls.forbidden("You're a candidate in this election, so you can't be its officer.")
  }

  found
}

pub fn election_to_prepare(db: State, officer_id: Str, id: Str) -> Election {
  found = election_to_run(db, officer_id, id)
  if found.has_opened {
    fail calls.forbidden("The campaign has opened, so that's now fixed.")
  }

  found
}

pub fn may_stand(member: Member) -> Bool {
  member.role < Role.officer.rank() and not member.invited and not member.disabled
}

// Whether they're one of this election's officers, and can sign in to act as one.
pub fn is_active_officer(member: Member, election: Election) -> Bool {
  member.role >= Role.officer.rank()
    and not member.invited
    and not member.disabled
    and not election.has_candidate(member.id)
}

// Refuses anything that can only be done while the campaign is open.
pub fn check_campaigning(db: State, election_id: Str, now: Moment) {
  match election(db, election_id).phase(now) {
    :campaigning => {}
    :preparing => fail calls.forbidden("The campaign hasn't opened yet.")
    :last_replies | :closed => fail calls.forbidden("Questions and answers have closed.")
  }
}

// ## Questions

pub fn question(db: State, id: Str) -> Question {
  db.questions.get(id) else fail calls.not_found("That question has been withdrawn.")
}

// For anything that would change or add to a question.
pub fn question_on_show(db: State, id: Str) -> Question {
  asked = question(db, id)
  if asked.removed_because is not none {
    fail calls.forbidden("An officer has removed that question.")
  }

  asked
}

pub fn question_text(asked: Question) -> Text? {
  if asked.removed_because is none { Text(asked.text) } else { none }
}

pub fn first_wording(asked: Question) -> Text? {
  if asked.removed_because is none { Text(try asked.first_wording) } else { none }
}

// Nobody is shown who asked an unsigned question, not even an officer.
pub fn asker_name(db: State, asked: Question) -> Text? {
  claim (result is not none) == (asked.is_signed and asked.removed_because is none)

  if asked.is_signed and asked.removed_because is none {
    account.name_of(db, asked.asker_id)
  } else {
    none
  }
}

// A candidate's backing would steer their own election's agenda.
pub fn check_may_back(db: State, user: User, election_id: Str, now: Moment) {
  if part_of(db, user, election_id) is :candidate {
    fail calls.forbidden("Candidates answer the questions, and can't ask or back them.")
  }

  check_campaigning(db, election_id, now)
}

// A candidate's question would be free words, whichever election it was in.
pub fn is_barred_from_asking(db: State, user: User, now: Moment) -> Bool {
  ballot.is_candidate_since_opening(db, user.id, now)
}

pub fn check_may_ask(db: State, user: User, election_id: Str, now: Moment) {
  check_may_back(db, user, election_id, now)
  if is_barred_from_asking(db, user, now) {
    fail calls.forbidden(
      "You're a candidate, so you can't ask a question in any election until yours is over."
    )
  }
}

pub fn check_may_withdraw(db: State, user: User, id: Str, now: Moment) {
  asked = question_on_show(db, id)
  if asked.asker_id != user.id { fail calls.forbidden("That isn't your question.") }
  check_campaigning(db, asked.election_id, now)
  if db.answers.count_by(it => it.question, id) > 0 {
    fail calls.forbidden("A candidate has spent words on that question, so it stays.")
  }
}

// A question can be reworded only while it could be withdrawn. The new wording can say anything, so
// for a candidate it would be free words, just as asking would.
pub fn question_to_reword(db: State, user: User, id: Str, now: Moment) -> Question {
  check_may_withdraw(db, user, id, now)
  asked = question(db, id)
  if asked.first_wording is not none {
    fail calls.forbidden("You've already reworded that question, and can do that only once.")
  }

  if is_barred_from_asking(db, user, now) {
    fail calls.forbidden(
      "You're a candidate, so you can't reword a question in any election until yours is over."
    )
  }

  asked
}

// ## Answers

pub fn answer(db: State, id: Str) -> Answer {
  db.answers.get(id) else fail calls.not_found("There's no such answer.")
}

pub fn question_to_answer(db: State, user: User, id: Str, now: Moment) -> Question {
  asked = question_on_show(db, id)
  if part_of(db, user, asked.election_id) is not :candidate {
    fail calls.forbidden("Only this election's candidates can answer.")
  }

  check_campaigning(db, asked.election_id, now)
  asked
}

pub fn own_answer(db: State, user: User, id: Str) -> Answer {
  found = answer(db, id)
  if found.author_id != user.id { fail calls.forbidden("That isn't your answer.") }
  found
}

// Returns none unless the user wrote the answer, may reply to it, or may have to rule on it.
pub fn deleted_text(db: State, user: User, answer_id: Str) -> Text? {
  claim if succeeds { result == deleted_text_for(db, user, answer_id) }

  stored = try db.deleted_texts.get(answer_id)
  may_read = stored.owner == user.id
    or db.rights.has((answer_id, user.id))
    or is_election_officer(db, user, answer(db, answer_id).election_id)
  if may_read { stored.read(private_rows.read_as(stored.owner))?.text } else { none }
}

pub spec fn deleted_text_for(db: State, user: User, answer_id: Str) -> Text? {
  stored = try db.deleted_texts.row(answer_id)
  may_read = stored.owner == user.id
    or db.rights.row((answer_id, user.id)) is not none
    or (db.answers.row(answer_id) is some(deleted) and is_officer_of(db, user, deleted.election_id))
  if may_read { stored.read(private_rows.read_as(stored.owner))?.text } else { none }
}

// ## Free replies

pub fn check_takes_replies(db: State, election_id: Str, now: Moment) {
  if not election(db, election_id).takes_replies(now) {
    fail calls.forbidden("Free replies have closed.")
  }
}

// A right is found by who is asking, so there's no way to ask for someone else's.
pub fn own_right(db: State, user: User, answer_id: Str) -> Right {
  db.rights.get((answer_id, user.id))
    else fail calls.forbidden("You don't have a right of reply to that answer.")
}

pub fn right_to_use(db: State, user: User, answer_id: Str, now: Moment) -> Right {
  // Nothing but its deadline stands between a rival and their unused reply.
  claim succeeds
    == (db.rights.row((answer_id, user.id)) is some(saved)
      and saved.reply is none
      and db.elections.row(saved.election_id) is some(held)
      and held.has_opened
      and now < saved.due_at(held))

  right = own_right(db, user, answer_id)
  if right.reply is not none { fail calls.forbidden("You've already used this free reply.") }
  if not right.is_outstanding(election(db, right.election_id), now) {
    fail calls.forbidden("Free replies have closed.")
  }

  right
}

// ## Taking down

pub fn post(db: State, id: PostId) -> Posted {
  posts.find(db, id) else fail calls.not_found("There's no such post.")
}

// For an export that takes `Staff`. An officer can rule on a post at any time.
pub fn post_to_rule_on(db: State, officer_id: Str, id: PostId) -> Posted {
  found = post(db, id)
  _ = election_to_run(db, officer_id, found.election_id)
  found
}

// Returns none unless the user wrote the post, may reply to it, or is one of its officers.
pub fn taken_down_text(db: State, user: User, id: PostId) -> Text? {
  claim result == taken_down_text_for(db, user, id)

  found = try posts.find(db, id)
  kept = try found.post.takedown?.kept
  may_read = found.author_id == user.id
    or (id is :answer(answer_id) and db.rights.has((answer_id, user.id)))
    or is_election_officer(db, user, found.election_id)
  if may_read { kept.read(private_rows.read_as(found.author_id))?.text } else { none }
}

pub spec fn taken_down_text_for(db: State, user: User, id: PostId) -> Text? {
  match id {
    :answer(answer_id) => {
      saved = try db.answers.row(answer_id)
      may_read = saved.author_id == user.id
        or db.rights.row((answer_id, user.id)) is not none
        or is_officer_of(db, user, saved.election_id)
      kept = try saved.post.takedown?.kept
      if may_read { kept.read(private_rows.read_as(saved.author_id))?.text } else { none }
    }
    :reply(answer_id, rival_id) => {
      saved = try db.rights.row((answer_id, rival_id))
      may_read = db.answers.row(answer_id) is not none
        and (rival_id == user.id or is_officer_of(db, user, saved.election_id))
      kept = try saved.reply?.takedown?.kept
      if may_read { kept.read(private_rows.read_as(rival_id))?.text } else { none }
    }
  }
}

// ## Reports

pub fn may_report_post(user: User, author_id: Str, post: Post) -> Bool {
  post.text is not none and author_id != user.id
}

// Returns the id of the election that it's on show in.
pub fn election_showing(db: State, subject: Subject) -> Text {
  match subject {
    :question(id) => question_on_show(db, id).election_id
    :post(id) => {
      found = post(db, id)
      if found.post.text is none { fail calls.forbidden("That post has left the page.") }
      found.election_id
    }
  }
}

// No refusal depends on anyone else's report, or on who asked a question.
pub fn election_to_report_in(db: State, user: User, subject: Subject) -> Text {
  election_id = election_showing(db, subject)
  if subject is :post(id) and post(db, id).author_id == user.id {
    fail calls.forbidden("You can only report someone else's answer or reply.")
  }

  if db.reports.has(subject.report_key(user.id)) {
    fail calls.forbidden("You've already reported this.")
  }

  election_id
}

pub data ReportText { note: Text, dismissed_because: Text? }

// Returns none unless the user made the report or is one of the election's officers.
pub fn report_text(db: State, user: User, key: ReportKey) -> ReportText? {
  claim if result is not none {
    db.reports.row(key) is some(saved)
      and (reporter_of(key) == user.id or is_officer_of(db, user, saved.election_id))
  }

  report = try db.reports.get(key)
  reporter_id = reporter_of(key)
  if reporter_id != user.id and not is_election_officer(db, user, report.election_id) {
    return none
  }

  reader = private_rows.read_as(reporter_id)
  ReportText {
    note: try report.note.read(reader),
    dismissed_because: if report.status is :dismissed(reason) { reason.read(reader) } else { none },
  }
}

// ## Appeals

// Returns none unless the user made the appeal or is one of the election's officers.
pub fn appeal(db: State, user: User, election_id: Str, answer_id: Str, rival_id: Str) -> Appeal? {
  claim if succeeds {
    (result is not none)
      == (db.appeals.row((election_id, answer_id, rival_id)) is some(stored)
        and (stored.owner == user.id or is_officer_of(db, user, election_id)))
  }

  stored = try db.appeals.get((election_id, answer_id, rival_id))
  if stored.owner != user.id and not is_election_officer(db, user, election_id) { return none }
  stored.read(private_rows.read_as(stored.owner))
}

pub fn answer_to_appeal(db: State, user: User, id: Str, now: Moment) -> Answer {
  found = answer(db, id)
  if part_of(db, user, found.election_id) is not :candidate or found.author_id == user.id {
    fail calls.forbidden("Only one of the author's rivals can ask for a reply.")
  }

  check_takes_replies(db, found.election_id, now)
  if db.rights.has((id, user.id)) {
    fail calls.forbidden("You already have a free reply to this answer.")
  }

  if db.appeals.has((found.election_id, id, user.id)) {
    fail calls.forbidden("You've already asked about this answer.")
  }

  found
}
