// These tests break each rule in `State.rules` on purpose. The mutations never do, so nothing else
// would notice if a rule were weakened or removed.
import ../share/words
import ./rows {
  Candidate, Decision, Grant, KeptText, Post, PostId, PostRuling, QuestionText, Reason,
  ReportStatus, Subject, Takedown,
}
import ./posts

const noon = Moment.from_seconds(1_800_000_000)

// Ann, Bo and Cy are campaigning for president, and the next election is being prepared. Ann has
// spent four of her ten words, on an answer that names Bo.
fn sample_state() -> State {
  var sample = State {}
  sample.elections.insert("president", Election { ..new_election(), has_opened: true })
  sample.elections.insert("next", new_election())
  for id in ["ann", "bo", "cy"] { nominate(edit sample, "president", id) }
  sample.questions.insert("rent", question_by("sue"))
  sample.questions.insert("gym", question_by("sue"))
  force_answer(edit sample, "first", "ann", "rent", "Bo is too dear")
  give_right(edit sample, "first", "bo")
  sample
}

fn nominate(edit db: State, election_id: Str, id: Str) {
  _ = db.elections.update(election_id, it => it.ballot.push(Candidate {
    id,
    name: id,
    nicknames: "",
  }))
}

fn question_by(asker_id: Str) -> Question {
  Question { election_id: "president", text: "Rent?", asker_id, is_signed: true, asked_at: noon }
}

fn post_of(text: Str) -> Post {
  Post { text: Text(text), words: words.count(text), posted_at: noon }
}

// Saves an answer and charges for it, without any of the mutation's checks.
fn force_answer(edit db: State, id: Str, author_id: Str, question_id: Str, text: Str) {
  post = post_of(text)
  db.answers.insert(id, Answer { election_id: "president", question_id, author_id, post })
  db.spent.put(
    ("president", author_id),
    (db.spent.get(("president", author_id)) else 0) + post.words,
  )
}

fn give_right(edit db: State, answer_id: Str, rival_id: Str) {
  db.rights.put((answer_id, rival_id), Right { election_id: "president" })
}

fn force_reply(edit db: State, text: Str) {
  _ = db.rights.update(("first", "bo"), it => it.reply = post_of(text))
}

fn new_election() -> Election {
  Election { title: "President", about: "", allowance: 10, closes_at: noon + 1h }
}

// Returns the name of the first rule that this edit breaks, or "" if it breaks none.
fn broken_by(
  user_id: Str,
  role: Role = :student,
  at: Moment = noon,
  from: State = sample_state(),
  make_edit: fn(edit State),
) -> Text {
  var tx = saved_state.fake_tx(user_id, at, role.rank())
  broken_in(edit tx, from, make_edit)
}

fn broken_by_officer(
  at: Moment = noon,
  from: State = sample_state(),
  make_edit: fn(edit State),
) -> Text {
  broken_by("olive", :officer, at, from, make_edit)
}

fn broken_in(edit tx: saved_state.Tx, before: State, make_edit: fn(edit State)) -> Text {
  var after = copy before
  make_edit(edit after)
  saved_state.run_rules(before, after, edit tx)
  if tx.broken_rule is some(rule) { "{rule.text()}" } else { "" }
}

fn edit_election(edit db: State, make_edit: fn(edit Election)) {
  _ = db.elections.update("president", make_edit)
}

fn note(edit db: State, decision: Decision, election_id: Str = "president") {
  ruling = Ruling { officer_id: "olive", made_at: noon, decision }
  db.rulings.insert((election_id, "{db.rulings.size()}"), ruling)
}

fn move_closing(edit db: State, to: Moment) {
  edit_election(edit db, it => it.closes_at = to)
  note(edit db, :moved_closing(to))
}

fn mark_removed(edit db: State, question_id: Str) {
  _ = db.questions.update(question_id, it => it.removed_because = "Spam")
}

fn remove_question(edit db: State, question_id: Str) {
  mark_removed(edit db, question_id)
  note(edit db, :removed_question("Spam"))
}

test "only an officer can set someone else's name" {
  expect broken_by("ann", db => db.names.put("ann", "Ann")) == ""
  expect broken_by_officer(db => db.names.put("ann", "Ann")) == ""
  expect broken_by("bo", db => db.names.put("ann", "Ann")).contains("someone else's name")
}

test "only an officer runs an election, and not one that they stand in" {
  rule = "only an officer runs"
  expect broken_by_officer(db => db.elections.put("new", new_election())) == ""
  expect broken_by("sue", db => db.elections.put("new", new_election())).contains(rule)
  expect broken_by("sue", db => nominate(edit db, "next", "sue")).contains(rule)
  expect broken_by("ann", :officer, db => edit_election(edit db, it => it.title = "Mine"))
    .contains(rule)
}

test "the terms are fixed once the campaign opens" {
  rule = "the terms are fixed"
  expect broken_by_officer(db => nominate(edit db, "next", "sue")) == ""
  expect broken_by_officer(db => nominate(edit db, "president", "sue")).contains(rule)
  expect broken_by_officer(db => edit_election(edit db, it => it.ballot.truncate(2))).contains(rule)
  expect broken_by_officer(db => db.elections.remove("president")).contains(rule)
  expect broken_by_officer(db => edit_election(edit db, it => it.allowance = 11)).contains(rule)
  expect broken_by_officer(db => edit_election(edit db, it => it.has_opened = false)).contains(rule)
  expect broken_by_officer(db => move_closing(edit db, noon + 6h)) == ""
  expect broken_by_officer(db => move_closing(edit db, each(noon, noon - 24h))).contains(rule)
  expect broken_by_officer(at: noon + 1h, db => edit_election(edit db, it => it.closes_at += 5h))
    .contains(rule)
}

fn strike_first(edit db: State, election_id: Str) {
  _ = db.elections.update(election_id, it => it.ballot[0].struck.push("Ann"))
}

test "a part of a name is struck out only by an officer, before the campaign opens" {
  // An older ballot may have names that can't be told apart.
  var before = sample_state()
  for name in ["Ann Lee", "Ann J. Lee"] { nominate(edit before, "next", name) }
  expect broken_by_officer(from: before, db => strike_first(edit db, "next")) == ""
  expect broken_by("sue", from: before, db => strike_first(edit db, "next"))
    .contains("only an officer runs")
  expect broken_by_officer(db => strike_first(edit db, "president")).contains("terms are fixed")
}

test "a campaign is cut short only with a day's notice" {
  (was, to, is_fair) =
    each((99h, 24h, true), (99h, 24h - 1ms, false), (2h, 1h, false), (2h, 3h, true))
  var before = sample_state()
  edit_election(edit before, it => it.closes_at = noon + was)
  expect broken_by_officer(from: before, db => move_closing(edit db, noon + to))
    == if is_fair { "" } else { "a campaign is cut short only with notice" }
  expect broken_by_officer(db => _ = db.elections.update("next", it => it.closes_at -= 1m)) == ""
}

test "the names on a ballot can be told apart" {
  rule = "the names on a ballot can be told apart"
  var before = sample_state()
  nominate(edit before, "next", "Sam Lee")
  expect broken_by_officer(from: before, db => nominate(edit db, "next", "Sam Day")) == ""
  expect broken_by_officer(from: before, db => nominate(edit db, "next", "Sam")) == rule

  // An older ballot with such names doesn't stop its election.
  nominate(edit before, "president", "Ann Lee")
  expect broken_by_officer(from: before, db => move_closing(edit db, noon + 6h)) == ""
}

// Returns a change by an officer, and the id of an account that it has added.
fn with_new_account(at: Moment = noon) -> (saved_state.Tx, Text) {
  var tx = saved_state.fake_tx("olive", at, Role.admin.rank())
  id = members.add_account(edit tx, "dee@example.com", members.no_password(), database).id
  (tx, id)
}

fn give_role(edit tx: saved_state.Tx, id: Str, role: Role) {
  members.set_role(edit tx, id, role.rank(), members.allowed_by_app(), database)
}

test "no officer is put on a ballot" {
  role = each(Role.student, :officer, :admin)
  var (tx, id) = with_new_account()
  give_role(edit tx, id, role)
  expect broken_in(edit tx, sample_state(), db => nominate(edit db, "next", id))
    == if role is :student { "" } else { "no officer is put on a ballot" }
}

test "no candidate is made an officer until their election is over" {
  (election_id, at, is_fair) = each(
    ("next", noon + 99h, false),
    ("president", noon + 24h, false),
    ("president", noon + 25h, true),
  )
  var (tx, id) = with_new_account(at)
  var before = sample_state()
  nominate(edit before, election_id, id)
  give_role(edit tx, id, :officer)
  expect broken_in(edit tx, before, _ => {})
    == if is_fair { "" } else { "no candidate is made an officer" }
}

test "nor is a candidate made an officer while a granted reply may still come" {
  (at, is_fair) = each((noon + 23h, false), (noon + 24h, true))
  var (tx, id) = with_new_account(at)
  var before = on_the_last_day()
  nominate(edit before, "president", id)
  grant_in_secret(edit before, id)
  give_role(edit tx, id, :officer)
  expect broken_in(edit tx, before, _ => {})
    == if is_fair { "" } else { "no candidate is made an officer" }
}

test "students ask questions, and candidates don't" {
  rule = "students ask questions"
  expect broken_by("tom", db => db.questions.put("new", question_by("tom"))) == ""
  expect broken_by("ann", db => db.questions.put("new", question_by(each("ann", "tom"))))
    .contains(rule)
  expect broken_by("tom", at: noon + 1h, db => db.questions.put("new", question_by("tom")))
    .contains(rule)
}

test "a candidate asks in no election while theirs is running" {
  (has_opened, closes_at, is_fair) = each(
    (false, noon + 1h, true),
    (true, noon + 1h, false),
    (true, noon - 23h, false),
    (true, noon - 24h, true),
  )
  var before = sample_state()
  before.elections.put("next", Election { ..new_election(), has_opened, closes_at })
  nominate(edit before, "next", "sue")
  asking = broken_by("sue", from: before, db => { db.questions.put("new", question_by("sue")) })

  expect asking
    == if is_fair { "" } else { "a candidate asks in no election while theirs is running" }
  expect broken_by("sue", from: before, db => reword(edit db, "gym")) == asking
  expect broken_by("sue", from: before, db => db.questions.remove("gym")) == ""
}

test "a question stays as it was asked" {
  rule = "a question stays"
  born_removed = Question { ..question_by("sue"), removed_because: "Spam" }
  expect broken_by("sue", db => db.questions.put("new", born_removed)).contains(rule)
  expect broken_by("sue", db => db.questions.remove("gym")) == ""
  expect broken_by("sue", db => db.questions.remove("rent")).contains(rule)
  expect broken_by("tom", db => db.questions.remove("gym")).contains(rule)
  expect broken_by("sue", db => _ = db.questions.update("rent", it => it.text = "Gym?"))
    .contains(rule)
  expect broken_by_officer(db => _ = db.questions.update("rent", it => it.text = "Gym?"))
    .contains(rule)
  expect broken_by_officer(db => remove_question(edit db, "rent")) == ""
  expect broken_by("ann", db => _ = db.questions.update("rent", it => it.removed_because = "Hard"))
    .contains(rule)
}

fn reword(edit db: State, id: Str, text: QuestionText = "Fees?") {
  _ = db.questions.update(id, it => it = Question { ..it, text, first_wording: it.text })
}

test "only its asker rewords a question, once, in time, and while it's unanswered and on show" {
  rule = "but for one rewording"
  expect broken_by("sue", db => reword(edit db, "gym")) == ""
  expect broken_by("tom", db => reword(edit db, "gym")).contains(rule)
  expect broken_by_officer(db => reword(edit db, "gym")).contains(rule)
  expect broken_by("sue", at: noon + 1h, db => reword(edit db, "gym")).contains(rule)
  expect broken_by("sue", db => reword(edit db, "gym", "Rent?")).contains(rule)
  expect broken_by("sue", db => reword(edit db, "rent")).contains(rule)
  born_reworded = Question { ..question_by("sue"), first_wording: "Gym?" }
  expect broken_by("sue", db => db.questions.put("new", born_reworded)).contains(rule)

  var before = sample_state()
  blank_answer(edit before)
  expect broken_by("sue", from: before, db => reword(edit db, "rent")).contains(rule)
  if each(true, false) { reword(edit before, "gym") } else { mark_removed(edit before, "gym") }
  expect broken_by("sue", from: before, db => reword(edit db, "gym", "Bus?")).contains(rule)
  expect broken_by("sue", from: before, db => db.questions.put("gym", question_by("sue")))
    .contains(rule)
}

test "rewording changes nothing but the wording" {
  fair = Question { ..question_by("sue"), text: "Fees?", first_wording: "Rent?" }
  for changed in [
    Question { ..fair, first_wording: none },
    Question { ..fair, first_wording: "Gym?" },
    Question { ..fair, is_signed: false },
    Question { ..fair, asked_at: noon + 1m },
  ] {
    expect broken_by("sue", db => db.questions.put("gym", changed)).contains("a question stays")
  }

  expect broken_by("sue", db => {
    db.questions.put("gym", fair)
    match each("back", "report", "record") {
      "back" => db.backers.put(("gym", "sue"), noon)
      "report" => force_report(edit db, :question("gym"), "sue")
      else => note(edit db, :opened(noon))
    }
  }) == "rewording changes nothing but the wording"
}

test "nobody backs a question for someone else, or in their own election" {
  expect broken_by("tom", db => db.backers.put(("rent", "tom"), noon)) == ""
  expect broken_by("sue", db => db.backers.put(("rent", "tom"), noon)).contains("nobody backs")
  expect broken_by("ann", db => db.backers.put(("rent", "ann"), noon)).contains("nobody backs")
}

// Returns the rule that's broken if `user_id` answers the question about the gym for `author_id`.
fn broken_by_answer(user_id: Str, author_id: Str, text: Str, at: Moment = noon) -> Text {
  broken_by(user_id, at: at, db => {
    force_answer(edit db, "new", author_id, "gym", text)
    _ = db.answers.update("new", it => it.post.posted_at = at)
  })
}

test "no candidate overspends" {
  expect broken_by_answer("ann", "ann", "1 2 3 4 5 6") == ""
  expect broken_by_answer("ann", "ann", "1 2 3 4 5 6 7").contains("no candidate overspends")
}

test "nothing is refunded" {
  refunding = broken_by("ann", db => {
    db.answers.remove("first")
    db.spent.remove(("president", "ann"))
  })

  expect refunding.contains("nothing is refunded")
}

test "a candidate answers for themselves, in time, and pays for every word" {
  rule = "answers for themselves"
  expect broken_by_answer("bo", "ann", "No").contains(rule)
  expect broken_by_answer("sue", "sue", "No").contains(rule)
  expect broken_by_answer("ann", "ann", "No", at: noon + 1h).contains(rule)
  expect broken_by_answer("ann", "ann", "No".pad_end(19)) == ""
  expect broken_by_answer("ann", "ann", "No".pad_end(20)).contains(rule)

  undercharging = broken_by("bo", db => {
    force_answer(edit db, "new", "bo", "gym", "No")
    _ = db.answers.update("new", it => it.post.text = "No, not ever")
  })

  expect undercharging.contains(rule)
}

test "a candidate has three tries at a question" {
  earlier = each(2, 3, 5)
  var before = sample_state()
  for number in 0..earlier {
    force_answer(edit before, "try {number}", "bo", "gym", "No")
    _ = before.answers.update("try {number}", it => it.post.text = none)
  }

  (author_id, question_id) = each(("bo", "gym"), ("bo", "rent"), ("cy", "gym"))
  broken = broken_by(author_id, from: before, db => {
    force_answer(edit db, "new", author_id, question_id, "No")
  })

  is_fair = earlier < 3 or author_id != "bo" or question_id != "gym"
  expect broken == if is_fair { "" } else { "a candidate has three tries at a question" }
}

fn keep_copy(edit db: State, owner: Str = "ann", text: Str = "Bo is too dear") {
  db.deleted_texts.put("first", Private(owner, KeptText { text }))
}

fn blank_answer(edit db: State) { _ = db.answers.update("first", it => it.post.text = none) }

test "a deleted answer's copy is what it said, and belongs to its author" {
  rule = "copy is what it said"
  expect broken_by("ann", db => blank_answer(edit db)).contains(rule)
  expect broken_by("ann", db => keep_copy(edit db)).contains(rule)
  for (owner, text) in [("ann", "Bo is a dear"), ("sue", "Bo is too dear")] {
    expect broken_by("ann", db => {
      blank_answer(edit db)
      keep_copy(edit db, owner, text)
    }).contains(rule)
  }

  var deleted = sample_state()
  blank_answer(edit deleted)
  keep_copy(edit deleted)
  expect broken_by("ann", from: deleted, db => keep_copy(edit db, text: "Hi")).contains(rule)
  expect broken_by("ann", from: deleted, db => db.deleted_texts.remove("first")).contains(rule)
}

test "an answer is to a question in its own election, which hasn't been removed" {
  rule = "answers for themselves"
  var before = sample_state()
  mark_removed(edit before, "gym")
  before.questions.insert("other", Question { ..question_by("sue"), election_id: "next" })
  expect broken_by("bo", from: before, db => force_answer(edit db, "new", "bo", "rent", "No")) == ""
  for id in ["gym", "other", "missing"] {
    expect broken_by("bo", from: before, db => force_answer(edit db, "new", "bo", id, "No"))
      .contains(rule)
  }
}

test "only its author deletes an answer, and nobody edits it" {
  rule = "an answer can only be deleted"
  expect broken_by("ann", db => {
    blank_answer(edit db)
    keep_copy(edit db)
  }) == ""

  expect broken_by_officer(db => _ = db.answers.update("first", it => it.post.text = none))
    .contains(rule)
  expect broken_by(
    "ann",
    db => _ = db.answers.update("first", it => it.post.text = "It is too low"),
  ).contains(rule)
}

test "a candidate has spent the words in their answers" {
  expect broken_by("ann", db => db.spent.put(("president", "ann"), 5))
    .contains("has spent the words")
}

// This invariant is for older rows. In a change, a rule would be broken first.
test "an answer's question is in its election" {
  var before = sample_state()
  before.questions.insert("other", Question { ..question_by("sue"), election_id: "next" })
  var after = copy before
  question_id = each("gym", "other", "missing")
  force_answer(edit after, "new", "bo", question_id, "No")
  expect answers_have_questions(before, after) == (question_id == "gym")
}

test "naming a rival gives them a reply, and nothing else does" {
  expect broken_by_answer("ann", "ann", "Not Cy").contains("naming a rival gives them a reply")
  for (text, rival_id, is_fair) in [
    ("Not Cy", "cy", true), ("Not him", "cy", false), ("Ann", "ann", false),
  ] {
    broken = broken_by("ann", db => {
      force_answer(edit db, "new", "ann", "gym", text)
      give_right(edit db, "new", rival_id)
    })

    expect broken.contains("has to be earned") != is_fair and (broken == "") == is_fair
  }

  expect broken_by("cy", db => give_right(edit db, each("first", "a reply"), "cy"))
    .contains("has to be earned")
}

test "only its rival uses a right, and only once" {
  rule = "only its rival"
  expect broken_by("bo", db => force_reply(edit db, "No")) == ""
  expect broken_by(each("ann", "cy"), db => force_reply(edit db, "No")).contains(rule)
  expect broken_by("bo", db => force_reply(edit db, "No".pad_end(20))).contains(rule)
  expect broken_by("bo", at: noon + 25h, db => force_reply(edit db, "No")).contains(rule)
  expect broken_by_officer(db => db.rights.remove(("first", "bo"))).contains(rule)

  var used = sample_state()
  force_reply(edit used, "No")
  expect broken_by("bo", from: used, db => force_reply(edit db, "Yes")).contains(rule)
  expect broken_by("bo", from: used, db => give_right(edit db, "first", "bo")).contains(rule)
}

test "a reply is no longer than the answer" {
  expect broken_by("bo", db => force_reply(edit db, "1 2 3 4")) == ""
  expect broken_by("bo", db => force_reply(edit db, "1 2 3 4 5"))
    .contains("no longer than the answer")
}

test "a reply costs nothing and earns nothing" {
  broken = broken_by("bo", db => {
    force_reply(edit db, "Not Cy")
    force_answer(edit db, "copy", "bo", "rent", "Not Cy")
    give_right(edit db, "copy", "cy")
  })

  expect broken.contains("costs nothing and earns nothing")
}

fn grant_to(rival_id: Str) -> Grant {
  Grant { question_id: "rent", author_id: "ann", rival_id, reason: "Implied" }
}

fn force_grant(edit db: State, rival_id: Str) {
  grant_in_secret(edit db, rival_id)
  note(edit db, :granted(grant_to(rival_id)))
}

fn grant_in_secret(edit db: State, rival_id: Str) {
  db.rights.put(("first", rival_id), Right {
    election_id: "president",
    grounds: :granted("Implied"),
    granted_at: noon,
  })
}

test "only an officer grants a right, to a rival, while replies are open" {
  rule = "has to be earned"
  expect broken_by_officer(db => force_grant(edit db, "cy")) == ""
  expect broken_by("sue", db => force_grant(edit db, "cy")).contains(rule)
  expect broken_by("cy", :officer, db => force_grant(edit db, "cy")).contains(rule)
  expect broken_by_officer(db => force_grant(edit db, each("ann", "sue"))).contains(rule)
  expect broken_by_officer(at: noon + 25h, db => force_grant(edit db, "cy")).contains(rule)
}

// Answers closed at 1 o'clock yesterday, so there's an hour left for grants.
fn on_the_last_day() -> State {
  var sample = sample_state()
  edit_election(edit sample, it => it.closes_at -= 24h)
  sample
}

test "a grant's day starts when it's made, and a rival who is named gets no extra time" {
  before = on_the_last_day()
  expect broken_by_officer(from: before, db => force_grant(edit db, "cy")) == ""
  for at in [none, some(noon - 1ms), some(noon + 1ms)] {
    expect broken_by_officer(from: before, db => {
      force_grant(edit db, "cy")
      _ = db.rights.update(("first", "cy"), it => it.granted_at = at)
    }).contains("has to be earned")
  }

  expect broken_by("ann", db => {
    force_answer(edit db, "new", "ann", "gym", "Not Cy")
    db.rights.put(("new", "cy"), Right { election_id: "president", granted_at: noon + 9h })
  }).contains("has to be earned")
}

// In a change, the rule that a right has to be earned would be broken first.
test "a new free reply lasts for a day" {
  before = on_the_last_day()
  var after = copy before
  (granted_at, is_fair) = each<(Moment?, Bool)>((noon, true), (noon - 1ms, false), (none, false))
  force_grant(edit after, "cy")
  _ = after.rights.update(("first", "cy"), it => it.granted_at = granted_at)
  expect Change { before, after, user_id: "olive", role: 0, now: noon }.gives_a_day_to_reply()
    == is_fair
}

test "a granted reply is used by its own deadline, which an older version's doesn't have" {
  (granted_at, is_fair) =
    each<(Moment?, Bool)>((noon - 23h, true), (noon - 24h, false), (none, false))
  var before = sample_state()
  edit_election(edit before, it => it.closes_at -= 48h)
  grant_in_secret(edit before, "bo")
  _ = before.rights.update(("first", "bo"), it => it.granted_at = granted_at)
  expect broken_by("bo", from: before, db => force_reply(edit db, "No"))
    == if is_fair { "" } else { "only its rival uses a right, and only once" }
}

fn open_next(edit db: State) { _ = db.elections.update("next", it => it.has_opened = true) }

test "officers add to the record, and nobody changes it" {
  rule = "add to the record"
  expect broken_by_officer(db => move_closing(edit db, noon + 6h)) == ""
  expect broken_by("olive", db => note(edit db, :opened(noon))).contains(rule)
  expect broken_by("otto", :officer, db => move_closing(edit db, noon + 6h)).contains(rule)
  expect broken_by_officer(at: noon + 1m, db => move_closing(edit db, noon + 6h)).contains(rule)

  var recorded = sample_state()
  note(edit recorded, :opened(noon))
  expect broken_by("olive", :admin, from: recorded, db => db.rulings.remove(("president", "0")))
    .contains(rule)
}

test "each ruling goes on the record" {
  rule = "goes on the record"
  expect broken_by_officer(db => {
    open_next(edit db)
    note(edit db, :opened(noon + 1h), "next")
  }) == ""

  expect broken_by_officer(db => open_next(edit db)).contains(rule)
  expect broken_by_officer(db => db.elections.put("new", Election {
    ..new_election(),
    has_opened: true,
  })).contains(rule)

  expect broken_by_officer(db => edit_election(edit db, it => it.closes_at += 5h)).contains(rule)
  expect broken_by_officer(db => mark_removed(edit db, "rent")).contains(rule)
  expect broken_by_officer(db => grant_in_secret(edit db, "cy")).contains(rule)
}

test "an entry has to be in the right election, and say what was done" {
  rule = "goes on the record"
  expect broken_by_officer(db => {
    edit_election(edit db, it => it.closes_at = noon + 6h)
    note(edit db, :moved_closing(noon + 7h))
  }).contains(rule)

  (reason, election_id) = each(("Rude", "president"), ("Spam", "next"))
  expect broken_by_officer(db => {
    mark_removed(edit db, "rent")
    note(edit db, :removed_question(Text(reason)), election_id)
  }).contains(rule)

  fair = grant_to("cy")
  for entry in [
    grant_to("bo"),
    Grant { ..fair, author_id: "bo" },
    Grant { ..fair, question_id: "gym" },
    Grant { ..fair, reason: "Other" },
  ] {
    expect broken_by_officer(db => {
      grant_in_secret(edit db, "cy")
      note(edit db, :granted(entry))
    }).contains(rule)
  }
}

test "the record has only what happened" {
  rule = "only what happened"
  for decision in [
    Decision.opened(noon + 1h),
    :moved_closing(noon + 1h),
    :moved_closing(noon + 6h),
    :removed_question("Spam"),
    :granted(grant_to("cy")),
  ] {
    expect broken_by_officer(db => note(edit db, decision)).contains(rule)
  }

  expect broken_by_officer(db => {
    remove_question(edit db, "rent")
    mark_removed(edit db, "gym")
  }).contains(rule)
}

test "a rival appeals, and an officer decides" {
  key: AppealKey = ("president", "first", "cy")
  appeal = Private("cy", Appeal { note: "Me", made_at: noon })
  declined = Private("cy", Appeal { note: "Me", made_at: noon, declined_because: "No" })
  expect broken_by("cy", db => db.appeals.put(key, appeal)) == ""
  expect broken_by("bo", db => db.appeals.put(key, appeal)).contains("a rival appeals")

  var appealed = sample_state()
  appealed.appeals.put(key, appeal)
  expect broken_by_officer(from: appealed, db => db.appeals.put(key, declined)) == ""
  expect broken_by("ann", from: appealed, db => db.appeals.put(key, declined)) != ""
  expect broken_by_officer(from: appealed, db => db.appeals.remove(key)) != ""
}

// ## Taking down

// Bo has replied "No".
fn with_reply() -> State {
  var sample = sample_state()
  force_reply(edit sample, "No")
  sample
}

fn either_post() -> PostId { each(PostId.answer("first"), :reply("first", "bo")) }

fn ruling_on(id: PostId) -> PostRuling {
  author_id = if id is :answer(_) { "ann" } else { "bo" }
  PostRuling { post_id: id, question_id: "rent", author_id, reason: "Rude" }
}

fn edit_post(edit db: State, id: PostId, make_edit: fn(edit Post)) {
  var post = posts.find(db, id)?.post else panic("there's no such post")
  make_edit(edit post)
  posts.replace(edit db, id, post)
}

fn hide(edit db: State, id: PostId) {
  edit_post(edit db, id, post => {
    kept = Private(ruling_on(id).author_id, KeptText { text: post.text else "" })
    post = Post { ..post, text: none, takedown: Takedown { reason: "Rude", kept } }
  })
}

fn take_down(edit db: State, id: PostId) {
  hide(edit db, id)
  note(edit db, :took_down(ruling_on(id)))
}

fn rule_for(id: PostId) -> Text {
  if id is :answer(_) { "an answer can only be deleted" } else { "only its rival uses a right" }
}

test "only one of its election's officers takes a post down, and keeps just what was posted" {
  id = either_post()
  expect broken_by_officer(from: with_reply(), db => take_down(edit db, id)) == ""
  for (user_id, role) in [("sue", Role.student), ("ann", :student), ("cy", :officer)] {
    expect broken_by(user_id, role, from: with_reply(), db => take_down(edit db, id))
      .contains(rule_for(id))
  }

  expect broken_by_officer(from: with_reply(), db => {
    edit_post(edit db, id, post => post.text = "I resign")
    take_down(edit db, id)
  }).contains(rule_for(id))

  expect broken_by_officer(from: with_reply(), db => {
    take_down(edit db, id)
    edit_post(edit db, id, post => post.posted_at -= 1h)
  }).contains(rule_for(id))
}

test "a takedown goes on the record, with its own post and reason" {
  id = either_post()
  fair = ruling_on(id)
  expect broken_by_officer(from: with_reply(), db => hide(edit db, id))
    .contains("goes on the record")
  for entry in [
    PostRuling { ..fair, reason: "Other" },
    PostRuling { ..fair, author_id: "cy" },
    PostRuling { ..fair, question_id: "gym" },
    PostRuling { ..fair, post_id: :reply("first", "cy") },
  ] {
    expect broken_by_officer(from: with_reply(), db => {
      hide(edit db, id)
      note(edit db, :took_down(entry))
    }).contains("goes on the record")

    expect broken_by_officer(from: with_reply(), db => {
      take_down(edit db, id)
      note(edit db, :took_down(entry))
    }).contains("only what happened")
  }

  expect broken_by_officer(from: with_reply(), db => note(edit db, :took_down(fair)))
    .contains("only what happened")
}

test "a takedown changes nobody's words or rights" {
  expect broken_by_officer(db => {
    take_down(edit db, :answer("first"))
    force_grant(edit db, "cy")
  }) == "a takedown changes nobody's words or rights"

  // In a change, another rule would be broken first.
  before = sample_state()
  var after = copy before
  take_down(edit after, :answer("first"))
  match each("charge", "use", "remove") {
    "charge" => after.spent.put(("president", "ann"), 5)
    "use" => force_reply(edit after, "No")
    else => after.rights.remove(("first", "bo"))
  }

  expect not Change { before, after, user_id: "olive", role: 1, now: noon }.keeps_takedowns_free()
}

test "deleting a taken-down answer keeps its copy too" {
  var before = sample_state()
  hide(edit before, :answer("first"))
  has_copy = each(true, false)
  expect broken_by("ann", from: before, db => {
    edit_post(edit db, :answer("first"), post => post = post.deleted())
    if has_copy { keep_copy(edit db) }
  }) == if has_copy { "" } else { "a deleted answer's copy is what it said" }
}

// ## Putting back

fn with_taken_down(id: PostId) -> State {
  var sample = with_reply()
  hide(edit sample, id)
  sample
}

fn show(edit db: State, id: PostId, text: Str? = none) {
  posted = if id is :answer(_) { "Bo is too dear" } else { "No" }
  edit_post(edit db, id, post => post = Post { ..post, text: text else posted, takedown: none })
}

fn put_back(edit db: State, id: PostId, text: Str? = none) {
  show(edit db, id, text)
  note(edit db, :put_back(ruling_on(id)))
}

test "only one of its election's officers puts a post back, as it was, and not if it's deleted" {
  id = either_post()
  var before = with_taken_down(id)
  expect broken_by_officer(from: before, db => put_back(edit db, id)) == ""
  expect broken_by_officer(from: before, db => put_back(edit db, id, "I resign"))
    .contains(rule_for(id))
  for (user_id, role) in [("ann", Role.student), ("bo", :student), ("cy", :officer)] {
    expect broken_by(user_id, role, from: before, db => put_back(edit db, id))
      .contains(rule_for(id))
  }

  edit_post(edit before, id, post => post = post.deleted())
  expect broken_by_officer(from: before, db => put_back(edit db, id)).contains(rule_for(id))
}

test "putting back goes on the record, and gives nobody a right" {
  id = either_post()
  before = with_taken_down(id)
  expect broken_by_officer(from: before, db => show(edit db, id)).contains("goes on the record")
  expect broken_by_officer(from: before, db => note(edit db, :put_back(ruling_on(id))))
    .contains("only what happened")
  expect broken_by_officer(from: before, db => {
    show(edit db, id)
    note(edit db, :put_back(ruling_on(id)), "next")
  }).contains("only what happened")

  expect broken_by_officer(from: with_taken_down(:answer("first")), db => {
    put_back(edit db, :answer("first"))
    force_grant(edit db, "cy")
  }) == "a takedown changes nobody's words or rights"
}

// ## Reports

fn any_subject() -> Subject {
  each(Subject.question("gym"), :post(:answer("first")), :post(:reply("first", "bo")))
}

fn force_report(edit db: State, subject: Subject, reporter_id: Str = "tom") {
  report = Report {
    election_id: "president",
    subject,
    note: Private(reporter_id, Reason("Rude")),
    made_at: noon,
  }

  db.reports.put(subject.report_key(reporter_id), report)
}

fn edit_report(edit db: State, subject: Subject, make_edit: fn(edit Report)) {
  _ = db.reports.update(subject.report_key("tom"), make_edit)
}

fn take_off_page(edit db: State, subject: Subject) {
  match subject {
    :question(id) => remove_question(edit db, id)
    :post(id) => take_down(edit db, id)
  }
}

test "a report is its reporter's, of someone else's post that's on show" {
  (rule, subject) = ("a report is its reporter's", any_subject())
  var before = with_reply()
  expect broken_by("tom", from: before, db => force_report(edit db, subject)) == ""
  expect broken_by("sue", from: before, db => force_report(edit db, subject)).contains(rule)
  expect broken_by("tom", from: before, db => {
    force_report(edit db, subject)
    edit_report(edit db, subject, it => it.election_id = "next")
  }).contains(rule)

  expect broken_by("ann", db => force_report(edit db, :post(:answer("first")), "ann"))
    .contains(rule)
  take_off_page(edit before, subject)
  expect broken_by("tom", from: before, db => force_report(edit db, subject)).contains(rule)
}

test "nobody has over ten reports waiting" {
  var before = sample_state()
  earlier = each(9, 10)
  for number in 0..earlier { force_report(edit before, :question("{number}")) }
  expect broken_by("tom", from: before, db => force_report(edit db, :question("gym")))
    == if earlier < 10 { "" } else { "nobody has over ten reports waiting" }
}

test "nobody makes over thirty reports" {
  var before = sample_state()
  earlier = each(29, 30, 40)
  for number in 0..earlier {
    force_report(edit before, :question("{number}"))
    edit_report(edit before, :question("{number}"), it => it.status = :lapsed)
  }

  expect broken_by("tom", from: before, db => force_report(edit db, :question("gym")))
    == if earlier < 30 { "" } else { "nobody makes over thirty reports" }

  // One that an older version saved can still be ended.
  force_report(edit before, :question("gym"))
  expect broken_by_officer(from: before, db => {
    remove_question(edit db, "gym")
    edit_report(edit db, :question("gym"), it => it.status = :lapsed)
  }) == ""
}

test "a report lapses just when its post leaves the page, and never waits again" {
  (rule, subject) = ("a report stops waiting once", any_subject())
  var before = with_reply()
  force_report(edit before, subject)
  expect broken_by_officer(from: before, db => {
    take_off_page(edit db, subject)
    edit_report(edit db, subject, it => it.status = :lapsed)
  }) == ""

  expect broken_by_officer(from: before, db => take_off_page(edit db, subject))
    .contains("no report waits")
  expect broken_by_officer(
    from: before,
    db => edit_report(edit db, subject, it => it.status = :lapsed),
  ).contains(rule)
  expect broken_by_officer(from: before, db => db.reports.remove(subject.report_key("tom")))
    .contains(rule)
  edit_report(edit before, subject, it => it.status = :lapsed)
  expect broken_by("tom", from: before, db => force_report(edit db, subject)).contains(rule)
}

test "a withdrawn question leaves no report waiting, and erases none" {
  var before = sample_state()
  force_report(edit before, :question("gym"))
  expect broken_by("sue", from: before, db => db.questions.remove("gym"))
    .contains("no report waits")

  is_erased = each(true, false)
  expect broken_by("sue", from: before, db => {
    db.questions.remove("gym")
    edit_report(edit db, :question("gym"), it => it.status = :lapsed)
    if is_erased { db.reports.remove(Subject.question("gym").report_key("tom")) }
  }) == if is_erased { "a report stops waiting once, and for a cause" } else { "" }
}

test "only one of its election's officers dismisses a report, and leaves its note alone" {
  (rule, subject) = ("a report stops waiting once", any_subject())
  var before = with_reply()
  force_report(edit before, subject)
  dismissed = ReportStatus.dismissed(Private("tom", Reason("Fair")))
  for (user_id, role) in [("olive", Role.officer), ("tom", :student), ("cy", :officer)] {
    expect broken_by(user_id, role, from: before, db => {
      edit_report(edit db, subject, it => it.status = dismissed)
    }).contains(rule) == (user_id != "olive")
  }

  expect broken_by_officer(from: before, db => edit_report(edit db, subject, it => {
    it.status = dismissed
    it.note = Private("tom", Reason("Kind"))
  })).contains(rule)
}
