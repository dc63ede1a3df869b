// The questions that students ask and back.
import calls
import text_search
import unicode
import server/backend { Now, Staff, Tx, User }
import ../share/direction { in_typed_order }
import ./access
import ./answers
import ./record
import ./reports { MyReport }
import ./rows { Question, QuestionText, Reason }
import ./state { State }

// A question as one user sees it. `asker` is none if it's unsigned.
pub data ShownQuestion {
  key id: Text,
  text: Text,            // empty if it has been removed
  first_wording: Text?,  // if it has been reworded, and not removed
  removed_because: Text?,
  asker: Text?,
  asked_at: Moment,
  backers: Int,
  is_backed_by_me: Bool,
  may_reword: Bool,
  may_withdraw: Bool,
  my_report: MyReport,
  answered_by: List<Text>,
  skipped_by: List<Text>,
}

pub fn shown(db: State, user: User, now: Moment, id: Str) -> ShownQuestion {
  claim if succeeds { result.id == id and is_true(result, db) }

  question = access.question(db, id)
  candidate_ids = access.election(db, question.election_id).ballot.map(candidate => candidate.id)
  may_withdraw = access.is_allowed(() => access.check_may_withdraw(db, user, id, now))
  ShownQuestion {
    id,
    text: access.question_text(question) else "",
    first_wording: access.first_wording(question),
    removed_because: question.removed_because,
    asker: access.asker_name(db, question),
    asked_at: question.asked_at,
    backers: db.backers.count_under(id),
    is_backed_by_me: db.backers.has((id, user.id)),
    may_reword: may_withdraw
      and access.is_allowed(() => _ = access.question_to_reword(db, user, id, now)),
    may_withdraw,
    my_report: reports.mine(db, user, :question(id), question.removed_because is none),
    answered_by: candidate_ids.filter(it => answers.has_answered(db, id, it)),
    skipped_by: candidate_ids.filter(it => has_skipped(db, id, it)),
  }
}

// Whether a voter is shown the question as it's saved, and just who has answered or skipped it.
pub spec fn is_true(sent: ShownQuestion, db: State) -> Bool {
  asked = db.questions.row(sent.id) else return false
  election = db.elections.row(asked.election_id) else return false
  is_removed = asked.removed_because is not none
  has_true_lists = every id: Text {
    (is_on_ballot, is_answered) = (election.has_candidate(id), answers.is_answered(db, sent.id, id))
    sent.answered_by.has(id) == (is_on_ballot and is_answered)
      and sent.skipped_by.has(id) == (is_on_ballot and not is_answered and not is_removed)
  }

  has_true_lists
    and sent.text == (if is_removed { "" } else { Text(asked.text) })
    and sent.first_wording == (if is_removed { none } else { asked.first_wording })
    and (asked.is_signed or sent.asker is none)
}

pub type Order = most_wanted | newest
pub type PageNumber = Int where 1 <= it <= 1_000_000

pub data Filter {
  order: Order = :most_wanted,
  search: Text = "",
  skipped_by: Text? = none,
  page: PageNumber = 1,
}

// `total` counts the questions on all of the pages.
pub data QuestionPage { questions: List<ShownQuestion>, total: Int, page: Size, page_count: Size }

const page_size = 20

// A page that's past the end gives the last one.
export query list(
  user: User,
  db: State,
  now: Now,
  election_id: Text,
  filter: Filter,
) -> QuestionPage {
  claim if succeeds {
    every sent in result.questions { is_true(sent, db) }
  }

  ids = matching(db, election_id, filter)
  page_count = max(1, ids.size.ceil_div(page_size))
  page = min(filter.page, page_count)
  on_page = ids[(page - 1) * page_size..min(page * page_size, ids.size)]
  QuestionPage {
    questions: on_page.map(id => shown(db, user, now, id)),
    total: ids.size,
    page,
    page_count,
  }
}

// Of two questions with as many backers, the one that has waited longer comes first. A removed
// question is listed only if it has answers, since candidates paid for those.
fn matching(db: State, election_id: Str, filter: Filter) -> List<Text> {
  // A candidate's page lists just the questions that they've skipped.
  claim if filter.skipped_by is some(candidate_id) {
    every id: Text {
      result.has(id)
        == (is_match(db, election_id, filter, id) and not answers.is_answered(db, id, candidate_id))
    }
  }

  var ids = List<Text>()
  for row in db.questions.all_with_key(it => it.election, election_id) {
    invariant every id: Text {
      if is_match(db, election_id, filter, id) { ids.has(id) or _rest.rows_left().has(id) }
    }

    invariant every id in ids {
      is_match(db, election_id, filter, id) or db.questions.row(id)?.removed_because is not none
    }

    text = access.question_text(row.value())
    is_listed = text is not none or db.answers.count_by(it => it.question, row.key()) > 0
    if is_listed and has_words(text else "", filter.search) { ids.push(row.key()) }
  }

  if filter.skipped_by is some(candidate_id) { ids.retain(id => has_skipped(db, id, candidate_id)) }
  match filter.order {
    :newest => ids.reverse()
    :most_wanted => ids.sort_by(id => -db.backers.count_under(id))
  }

  ids
}

spec fn is_match(db: State, election_id: Str, filter: Filter, id: Str) -> Bool {
  db.questions.row(id) is some(asked)
    and asked.election_id == election_id
    and asked.removed_because is none
    and has_words(asked.text, filter.search)
}

fn has_skipped(db: State, id: Str, candidate_id: Str) -> Bool {
  db.questions.get(id)?.removed_because is none and not answers.has_answered(db, id, candidate_id)
}

fn has_words(text: Str, search: Str) -> Bool {
  search.first_bytes(200).words().list().all(word => text_search.contains(text, word))
}

// Without a limit, one student could bury the others' questions, and run up everyone's skips.
const most_questions_each = 10

export mutation ask(
  user: User,
  edit db: State,
  edit tx: Tx,
  election_id: Text,
  text: QuestionText,
  is_signed: Bool,
) -> Text {
  access.check_may_ask(db, user, election_id, tx.now)
  if db.questions.count_by(it => it.asker, (election_id, user.id)) >= most_questions_each {
    fail calls.forbidden(
      "You've asked {most_questions_each} questions, which is the most for one election."
    )
  }

  id = tx.new_id()
  db.questions.insert(id, Question {
    election_id,
    text,
    asker_id: user.id,
    is_signed,
    asked_at: tx.now,
  })

  id
}

export mutation set_backed(user: User, edit db: State, edit tx: Tx, id: Text, is_backed: Bool) {
  access.check_may_back(db, user, access.question_on_show(db, id).election_id, tx.now)
  if is_backed { db.backers.put((id, user.id), tx.now) } else { db.backers.remove((id, user.id)) }
}

export mutation reword(user: User, edit db: State, edit tx: Tx, id: Text, text: QuestionText) {
  // The rules say what else stays, in this row and in the other tables.
  claim if succeeds { db.questions.row(id)?.text == text }
  claim db.questions.differs_only_at((old db).questions, id)

  asked = access.question_to_reword(db, user, id, tx.now)

  // A stray space, new line or direction character can't be seen, so it mustn't use up their one
  // chance.
  if unicode.trim(in_typed_order(text)) == unicode.trim(in_typed_order(asked.text)) {
    fail calls.invalid("That's the same as before. You can still reword it.", field: "text")
  }

  db.questions.put(id, Question { ..asked, text, first_wording: asked.text })
}

export mutation withdraw(user: User, edit db: State, edit tx: Tx, id: Text) {
  access.check_may_withdraw(db, user, id, tx.now)
  db.questions.remove(id)
  for key in db.backers.all().under(id).keys() { db.backers.remove(key) }
  reports.lapse(edit db, :question(id))
}

// For abuse, spam or a repeat. The reason is public.
export mutation remove(_: Staff, edit db: State, edit tx: Tx, id: Text, reason: Reason) {
  question = access.question_on_show(db, id)
  _ = access.election_to_run(db, tx.user_id, question.election_id)
  db.questions.put(id, Question { ..question, removed_because: reason })
  reports.lapse(edit db, :question(id))
  record.add(edit db, edit tx, question.election_id, :removed_question(reason))
}
