// The reports that wait for an election's officers, by post.
import calls { Seen }
import server/backend { Staff, Tx, User }
import ./access
import ./account
import ./reports
import ./rows { Reason, Subject, reporter_of }
import ./state { State }

// All that a dismissal depends on. `report_count` has the ones that no longer wait too, so any new
// report changes it. A question gets its `first_wording` when it's reworded.
pub data Reported { subject: Subject, report_count: Int, first_wording: Text? }

fn Reported.new(db: State, subject: Subject) -> Reported {
  first_wording = if subject is :question(id) {
    access.first_wording(access.question(db, id))
  } else {
    none
  }

  Reported { subject, report_count: db.reports.count_under(subject.key()), first_wording }
}

pub data WaitingReport { key reporter_id: Text, reporter: Text, note: Text, made_at: Moment }

// `author_id` is none for a question, whose asker may be a secret. The oldest report is first.
pub data Entry {
  reported: Reported,
  question_id: Text,
  author_id: Text?,
  text: Text,
  reports: List<WaitingReport>,
}

// The post that has waited longest is first.
export query entries(user: User, db: State, election_id: Text) -> List<Entry> {
  claim if not access.is_officer_of(db, user, election_id) { succeeds and result.is_empty() }

  if not access.is_election_officer(db, user, election_id) { return [] }
  var found = List<Entry>()
  for subject in waiting_subjects(db, election_id) { found.push(entry(db, user, subject)) }
  found.sorted_by(it => it.reports.first()?.made_at else Moment.epoch())
}

// Each of an election's screens shows this, so it spares them the texts.
export query count(user: User, db: State, election_id: Text) -> Int {
  claim if not access.is_officer_of(db, user, election_id) { succeeds and result == 0 }

  if access.is_election_officer(db, user, election_id) {
    waiting_subjects(db, election_id).size
  } else {
    0
  }
}

// One post's reports are next to each other in the table.
fn waiting_subjects(db: State, election_id: Str) -> List<Subject> {
  var found = List<Subject>()
  for row in db.reports.all_with_key(it => it.waiting_in, election_id) {
    subject = row.value().subject
    if found.last() != subject { found.push(subject) }
  }

  found
}

fn entry(db: State, user: User, subject: Subject) -> Entry {
  waiting = db.reports.all_with_key(it => it.waiting_on, subject.key()).to_list()
  shown = waiting.filter_map(((key, report)) => some(WaitingReport {
    reporter_id: reporter_of(key),
    reporter: account.name_of(db, reporter_of(key)),
    note: try access.report_text(db, user, key)?.note,
    made_at: report.made_at,
  }))

  (question_id, author_id, text): (Text, Text?, Text?) = match subject {
    :question(id) => (id, none, access.question_text(access.question(db, id)))
    :post(id) => {
      posted = access.post(db, id)
      (posted.question_id, posted.author_id, posted.post.text)
    }
  }

  Entry {
    reported: Reported(db, subject),
    question_id,
    author_id,
    text: text else panic("a report waits only while its post is on show"),
    reports: shown.sorted_by(it => it.made_at),
  }
}

// A report that comes while others wait sends no mail, and nor does a rewording, so neither may be
// dismissed unread.
export mutation dismiss(
  _: Staff,
  edit db: State,
  edit tx: Tx,
  seen: Seen<Reported>,
  reason: Reason,
) {
  subject = seen.value.subject

  // This comes first, since the other refusals would tell an outsider of a report.
  _ = access.election_to_run(db, tx.user_id, access.election_showing(db, subject))
  current = Reported(db, subject)
  news = if current.first_wording == seen.value.first_wording {
    "There's a new report of that post."
  } else {
    "That question has been reworded."
  }

  seen.check_unchanged(current, "{news} Read it first.")
  if not reports.has_waiting(db, subject) {
    fail calls.invalid("No report of that post is waiting any more.")
  }

  reports.end_waiting(edit db, subject, reason)
}
