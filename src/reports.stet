// Anyone can tell the officers about a post. However many do, it stays on show until one rules.
import calls
import server/backend { Tx, User }
import server/private_rows { Private }
import ./access
import ./desk_mail
import ./rows { Reason, Report, Subject }
import ./state { State }

// Without a limit, one student could bury the desk.
const most_waiting_each = 10

export mutation make(user: User, edit db: State, edit tx: Tx, subject: Subject, note: Reason) {
  election_id = access.check_may_report(db, user, subject)
  if db.reports.count_by(it => it.waiting_from, (election_id, user.id)) >= most_waiting_each {
    fail calls.forbidden(
      "You have {most_waiting_each} reports waiting, which is the most for one election."
    )
  }

  if db.reports.count_by(it => it.waiting_on, subject.key()) == 0 {
    desk_mail.queue(edit tx, election_id, access.election(db, election_id), :report)
  }

  report = Report { election_id, subject, note: Private(user.id, note), made_at: tx.now }
  db.reports.insert(subject.report_key(user.id), report)
}

// For a post that's leaving the page.
pub fn lapse(edit db: State, subject: Subject) {
  for key in db.reports.all_with_key(it => it.waiting_on, subject.key()).keys() {
    _ = db.reports.update(key, it => it.status = :lapsed)
  }
}

// For a question that's withdrawn, which leaves nothing behind.
pub fn forget(edit db: State, question_id: Str) {
  for key in db.reports.all().under(Subject.question(question_id).key()).keys() {
    db.reports.remove(key)
  }
}

// Where the user stands with a report of one post.
pub type MyReport = unavailable | available | waiting | dismissed(reason: Text) | lapsed

pub fn mine(db: State, user: User, subject: Subject, may_report: Bool) -> MyReport {
  key = subject.report_key(user.id)
  report = db.reports.get(key) else return if may_report { :available } else { :unavailable }
  if access.report_text(db, user, key)?.dismissed_because is some(reason) {
    return :dismissed(reason)
  }

  if report.status is :waiting { :waiting } else { :lapsed }
}
