// Anyone can tell the officers about a post. However many do, it stays on show until one rules.
import calls
import server/backend { Tx, User }
import server/private_rows { Private }
import ./access
import ./desk_mail
import ./rows { Reason, Report, ReportKey, ReportStatus, Subject, reporter_of }
import ./state { State }

// Without a limit, one student could bury the desk.
const most_waiting_each = 10

fn count_waiting_from(db: State, election_id: Str, reporter_id: Str) -> Int {
  // The rule reads this index too, so only this claim would notice if it left a report out.
  claim every key: ReportKey {
    db.reports.rows_with(it => it.waiting_from, (election_id, reporter_id)).has(key)
      == (db.reports.row(key) is some(report)
        and report.status is :waiting
        and report.election_id == election_id
        and reporter_of(key) == reporter_id)
  }

  db.reports.count_by(it => it.waiting_from, (election_id, reporter_id))
}

// Without a limit, one student could ask, report and withdraw, and mail the officers each time.
const most_reports_each = 30

fn count_from(db: State, election_id: Str, reporter_id: Str) -> Int {
  // The rule reads this index too, so only this claim would notice if it left a report out.
  claim every key: ReportKey {
    db.reports.rows_with(it => it.reporter, (election_id, reporter_id)).has(key)
      == (db.reports.row(key)?.election_id == election_id and reporter_of(key) == reporter_id)
  }

  db.reports.count_by(it => it.reporter, (election_id, reporter_id))
}

export mutation make(user: User, edit db: State, edit tx: Tx, subject: Subject, note: Reason) {
  election_id = access.election_to_report_in(db, user, subject)
  if count_from(db, election_id, user.id) >= most_reports_each {
    fail calls.forbidden(
      "You've made {most_reports_each} reports, which is the most for one election."
    )
  }

  if count_waiting_from(db, election_id, user.id) >= most_waiting_each {
    fail calls.forbidden(
      "You have {most_waiting_each} reports waiting, which is the most for one election."
    )
  }

  // The officers are found either way, or a quick reply would show that another report is waiting.
  officer_ids = desk_mail.officer_ids(tx, access.election(db, election_id))
  if not has_waiting(db, subject) { desk_mail.queue(edit tx, officer_ids, election_id, :report) }

  report = Report { election_id, subject, note: Private(user.id, note), made_at: tx.now }
  db.reports.insert(subject.report_key(user.id), report)
}

// For a post that's leaving the page.
pub fn lapse(edit db: State, subject: Subject) { end_waiting(edit db, subject, none) }

pub fn end_waiting(edit db: State, subject: Subject, dismissed_because: Reason?) {
  claim not has_waiting(db, subject)

  keys = db.reports.all_with_key(it => it.waiting_on, subject.key()).keys()
  for done, key in keys {
    invariant every other: ReportKey {
      if (old db).reports.row(other) is some(was) {
        db.reports.row(other)
          == if keys[..done].has(other) {
            Report { ..was, status: ending(reporter_of(other), dismissed_because) }
          } else {
            was
          }
      } else {
        db.reports.row(other) is none
      }
    }

    _ = db.reports.update(key, it => it.status = ending(reporter_of(key), dismissed_because))
  }

  spec left = db.reports.rows_with(it => it.waiting_on, subject.key())
  prove every key: ReportKey { not left.has(key) }
  prove left.size() == 0 by {
    if left.size() > 0 { prove left.has(left.keys()[0]) }
  }
}

fn ending(reporter_id: Str, dismissed_because: Reason?) -> ReportStatus {
  if dismissed_because is some(reason) { :dismissed(Private(reporter_id, reason)) } else { :lapsed }
}

pub fn has_waiting(db: State, subject: Subject) -> Bool {
  db.reports.count_by(it => it.waiting_on, subject.key()) > 0
}

// Where the user stands with a report of one post.
pub type MyReport = unavailable | available | waiting | dismissed(reason: Text) | lapsed

pub fn mine(db: State, user: User, subject: Subject, may_report: Bool) -> MyReport {
  // Nobody else's report makes any difference.
  claim match db.reports.row(subject.report_key(user.id)) {
    none => result == if may_report { MyReport.available } else { :unavailable }
    some(own) => result is not :available and (result is :waiting) == (own.status is :waiting)
  }

  key = subject.report_key(user.id)
  report = db.reports.get(key) else return if may_report { :available } else { :unavailable }
  if access.report_text(db, user, key)?.dismissed_because is some(reason) {
    return :dismissed(reason)
  }

  if report.status is :waiting { :waiting } else { :lapsed }
}
