// Opens data that was saved before questions could be reworded, or reports were limited to thirty.
// A scene on that version wrote the files in before_rewording/, on the morning of March 1.
//
// It began as `abused` does. Then Sue asked "Will you freeze rant?", which Tom backed. Tom made
// four reports: of "Rent?", which was dismissed, of Ann's answer, which was taken down, of Sue's
// new question, which is waiting, and of a question that he then withdrew, which erased that
// report.
import server/scenarios
import ./account { signed_in }
import ./main { play }
import ./questions { Filter }
import ./reports { over_thirty, report_own_questions }
import ./upgrading { upgraded }

with scenarios

const files = embed "before_rewording/"

test "an old question can be reworded, unless it was answered, and keeps its backer and report" {
  play(() => {
    (id, sue) = (upgraded(files)[0].id, signed_in("sue"))
    listed = sue.send(Server.questions.list(id, Filter {})).questions
    expect listed.map(it => (it.text, it.first_wording is none, it.may_reword))
      == [("Will you freeze rant?", true, true), ("Rent?", true, false)]
    sue.send(Server.questions.reword(listed[0].id, "Will you freeze rent?"))

    shown = signed_in("tom").send(Server.questions.list(id, Filter {})).questions[0]
    expect shown.text == "Will you freeze rent?" and shown.first_wording == "Will you freeze rant?"
    expect shown.is_backed_by_me and shown.my_report is :waiting
  })
}

test "the three old reports that are still saved count toward the thirty" {
  play(() => {
    (id, tom) = (upgraded(files)[0].id, signed_in("tom"))
    report_own_questions(tom, id, 27)
    expect report_own_questions(tom, id, 1) fails e and e.message == over_thirty
  })
}
