import tasks
import server/scenarios { TestClient, anonymous, checkpoint, kill, start, wait }
import ./account { joined }
import ./answers
import ./campaign { Abuse, abused, mails_to, march, wait_until }
import ./main { play }
import ./questions
import ./replies
import ./rows { PostId }
import ./threads

with scenarios

pub fn report(client: TestClient, subject: Subject, note: Str = "That's abuse") {
  client.send(Server.reports.make(subject, note))
}

// Bo has replied too. Returns the question, the answer and the reply.
fn three_posts(abuse: Abuse) -> List<Subject> {
  abuse.race.bo.reply(abuse.attack, "Ann is a liar")
  [
    :question(abuse.rent),
    :post(:answer(abuse.attack)),
    :post(:reply(abuse.attack, abuse.race.bo.id)),
  ]
}

// What someone is shown beside each of those three.
fn beside_each(abuse: Abuse, reader: TestClient) -> List<MyReport> {
  thread = reader.send(Server.threads.one(abuse.race.id, abuse.rent))
  answer = thread.answers[0]
  reply = answer.rights[0].reply else panic("Bo has replied")
  [thread.question.my_report, answer.post.my_report, reply.my_report]
}

test "anyone reports a post once, even after the election, and nobody else is sent anything new" {
  play(() => {
    abuse = abused()
    Abuse { race, sue, tom, .. } = abuse
    subjects = three_posts(abuse)
    if each(false, true) { wait_until(march(16)) }
    others = [race.ann.client, race.bo.client, race.cy.client]
    was = others.map(it => abuse.sent_to(it))
    for subject in subjects {
      report(sue, subject)
      expect report(sue, subject) fails e and e.message == "You've already reported this."
      expect report(anonymous(), subject) fails e and e.kind is :signed_out
    }

    expect beside_each(abuse, sue) == [:waiting, :waiting, :waiting]
    expect beside_each(abuse, tom) == [:available, :available, :available]
    for subject in subjects { report(tom, subject) }
    expect others.map(it => abuse.sent_to(it)) == was
  })
}

test "a candidate reports a question or a rival's post, and not their own" {
  play(() => {
    abuse = abused()
    (ann, bo) = (abuse.race.ann.client, abuse.race.bo.client)
    [question, answer, reply] = three_posts(abuse) else panic("there are three")
    expect report(ann, answer) fails e and e.message.contains("someone else's")
    expect report(bo, reply) fails e and e.message.contains("someone else's")
    for subject in [question, reply] { report(ann, subject) }
    report(bo, answer)
    expect beside_each(abuse, ann) == [:waiting, :unavailable, :waiting]
    expect beside_each(abuse, bo) == [:available, :waiting, :unavailable]
  })
}

test "a report needs a post that exists, and a note of up to 300 characters" {
  play(() => {
    Abuse { race, sue, rent, attack, .. } = abused()
    for subject in [
      Subject.question(attack), :post(:answer(rent)), :post(:reply(attack, race.bo.id)),
      :post(:reply(attack, "")), :post(:reply(attack, "x".repeat(9_000))),
    ] {
      expect report(sue, subject) fails e and e.kind is :not_found
    }

    for (note, status) in [(Text(" "), 400), ("é".repeat(301), 400), ("é".repeat(300), 200)] {
      body = sue.new_call(Server.reports.make(:question(rent), "NOTE")).body.replace("NOTE", note)
      expect sue.post("/_calls/reports/make", body).status() == status
    }
  })
}

type Exit = removal | deletion | takedown

test "a report stops waiting for good once its own post leaves the page" {
  play(() => {
    abuse = abused()
    Abuse { race, sue, tom, rent, attack, .. } = abuse
    subjects = three_posts(abuse)
    for subject in subjects { report(sue, subject) }
    (at, exit) =
      each((0, Exit.removal), (1, :deletion), (1, :takedown), (2, :deletion), (2, :takedown))
    id = if at == 1 { PostId.answer(attack) } else { :reply(attack, race.bo.id) }
    match exit {
      :removal => race.officer.send(Server.questions.remove(rent, "Spam"))
      :deletion if at == 1 => race.ann.client.send(Server.answers.delete(attack))
      :deletion => race.bo.client.send(Server.replies.delete(attack))
      :takedown => race.take_down(id)
    }

    expect race.desk().size == 2
    expect report(tom, subjects[at]) fails e and e.kind is :forbidden
    expect beside_each(abuse, tom)[at] is :unavailable
    if exit is :takedown {
      race.put_back(id)
      report(tom, subjects[at])
    }

    expect report(sue, subjects[at]) fails e and e.kind is :forbidden
    expect beside_each(abuse, sue)
      == List.filled_by(3, it => if it == at { MyReport.lapsed } else { :waiting })
  })
}

// Tom asks ten more questions.
fn ten_questions(abuse: Abuse) -> List<Text> {
  List.filled_by(10, _ => abuse.tom.send(Server.questions.ask(abuse.race.id, "Why?", false)))
}

test "someone has ten reports waiting in an election at most" {
  play(() => {
    abuse = abused()
    Abuse { race, sue, tom, rent, attack, .. } = abuse
    asked = ten_questions(abuse)
    for id in asked { report(sue, :question(id)) }
    wait(1m)
    since = checkpoint()
    expect report(sue, :post(:answer(attack))) fails e and e.message.contains("10 reports waiting")
    expect mails_to(["admin", "olive"], since) == [0, 0]

    other = race.open_another()
    report(sue, :question(tom.send(Server.questions.ask(other, "Why?", true))))

    race.officer.send(Server.questions.remove(asked[0], "Spam"))
    tom.send(Server.questions.withdraw(asked[1]))
    expect race.desk().size == 8
    report(sue, :post(:answer(attack)))
    expect race.desk().size == 9
    report(sue, :question(rent))
    race.dismiss()
    report(sue, :question(tom.send(Server.questions.ask(race.id, "Why not?", true))))
  })
}

test "reports that are sent at once get past neither limit" {
  play(() => {
    abuse = abused()
    asked = ten_questions(abuse) + [abuse.rent]
    statuses = tasks.map_index(22, at => {
      abuse.sue.post_call(Server.reports.make(:question(asked[at / 2]), "Spam")).status()
    })

    expect statuses.sorted() == List.filled(10, 200) + List.filled(12, 403)
  })
}

// Asks a question, reports it and withdraws it, that many times.
pub fn report_own_questions(student: TestClient, election_id: Str, rounds: Int) {
  for _ in 0..rounds {
    id = student.send(Server.questions.ask(election_id, "Why?", false))
    report(student, :question(id))
    student.send(Server.questions.withdraw(id))
  }
}

pub const over_thirty = "You've made 30 reports, which is the most for one election."

test "someone makes thirty reports in an election at most, counting those of withdrawn questions" {
  play(() => {
    Abuse { race, sue, tom, .. } = abused()
    (uma, gym) = (joined("uma"), tom.send(Server.questions.ask(race.id, "Gym?", true)))
    since = checkpoint()
    report_own_questions(uma, race.id, 30)
    expect mails_to(["admin", "olive"], since) == [30, 30] and race.desk().is_empty()

    expect report(uma, :question(gym)) fails e and e.message == over_thirty
    kill()
    start([])
    expect report(uma, :question(gym)) fails e and e.message == over_thirty
    expect mails_to(["admin", "olive"], since) == [30, 30] and race.desk().is_empty()

    report(sue, :question(gym))
    other = race.open_another()
    report(uma, :question(tom.send(Server.questions.ask(other, "Why?", true))))
  })
}

test "dismissed, lapsed and waiting reports count too, and several at once get no further" {
  play(() => {
    abuse = abused()
    Abuse { race, sue, rent, attack, .. } = abuse
    report_own_questions(sue, race.id, 26)
    report(sue, :question(rent))
    race.dismiss()
    report(sue, :post(:answer(attack)))
    race.take_down(:answer(attack))
    asked = ten_questions(abuse)
    replies =
      tasks.map_index(10, at => sue.post_call(Server.reports.make(:question(asked[at]), "Spam")))
    expect replies.count(it => it.status() == 200) == 2
    expect replies.count(it => it.contains("made 30 reports")) == 8
  })
}
