import tasks
import server/scenarios { wait }
import ./campaign { Abuse, abused, slur }
import ./main { play }
import ./people
import ./record
import ./reports { report }

with scenarios

test "the desk has one entry for two reports, and each reporter is told why it's dismissed" {
  play(() => {
    abuse = abused()
    Abuse { race, sue, tom, attack, .. } = abuse
    expect race.desk().is_empty()
    report(sue, :post(:answer(attack)), "An address")
    wait(1s)
    report(tom, :post(:answer(attack)), "Libel")
    expect race.desk() == ["{slur} sue: An address, tom: Libel"]

    others = [race.ann.client, race.bo.client, race.cy.client]
    was = others.map(it => abuse.sent_to(it))
    race.dismiss("It's a hall")
    for reporter in [copy sue, tom] {
      expect abuse.answers_for(reporter)[0].post.my_report == :dismissed("It's a hall")
    }

    expect race.desk().is_empty() and others.map(it => abuse.sent_to(it)) == was
    expect race.officer.send(Server.record.list(race.id)).size == 1
    expect report(sue, :post(:answer(attack))) fails e and e.message.contains("already reported")

    report(race.cy.client, :post(:answer(attack)), "Still")
    expect race.desk() == ["{slur} cy: Still"]
    race.dismiss("As before")
    expect abuse.answers_for(sue)[0].post.my_report == :dismissed("It's a hall")
  })
}

test "the post that has waited longest is first, and a dismissed report's wait doesn't count" {
  play(() => {
    Abuse { race, sue, tom, rent, attack, .. } = abused()
    race.bo.reply(attack, "Liar")
    reply = Subject.post(:reply(attack, race.bo.id))
    reports = [
      (copy tom, copy reply),
      (copy sue, Subject.question(rent)),
      (copy sue, Subject.post(:answer(attack))),
      (sue, copy reply),
    ]
    for (reporter, subject) in reports {
      report(reporter, subject, "No")
      wait(1s)
    }

    expect race.desk() == ["Liar tom: No, sue: No", "Rent? sue: No", "{slur} sue: No"]
    race.dismiss()
    report(race.cy.client, reply, "No")
    expect race.desk() == ["Rent? sue: No", "{slur} sue: No", "Liar cy: No"]
  })
}

test "a report isn't dismissed unread, or twice" {
  play(() => {
    Abuse { race, olive, sue, tom, rent, .. } = abused()
    report(sue, :question(rent))
    stale = Seen.of(olive.send(Server.desk.entries(race.id))[0].reported)
    if each(true, false) { race.dismiss() }
    report(tom, :question(rent))
    expect olive.send(Server.desk.dismiss(stale, "No")) fails e and e.message.contains("new report")

    fresh = Seen.of(olive.send(Server.desk.entries(race.id))[0].reported)
    officers = [copy race.officer, olive]
    statuses =
      tasks.map_index(2, at => officers[at].post_call(Server.desk.dismiss(fresh, "No")).status())
    expect statuses.sorted() == [200, 400]
  })
}

test "someone who stood, and is now an officer, can't see a report or probe for one" {
  play(() => {
    abuse = abused()
    Abuse { race, sue, attack, .. } = abuse
    wait(24h * 15)
    race.officer.send(Server.people.set_role(race.bo.id, each(:officer, :admin)))
    was = abuse.sent_to(race.bo.client)
    report(sue, :post(:answer(attack)))
    expect abuse.sent_to(race.bo.client) == was
    for report_count in 0..=1 {
      seen = Seen.of(Reported { subject: :post(:answer(attack)), report_count })
      expect race.bo.client.send(Server.desk.dismiss(seen, "No")) fails e
        and e.message.contains("can't be its officer")
    }

    expect race.desk().size == 1
    race.take_down(:answer(attack))
    race.put_back(:answer(attack))
    expect race.desk().is_empty()
  })
}
