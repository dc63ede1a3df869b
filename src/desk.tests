import tasks
import test_tabs { BrowserTab, css }
import server/scenarios { becomes_true, wait }
import ./account { joined }
import ./appeals
import ./campaign { Abuse, abused, march, slur, wait_until }
import ./main { play }
import ./people
import ./record
import ./reports { report }

with scenarios

test "the desk has one entry for two reports, and each reporter is told why it's dismissed" {
  play(() => {
    abuse = abused()
    Abuse { race, sue, tom, attack, .. } = abuse
    expect race.desk().is_empty()
    report(sue, :post(:answer(attack)), "An address")
    wait(1s)
    report(tom, :post(:answer(attack)), "Libel")
    expect race.desk() == ["{slur} sue: An address, tom: Libel"]

    others = [race.ann.client, race.bo.client, race.cy.client]
    was = others.map(it => abuse.sent_to(it))
    race.dismiss("It's a hall")
    for reporter in [copy sue, tom] {
      expect abuse.answers_for(reporter)[0].post.my_report == :dismissed("It's a hall")
    }

    expect race.desk().is_empty() and others.map(it => abuse.sent_to(it)) == was
    expect race.officer.send(Server.record.list(race.id)).size == 1
    expect report(sue, :post(:answer(attack))) fails e and e.message.contains("already reported")

    report(race.cy.client, :post(:answer(attack)), "Still")
    expect race.desk() == ["{slur} cy: Still"]
    race.dismiss("As before")
    expect abuse.answers_for(sue)[0].post.my_report == :dismissed("It's a hall")
  })
}

test "the post that has waited longest is first, and a dismissed report's wait doesn't count" {
  play(() => {
    Abuse { race, sue, tom, rent, attack, .. } = abused()
    race.bo.reply(attack, "Liar")
    reply = Subject.post(:reply(attack, race.bo.id))
    reports = [
      (copy tom, copy reply),
      (copy sue, Subject.question(rent)),
      (copy sue, Subject.post(:answer(attack))),
      (sue, copy reply),
    ]
    for (reporter, subject) in reports {
      report(reporter, subject, "No")
      wait(1s)
    }

    expect race.desk() == ["Liar tom: No, sue: No", "Rent? sue: No", "{slur} sue: No"]
    race.dismiss()
    report(race.cy.client, reply, "No")
    expect race.desk() == ["Rent? sue: No", "{slur} sue: No", "Liar cy: No"]
  })
}

test "a report isn't dismissed unread, or twice" {
  play(() => {
    Abuse { race, olive, sue, tom, rent, .. } = abused()
    report(sue, :question(rent))
    stale = Seen.of(olive.send(Server.desk.entries(race.id))[0].reported)
    if each(true, false) { race.dismiss() }
    report(tom, :question(rent))
    expect olive.send(Server.desk.dismiss(stale, "No")) fails e and e.message.contains("new report")

    fresh = Seen.of(olive.send(Server.desk.entries(race.id))[0].reported)
    officers = [copy race.officer, olive]
    statuses =
      tasks.map_index(2, at => officers[at].post_call(Server.desk.dismiss(fresh, "No")).status())
    expect statuses.sorted() == [200, 400]
  })
}

test "someone who stood, and is now an officer, can't see a report or probe for one" {
  play(() => {
    abuse = abused()
    Abuse { race, sue, attack, .. } = abuse
    wait_until(march(16))
    race.officer.send(Server.people.set_role(race.bo.id, each(:officer, :admin)))
    was = abuse.sent_to(race.bo.client)
    report(sue, :post(:answer(attack)))
    expect abuse.sent_to(race.bo.client) == was
    for report_count in 0..=1 {
      seen =
        Seen.of(Reported { subject: :post(:answer(attack)), report_count, first_wording: none })
      expect race.bo.client.send(Server.desk.dismiss(seen, "No")) fails e
        and e.message.contains("can't be its officer")
    }

    expect race.desk().size == 1
    race.take_down(:answer(attack))
    race.put_back(:answer(attack))
    expect race.desk().is_empty()
  })
}

// ## On the page

fn report_by_form(tab: BrowserTab, name: Str, note: Str) {
  tab.click("Report {name}")
  tab.type("What's wrong with it?", note)
  tab.click("Send to the officers")
  wait(1s)
}

test "a student reports three posts, and an officer deals with each at the desk" with test_tabs {
  play(() => {
    Abuse { race, sue, tom, rent, attack, .. } = abused()
    race.bo.reply(attack, "Ann is a liar")
    if each(false, true) { wait_until(march(16)) }
    tab = sue.open_tab("/elections/{race.id}", browser: "sue")
    report_by_form(tab, "“Rent?”", "A repeat")
    tab.click("Rent?")
    report_by_form(tab, "Ann Abara's answer", "An address")
    report_by_form(tab, "Bo Berg's free reply", "Rude")
    expect tab.texts(css(".my-report"))
      == List.filled(3, Text("Your report is waiting for an officer."))
    report(tom, :post(:answer(attack)), "Libel")

    office = race.officer.open_tab("/elections/{race.id}/office")
    expect office.texts(css(".sections .badge")) == ["3"]
    expect office.texts(css(".reported .words")) == ["Rent?", slur, "Ann is a liar"]
    expect office.texts(css(".report"))
      == ["sue: “A repeat”", "sue: “An address”", "tom: “Libel”", "sue: “Rude”"]
    for (button, label, accept) in [
      ("Dismiss: Bo Berg's free reply", "Your reason", "Dismiss"),
      ("Take down: Ann Abara's answer", "Your reason, which everyone will see", "Take down"),
      ("Remove: A question", "Your reason, which everyone will see", "Remove"),
    ] {
      office.click(button)
      office.type(label, "So ruled")
      office.click(css("dialog button", text: accept))
    }

    expect office.count(css(".reported")) == 0 and office.count(css(".sections .badge")) == 0
    expect office.count(css("dialog")) == 0 and race.takedowns() == ["down: So ruled"]
    lapsed = "You reported this before it left the page."
    expect becomes_true(5s, () => {
      tab.texts(css(".my-report")) == [lapsed, lapsed, "An officer dismissed your report: So ruled"]
    })
  })
}

test "the desk counts appeals too, and stops a dismissal if a report has just come" with test_tabs {
  play(() => {
    Abuse { race, sue, tom, attack, .. } = abused()
    race.cy.client.send(Server.appeals.make(attack, "Me too"))
    report(sue, :post(:answer(attack)))
    office = race.officer.open_tab("/elections/{race.id}/office")
    expect office.texts(css(".sections .badge")) == ["2"]
    office.click("Dismiss: Ann Abara's answer")
    office.type("Your reason", "Fair")
    report(tom, :post(:answer(attack)))
    expect becomes_true(5s, () => office.is_visible("Dismiss 2 reports"))
    office.click(css("dialog button", text: "Dismiss"))
    expect race.desk().size == 1
    office.click(css("dialog button", text: "Dismiss"))
    expect race.desk().is_empty() and office.texts(css(".sections .badge")) == ["1"]
  })
}

test "a candidate isn't offered a report of their own answer, or shown the desk" with test_tabs {
  play(() => {
    Abuse { race, sue, rent, attack, .. } = abused()
    report(sue, :post(:answer(attack)), "Secret")
    tab = race.ann.client.open_tab(race.thread_path(rent))
    expect tab.is_visible("Report “Rent?”") and not tab.is_visible("Report Ann Abara's answer")
    tab.visit("/elections/{race.id}/office")
    expect tab.is_visible("This desk is for the election's officers.")
    expect not tab.received_text().contains("Secret")
  })
}

test "the rules page explains reporting, taking down and putting back" with test_tabs {
  play(() => {
    tab = joined("sue").open_tab("/rules")
    expect tab.is_visible("Reporting a post") and tab.is_visible("Taking down and putting back")
  })
}
