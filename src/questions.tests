import test_tabs { css }
import server/scenarios { wait }
import ./account { joined }
import ./campaign { march, opened, prepared, wait_until }
import ./main { play }

with scenarios

test "questions are listed by their backers or their age, and can be searched" {
  play(() => {
    (race, sue, tom) = (opened(), joined("sue"), joined("tom"))
    (_, gym, cafe) = (race.ask("Rent?"), race.ask("Gym fees?"), race.ask("Café fees?"))
    _ = race.ask("Buses?")
    for student in [copy sue, copy sue, tom] {
      student.send(Server.questions.set_backed(gym, true))
    }

    for is_backed in [true, false] { sue.send(Server.questions.set_backed(cafe, is_backed)) }

    expect race.questions().map(it => "{it.text} {it.backers}")
      == ["Gym fees? 2", "Rent? 0", "Café fees? 0", "Buses? 0"]
    expect race.questions(Filter { order: :newest }).map(it => it.text)
      == ["Buses?", "Café fees?", "Gym fees?", "Rent?"]
    expect race.questions(Filter { search: "FEES cafe" }).map(it => it.text) == ["Café fees?"]
  })
}

test "a student may ask ten questions, and the second page starts where the first ends" {
  play(() => {
    race = opened()
    for name in ["sue", "tom"] {
      student = joined(name)
      for number in 1..=10 {
        _ = student.send(Server.questions.ask(race.id, "{name} {number}", true))
      }

      expect student.send(Server.questions.ask(race.id, "More?", true)) fails e
        and e.message.contains("You've asked 10 questions")
    }

    _ = race.ask("Last?")
    expect race.questions().size == 20 and race.questions()[19].text == "tom 10"
    for page in [2, 3] {
      expect race.questions(Filter { page }).map(it => it.text) == ["Last?"]
    }
  })
}

test "a removed question is still one of a student's ten, and a withdrawn one isn't" {
  play(() => {
    (race, sue) = (opened(allowance: 100), joined("sue"))
    asking = Server.questions.ask(race.id, "Why?", true)
    asked = List.filled_by(10, _ => sue.send(asking))
    race.officer.send(Server.questions.remove(asked[0], "Spam"))
    expect sue.send(asking) fails e and e.message.contains("You've asked 10 questions")

    sue.send(Server.questions.withdraw(asked[1]))
    _ = sue.send(asking)
    expect sue.send(asking) fails e and e.message.contains("You've asked 10 questions")
  })
}

test "a candidate can't ask or back a question" {
  play(() => {
    race = opened()
    expect race.ann.client.send(Server.questions.ask(race.id, "Aren't I great?", false)) fails e
      and e.message.contains("Candidates answer the questions")
    expect race.ann.client.send(Server.questions.set_backed(race.ask(), true)) fails e
      and e.message.contains("Candidates answer the questions")
  })
}

test "a candidate can't ask in another election, from when theirs opens until it's over" {
  play(() => {
    race = prepared()
    (ann, other) = (race.ann.client, race.open_another())
    (first, spare) = (
      ann.send(Server.questions.ask(other, "Rent?", true)),
      ann.send(Server.questions.ask(other, "Gym?", true)),
    )
    race.open()
    attacking = Server.questions.ask(other, "Why does Bo Berg lie about rent?", each(true, false))
    expect ann.send(attacking) fails e
      and e.message.contains("can't ask a question in any election")

    theirs = joined("sue").send(Server.questions.ask(other, "Buses?", true))
    ann.send(Server.questions.set_backed(theirs, true))
    ann.send(Server.questions.withdraw(spare))
    listed = race.officer.send(Server.questions.list(other, Filter {})).questions
    expect listed.map(it => (it.id, it.backers)) == [(theirs, 1), (first, 0)]

    wait_until(march(9) - 1m)
    expect ann.send(attacking) fails e and e.kind is :forbidden
    wait(1m)
    _ = ann.send(attacking)
  })
}

test "a candidate with a granted reply outstanding can ask once it's used or past due" {
  play(() => {
    race = opened()
    (other, attack) = (race.open_another(), race.ann.answer(race.ask(), "Some people lie"))
    asking = Server.questions.ask(other, "Why?", true)
    wait_until(march(9) - 2m)
    race.grant(attack, race.bo.id)
    wait_until(march(10) - 3m)
    _ = race.ann.client.send(asking)
    expect race.bo.client.send(asking) fails e and e.kind is :forbidden
    if each(true, false) { race.bo.reply(attack, "Not I") } else { wait(2m) }
    _ = race.bo.client.send(asking)
  })
}

test "questions are asked, backed and withdrawn only while the campaign is open" {
  play(() => {
    race = prepared()
    expect race.ask() fails e and e.message.contains("hasn't opened")
    race.open()
    id = race.ask()
    wait_until(march(8))
    expect race.ask() fails e and e.message.contains("have closed")
    expect race.officer.send(Server.questions.set_backed(id, true)) fails e
      and e.message.contains("have closed")
    expect race.officer.send(Server.questions.withdraw(id)) fails e
      and e.message.contains("have closed")
  })
}

test "only its asker can withdraw a question" {
  play(() => {
    (race, sue) = (opened(), joined("sue"))
    id = race.ask()
    sue.send(Server.questions.set_backed(id, true))
    expect sue.send(Server.questions.withdraw(id)) fails e
      and e.message == "That isn't your question."
    race.officer.send(Server.questions.withdraw(id))
    expect race.questions().is_empty()
    expect sue.send(Server.questions.set_backed(id, true)) fails e
      and e.message.contains("withdrawn")
  })
}

// ## Through the page

test "a student asks with and without their name, backs a question and withdraws one"
    with test_tabs {
  play(() => {
    race = opened()
    tab = joined("sue").open_tab("/")
    tab.click("President")
    expect tab.is_visible("Nobody has asked a question yet.")
    tab.type("Your question", "Rent?")
    tab.click("Ask")
    tab.type("Your question", "Gym?")
    tab.click("Show my name")
    tab.click("Ask")
    expect tab.texts(css(".question h3")) == ["Gym?", "Rent?"]
    expect tab.texts(css(".question .byline > span")) == ["Asked by a student", "Asked by sue"]

    race.officer.send(Server.questions.set_backed(race.questions()[0].id, true))
    tab.click("Back “Rent?”")
    tab.click("Most wanted")
    expect tab.texts(css(".question h3")) == ["Rent?", "Gym?"]
    expect tab.texts(css(".back")) == ["2", "0"]

    tab.click("Withdraw “Rent?”")
    tab.click("Withdraw")
    expect tab.texts(css(".question h3")) == ["Gym?"]
    tab.type("Search the questions", "rent")
    expect tab.is_visible("No question has those words.")
  })
}

test "a candidate's page offers no way to ask or back" with test_tabs {
  play(() => {
    race = opened()
    _ = race.ask("Rent?")
    tab = race.ann.client.open_tab("/elections/{race.id}")
    expect tab.is_disabled("Back “Rent?”") and not tab.is_visible("Ask")
    expect tab.texts(css("main .alert"))
      == ["You're a candidate, so you can't ask a question in any election until yours is over."]
  })
}

test "another election's page tells a candidate why they can't ask, and lets them back"
    with test_tabs {
  play(() => {
    race = opened()
    other = race.open_another()
    _ = race.officer.send(Server.questions.ask(other, "Rent?", true))
    tab = race.ann.client.open_tab("/elections/{other}")
    expect not tab.is_visible("Ask")
      and tab.is_visible(
        "You're a candidate, so you can't ask a question in any election until yours is over. You can still back questions here."
      )
    tab.click("Back “Rent?”")
    tab.reload()
    expect tab.texts(css(".back")) == ["1"]
  })
}

test "an officer removes a question, which hides its text but not its answers" with test_tabs {
  play(() => {
    race = opened()
    (rude, spam, _) = (race.ask("Why is Bo a fool?"), race.ask("Buy socks"), race.ask("Rent?"))
    attack = race.ann.answer(rude, "Ask Bo")
    expect race.bo.client.send(Server.questions.remove(rude, "Rude")) fails e
      and e.kind is :forbidden
    race.officer.send(Server.questions.remove(spam, "Spam"))
    office = race.officer.open_tab(race.thread_path(rude))
    office.click("Remove question")
    office.type("Your reason, which everyone will see", "Abusive")
    office.click("Remove")

    expect race.standings() == ["Ann 18 0 1", "Bo 20 0 1", "Cy 20 0 1"]
    expect race.cy.answer(rude, "He isn't") fails e and e.message.contains("has removed that")
    expect race.officer.send(Server.questions.withdraw(spam)) fails e
      and e.message.contains("has removed that")
    expect race.questions(Filter { search: "fool" }).is_empty()
    race.bo.reply(attack, "I'm not")

    voter = joined("sue").open_tab("/elections/{race.id}", browser: "phone")
    expect voter.texts(css(".question h3")) == ["A question that was removed", "Rent?"]
    voter.click("A question that was removed")
    expect voter.texts(css(".words")) == ["Ask Bo", "I'm not"] and voter.count(css(".skipped")) == 0
    voter.click("Rulings")
    expect voter.texts(css("blockquote")) == ["Abusive", "Spam"]
    expect not voter.received_text().contains("fool")
  })
}

test "a student turns to the second page, and a search starts again from the first" with test_tabs {
  play(() => {
    race = opened()
    for name in ["sue", "tom"] {
      student = joined(name)
      for number in 1..=10 {
        _ = student.send(Server.questions.ask(race.id, "{name} {number}", true))
      }
    }

    _ = race.ask("Last?")
    tab = race.officer.open_tab("/elections/{race.id}")
    expect tab.count(css(".question")) == 20
    tab.click(css("button", text: "2"))
    expect tab.texts(css(".question h3")) == ["Last?"]
    tab.type("Search the questions", "10")
    expect tab.texts(css(".question h3")) == ["sue 10", "tom 10"]
  })
}
