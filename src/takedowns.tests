import tasks
import test_tabs { css }
import server/scenarios { TestClient, checkpoint, kill, start, wait }
import ./answers
import ./appeals
import ./campaign { Abuse, abused, filler, mail_counts, march, slur, wait_until }
import ./main { play }
import ./people
import ./questions
import ./replies
import ./reports { report }

with scenarios

// Which of Ann, Bo, Cy, the admin, Olive and Sue are sent this text anywhere.
fn readers_of(abuse: Abuse, text: Str) -> List<Text> {
  race = abuse.race
  everyone: List<(Text, TestClient)> = [
    ("Ann", race.ann.client), ("Bo", race.bo.client), ("Cy", race.cy.client),
    ("admin", race.officer), ("Olive", abuse.olive), ("Sue", abuse.sue),
  ]
  everyone.filter(it => abuse.sent_to(it.1).contains(text)).map(it => it.0)
}

test "two officers take an answer down at once, and only a few can still read it" {
  play(() => {
    abuse = abused()
    Abuse { race, olive, sue, attack, .. } = abuse
    report(sue, :post(:answer(attack)))
    taking = Server.takedowns.take_down(:answer(attack), "Gives a home address")
    (officers, since) = ([copy race.officer, copy olive], checkpoint())
    expect tasks.map_index(2, at => officers[at].post_call(taking).status()).sorted() == [200, 400]
    expect race.takedowns() == ["down: Gives a home address"] and mail_counts(since) == [1, 0, 0]
    expect race.desk().is_empty()

    post = abuse.answers_for(each(sue, race.cy.client))[0].post
    expect post.text is none
      and post.taken_down_because == "Gives a home address"
      and post.words == 9
    expect readers_of(abuse, "Elm House") == ["Ann", "Bo", "admin", "Olive"]
    expect race.standings() == ["Ann 91 0 1", "Bo 100 0 1", "Cy 100 0 1"]
  })
}

test "replies, appeals and grants go on beneath an answer that's taken down" {
  play(() => {
    abuse = abused()
    Abuse { race, sue, attack, .. } = abuse
    race.take_down(:answer(attack))
    expect race.bo.reply(attack, filler(10)) fails e and e.message.contains("had only 9")
    race.bo.reply(attack, filler(9))
    expect abuse.answers_for(sue)[0].rights[0].reply?.text == filler(9).trim()

    race.cy.client.send(Server.appeals.make(attack, "Was it about me?"))
    expect readers_of(abuse, slur) == ["Ann", "Bo", "admin", "Olive"]
    race.grant(attack, race.cy.id)
    expect readers_of(abuse, slur) == ["Ann", "Bo", "Cy", "admin", "Olive"]
  })
}

test "a reply that's taken down stays used, and only its author and the officers can read it" {
  play(() => {
    abuse = abused()
    Abuse { race, sue, attack, .. } = abuse
    race.grant(attack, race.cy.id)
    race.bo.reply(attack, "Ann is a liar")
    race.take_down(:reply(attack, race.bo.id))
    reply = abuse.answers_for(each(sue, race.ann.client))[0].rights[0].reply
    expect reply?.taken_down_because == "Gives a home address" and reply?.words == 4
    expect readers_of(abuse, "liar") == ["Bo", "admin", "Olive"]
    expect race.bo.reply(attack, "No") fails e and e.message.contains("already used")
    expect race.standings() == ["Ann 91 1 0", "Bo 100 0 1", "Cy 100 0 1"]

    race.bo.client.send(Server.replies.delete(attack))
    expect abuse.answers_for(sue)[0].rights[0].reply?.taken_down_because is none
    expect readers_of(abuse, "liar").is_empty()
  })
}

test "a taken-down answer can be deleted, and is one of the three tries either way" {
  play(() => {
    abuse = abused()
    Abuse { race, sue, rent, attack, .. } = abuse
    race.take_down(:answer(attack))
    race.ann.client.send(Server.answers.delete(attack))
    post = abuse.answers_for(sue)[0].post
    expect post.text is none and post.taken_down_because is none
    expect abuse.answers_for(race.bo.client)[0].deleted_text == slur
    expect readers_of(abuse, slur) == ["Ann", "Bo", "admin", "Olive"]
    expect race.takedowns() == ["down: Gives a home address"]

    race.ann.client.send(Server.answers.delete(race.ann.answer(rent, "No")))
    race.take_down(:answer(race.ann.answer(rent, "Yes")))
    expect race.ann.answer(rent, "Maybe") fails e and e.message.contains("which is the most")
    expect race.standings()[0] == "Ann 89 0 1"
  })
}

test "only a post that's on show can be taken down, even under a removed question" {
  play(() => {
    Abuse { race, rent, attack, .. } = abused()
    for id in [PostId.answer(rent), :reply(attack, race.bo.id), :reply(attack, "")] {
      expect race.take_down(id) fails e and e.kind is :not_found
    }

    deleted = race.cy.answer(rent, "Hm")
    race.cy.client.send(Server.answers.delete(deleted))
    expect race.take_down(:answer(deleted)) fails e and e.message.contains("already left the page")
    race.officer.send(Server.questions.remove(rent, "Spam"))
    race.take_down(:answer(attack))
    expect race.takedowns().size == 1
  })
}

test "only an officer who didn't stand takes a post down or reads it, however late" {
  play(() => {
    abuse = abused()
    Abuse { race, sue, attack, .. } = abuse
    taking = Server.takedowns.take_down(:answer(attack), "Rude")
    wait_until(march(16))
    race.officer.send(Server.people.set_role(race.cy.id, each(:officer, :admin)))
    for client in [sue, race.bo.client, race.cy.client] {
      expect client.send(taking) fails e and e.kind is :forbidden
    }

    race.officer.send(taking)
    expect readers_of(abuse, slur) == ["Ann", "Bo", "admin", "Olive"]
  })
}

// ## Putting back

test "a post that's put back is just as it was, in its old place, and can be taken down again" {
  play(() => {
    abuse = abused()
    Abuse { race, sue, rent, attack, .. } = abuse
    race.bo.reply(attack, "Ann is a liar")
    wait(1h)
    race.grant(attack, race.cy.id)
    race.cy.reply(attack, "Both are")
    _ = race.cy.answer(rent, "Build")
    (id, was) = (each(PostId.answer(attack), :reply(attack, race.bo.id)), abuse.answers_for(sue))
    for _ in 0..2 {
      race.take_down(id)
      expect abuse.answers_for(sue) != was
      wait(1h)
      race.put_back(id)
      expect abuse.answers_for(sue) == was
      expect race.put_back(id) fails e and e.message == "That post is already on show."
    }

    expect race.rights(rent) == ["Bo: Ann is a liar", "Cy: Both are"]
    expect race.standings() == ["Ann 91 1 0", "Bo 100 0 1", "Cy 99 1 0"]
    round: List<Text> = ["down: Gives a home address", "back: It was a mistake"]
    expect race.takedowns() == round + round
  })
}

test "an answer isn't put back while its author has another on show" {
  play(() => {
    Abuse { race, rent, attack, .. } = abused()
    race.take_down(:answer(attack))
    second = race.ann.answer(rent, "I will freeze rent")
    wait(1m)
    since = checkpoint()
    expect race.put_back(:answer(attack)) fails e and e.message.contains("has another answer")
    expect race.takedowns().size == 1 and mail_counts(since) == [0, 0, 0]

    race.ann.client.send(Server.answers.delete(second))
    race.put_back(:answer(attack))
    expect race.standings()[0] == "Ann 87 1 0" and race.rights(rent) == ["Bo: unused"]
    expect mail_counts(since) == [1, 0, 0]
  })
}

test "of a new answer and a putting back that are sent at once, just one succeeds" {
  play(() => {
    abuse = abused()
    Abuse { race, sue, rent, attack, .. } = abuse
    race.take_down(:answer(attack))
    calls = [
      race.ann.client.new_call(Server.answers.post(rent, "I will freeze rent")),
      race.officer.new_call(Server.takedowns.put_back(:answer(attack), "Fair")),
    ]
    first = each(0, 1)
    statuses = tasks.map_index(2, at => calls[(first + at) % 2].send().status()).sorted()
    expect statuses[0] == 200 and statuses[1] is 400 | 403
    expect abuse.answers_for(sue).count(it => it.post.text is not none) == 1
  })
}

test "a post that its author has deleted isn't put back, whether or not it was taken down" {
  play(() => {
    Abuse { race, attack, .. } = abused()
    race.bo.reply(attack, "Ann is a liar")
    ids = [PostId.answer(attack), :reply(attack, race.bo.id)]
    if each(true, false) {
      for id in ids { race.take_down(id) }
    }

    race.ann.client.send(Server.answers.delete(attack))
    race.bo.client.send(Server.replies.delete(attack))
    for id in ids {
      expect race.put_back(id) fails e and e.message.contains("has deleted it")
    }
  })
}

test "long after the election, and after a restart, only one of its officers puts a post back" {
  play(() => {
    abuse = abused()
    Abuse { race, olive, sue, rent, attack, .. } = abuse
    was = abuse.answers_for(sue)[0].post
    wait_until(march(16))
    race.officer.send(Server.people.set_role(race.bo.id, :officer))
    race.take_down(:answer(attack))
    if each(true, false) { race.officer.send(Server.questions.remove(rent, "Spam")) }
    putting = Server.takedowns.put_back(:answer(attack), "Fair")
    for client in [race.ann.client, race.bo.client] {
      expect client.send(putting) fails e and e.kind is :forbidden
    }

    kill()
    start([])
    expect abuse.answers_for(sue)[0].post.text is none
    olive.send(putting)
    expect abuse.answers_for(sue)[0].post == was
  })
}

// ## On the page

const public_reason = "Your reason, which everyone will see"

test "an officer takes an answer down and puts it back, and a voter sees why" with test_tabs {
  play(() => {
    Abuse { race, sue, rent, attack, .. } = abused()
    race.bo.reply(attack, "I am not")
    office = race.officer.open_tab(race.thread_path(rent))
    office.click("Take down this answer")
    office.type(public_reason, "Gives a home address")
    office.click("Take down")
    expect office.texts(css(".kept .words")) == [slur]

    voter = sue.open_tab(race.thread_path(rent), browser: "sue")
    expect voter.texts(css(".taken-down"))
      == ["An officer took down this answer of 9 words: Gives a home address"]
    expect voter.texts(css(".answer .words")) == ["I am not"] and voter.count(css(".deleted")) == 0
    expect not voter.is_visible("Put back this answer")
      and not voter.is_visible("Take down this free reply")
    voter.visit("/elections/{race.id}/candidates/{race.ann.id}")
    expect voter.attribute(css(".wasted"), "aria-label") == "9 words, taken down: Rent?"
    expect not voter.received_text().contains("Elm House")

    office.click("Put back this answer")
    office.type(public_reason, "It's a hall")
    office.click("Put back")
    expect office.texts(css(".answer .words")) == [slur, "I am not"]
      and office.count(css(".kept")) == 0
    voter.click("Rulings")
    expect voter.texts(css(".rulings p"))[..2]
      == ["Ann Abara's answer was put back.", "Ann Abara's answer was taken down."]
    expect voter.texts(css(".rulings blockquote")) == ["It's a hall", "Gives a home address"]
  })
}

test "a taken-down reply is drawn beneath its answer, and its author reads and deletes it"
    with test_tabs {
  play(() => {
    Abuse { race, rent, attack, .. } = abused()
    race.bo.reply(attack, "Ann is a liar")
    office = race.officer.open_tab(race.thread_path(rent))
    office.click("Take down this free reply")
    office.type(public_reason, "Abuse")
    office.click("Take down")

    ann = race.ann.client.open_tab(race.thread_path(rent), browser: "ann")
    expect ann.texts(css(".answer .reply .taken-down"))
      == ["An officer took down this free reply of 4 words: Abuse"]
    expect not ann.received_text().contains("liar")
    bo = race.bo.client.open_tab(race.thread_path(rent), browser: "bo")
    expect bo.texts(css(".kept .words")) == ["Ann is a liar"]
    bo.click("Delete reply")
    bo.click("Delete")
    expect bo.is_visible("This reply was deleted by its author.") and bo.count(css(".kept")) == 0
    bo.click("Rulings")
    expect bo.texts(css(".rulings p"))[0] == "Bo Berg's free reply was taken down."
  })
}

test "an author deletes a taken-down answer, and an officer is told why it stays down"
    with test_tabs {
  play(() => {
    Abuse { race, rent, attack, .. } = abused()
    race.take_down(:answer(attack))
    race.cy.client.send(Server.appeals.make(attack, "Me too"))
    office = race.officer.open_tab("/elections/{race.id}/office")
    expect office.texts(css(".appeal .words")) == [slur]

    ann = race.ann.client.open_tab(race.thread_path(rent), browser: "ann")
    expect ann.is_visible("Your answer")
    office.visit(race.thread_path(rent))
    office.click("Put back this answer")
    office.type(public_reason, "Fair")
    ann.click("Delete answer")
    expect ann.has_text(css("dialog"), "no officer will be able to put it back")
    ann.click("Delete")
    expect ann.is_visible("This answer was deleted by its author. It still cost 9 words.")
    office.click("Put back")
    expect office.is_visible("Its author has deleted it, so it can't be put back.")
  })
}
