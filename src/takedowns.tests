import tasks
import server/scenarios { TestClient, wait }
import ./answers
import ./appeals
import ./campaign { Abuse, abused, filler, slur }
import ./main { play }
import ./people
import ./questions
import ./replies

with scenarios

// Which of Ann, Bo, Cy, the admin, Olive and Sue are sent this text anywhere.
fn readers_of(abuse: Abuse, text: Str) -> List<Text> {
  race = abuse.race
  everyone: List<(Text, TestClient)> = [
    ("Ann", race.ann.client), ("Bo", race.bo.client), ("Cy", race.cy.client),
    ("admin", race.officer), ("Olive", abuse.olive), ("Sue", abuse.sue),
  ]
  everyone.filter(it => abuse.sent_to(it.1).contains(text)).map(it => it.0)
}

test "two officers take an answer down at once, and only a few can still read it" {
  play(() => {
    abuse = abused()
    Abuse { race, olive, sue, attack, .. } = abuse
    taking = Server.takedowns.take_down(:answer(attack), "Gives a home address")
    officers = [copy race.officer, copy olive]
    expect tasks.map_index(2, at => officers[at].post_call(taking).status()).sorted() == [200, 400]
    expect race.takedowns() == ["down: Gives a home address"]

    post = abuse.answers_for(each(sue, race.cy.client))[0].post
    expect post.text is none
      and post.taken_down_because == "Gives a home address"
      and post.words == 9
    expect readers_of(abuse, "Elm House") == ["Ann", "Bo", "admin", "Olive"]
    expect race.standings() == ["Ann 91 0 1", "Bo 100 0 1", "Cy 100 0 1"]
  })
}

test "replies, appeals and grants go on beneath an answer that's taken down" {
  play(() => {
    abuse = abused()
    Abuse { race, sue, attack, .. } = abuse
    race.take_down(:answer(attack))
    expect race.bo.reply(attack, filler(10)) fails e and e.message.contains("had only 9")
    race.bo.reply(attack, filler(9))
    expect abuse.answers_for(sue)[0].rights[0].reply?.text == filler(9).trim()

    race.cy.client.send(Server.appeals.make(attack, "Was it about me?"))
    expect readers_of(abuse, slur) == ["Ann", "Bo", "admin", "Olive"]
    race.grant(attack, race.cy.id)
    expect readers_of(abuse, slur) == ["Ann", "Bo", "Cy", "admin", "Olive"]
  })
}

test "a reply that's taken down stays used, and only its author and the officers can read it" {
  play(() => {
    abuse = abused()
    Abuse { race, sue, attack, .. } = abuse
    race.grant(attack, race.cy.id)
    race.bo.reply(attack, "Ann is a liar")
    race.take_down(:reply(attack, race.bo.id))
    reply = abuse.answers_for(each(sue, race.ann.client))[0].rights[0].reply
    expect reply?.taken_down_because == "Gives a home address" and reply?.words == 4
    expect readers_of(abuse, "liar") == ["Bo", "admin", "Olive"]
    expect race.bo.reply(attack, "No") fails e and e.message.contains("already used")
    expect race.standings() == ["Ann 91 1 0", "Bo 100 0 1", "Cy 100 0 1"]

    race.bo.client.send(Server.replies.delete(attack))
    expect abuse.answers_for(sue)[0].rights[0].reply?.taken_down_because is none
    expect readers_of(abuse, "liar").is_empty()
  })
}

test "a taken-down answer can be deleted, and is one of the three tries either way" {
  play(() => {
    abuse = abused()
    Abuse { race, sue, rent, attack, .. } = abuse
    race.take_down(:answer(attack))
    race.ann.client.send(Server.answers.delete(attack))
    post = abuse.answers_for(sue)[0].post
    expect post.text is none and post.taken_down_because is none
    expect abuse.answers_for(race.bo.client)[0].deleted_text == slur
    expect readers_of(abuse, slur) == ["Ann", "Bo", "admin", "Olive"]
    expect race.takedowns() == ["down: Gives a home address"]

    race.ann.client.send(Server.answers.delete(race.ann.answer(rent, "No")))
    race.take_down(:answer(race.ann.answer(rent, "Yes")))
    expect race.ann.answer(rent, "Maybe") fails e and e.message.contains("which is the most")
    expect race.standings()[0] == "Ann 89 0 1"
  })
}

test "only a post that's on show can be taken down, even under a removed question" {
  play(() => {
    Abuse { race, rent, attack, .. } = abused()
    for id in [PostId.answer(rent), :reply(attack, race.bo.id), :reply(attack, "")] {
      expect race.take_down(id) fails e and e.kind is :not_found
    }

    deleted = race.cy.answer(rent, "Hm")
    race.cy.client.send(Server.answers.delete(deleted))
    expect race.take_down(:answer(deleted)) fails e and e.message.contains("already left the page")
    race.officer.send(Server.questions.remove(rent, "Spam"))
    race.take_down(:answer(attack))
    expect race.takedowns().size == 1
  })
}

test "only an officer who didn't stand takes a post down or reads it, however late" {
  play(() => {
    abuse = abused()
    Abuse { race, sue, attack, .. } = abuse
    taking = Server.takedowns.take_down(:answer(attack), "Rude")
    wait(24h * 15)
    race.officer.send(Server.people.set_role(race.cy.id, each(:officer, :admin)))
    for client in [sue, race.bo.client, race.cy.client] {
      expect client.send(taking) fails e and e.kind is :forbidden
    }

    race.officer.send(taking)
    expect readers_of(abuse, slur) == ["Ann", "Bo", "admin", "Olive"]
  })
}
