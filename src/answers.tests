import tasks
import server/scenarios { anonymous, checkpoint, kill, start }
import ./account { joined }
import ./campaign { filler, mail_counts, march, nominate, opened, president, wait_until }
import ./main { play }
import ./questions
import ./elections
import ./ballot

with scenarios

test "a candidate can spend their last word, and not one more" {
  play(() => {
    race = opened(allowance: 20)
    (rent, gym, bus) = (race.ask(), race.ask(), race.ask())
    _ = race.ann.answer(rent, filler(12))
    expect race.ann.answer(gym, filler(9)) fails e
      and e.message == "That's 9 words, and you have 8 left."
    _ = race.ann.answer(gym, filler(8))
    expect race.ann.answer(bus, "No") fails e and e.message == "That's 1 word, and you have 0 left."
    _ = race.bo.answer(bus, "More buses.")
    expect race.standings() == ["Ann 0 2 1", "Bo 18 1 2", "Cy 20 0 3"]
  })
}

test "words that are run together cost what a rival pays, in an answer or a reply" {
  play(() => {
    race = opened(allowance: 20)
    (rent, gym, slogan) = (race.ask(), race.ask(), "WeWillCutTheRentAndFixTheGym")
    _ = race.ann.answer(rent, filler(12))
    expect race.ann.answer(gym, slogan) fails e
      and e.message == "That's 9 words, and you have 8 left."
    expect race.ann.reply(race.bo.answer(rent, "Ann {filler(7)}"), slogan) fails e
      and e.message == "That's 9 words, and the answer had only 8."
    _ = race.cy.answer(rent, slogan)
    expect race.standings() == ["Ann 8 1 1", "Bo 12 1 1", "Cy 11 1 1"]
  })
}

test "an answer with no words in it is refused" {
  play(() => {
    race = opened()
    expect race.ann.answer(race.ask(), each("", " \n", "?!")) fails e
      and e.message == "Write at least one word."
  })
}

test "of five answers that are posted at once, only those that fit are saved" {
  play(() => {
    race = opened(allowance: 20)
    asked = List.filled_by(5, _ => race.ask())
    replies =
      tasks.map_index(5, i => race.ann.client.post_call(Server.answers.post(asked[i], filler(8))))
    expect replies.map(it => it.status()).sorted() == [200, 200, 400, 400, 400]
    expect race.standings()[0] == "Ann 4 2 3"
  })
}

test "of two answers to one question that are posted at once, one is saved and paid for" {
  play(() => {
    race = opened()
    posting = Server.answers.post(race.ask(), "Three short words")
    replies = tasks.map_index(2, _ => race.ann.client.post_call(posting))
    expect replies.count(it => it.contains("already answered")) == 1
    expect race.standings()[0] == "Ann 17 1 0"
  })
}

test "deleting refunds nothing, even after a restart, and answering again costs more" {
  play(() => {
    race = opened()
    rent = race.ask()
    id = race.ann.answer(rent, filler(12))
    expect race.bo.client.send(Server.answers.delete(id)) fails e and e.kind is :forbidden
    expect race.officer.send(Server.answers.delete(id)) fails e and e.kind is :forbidden
    for _ in 0..2 { race.ann.client.send(Server.answers.delete(id)) }
    kill()
    start([])
    expect race.standings()[0] == "Ann 8 0 1"
    _ = race.ann.answer(rent, filler(5))
    expect race.standings()[0] == "Ann 3 1 0"
  })
}

test "a fourth answer to one question is refused, costs nothing and sends nothing" {
  play(() => {
    race = opened(allowance: 100)
    (rent, gym, since) = (race.ask(), race.ask(), checkpoint())
    for _ in 0..3 {
      race.ann.client.send(Server.answers.delete(race.ann.answer(rent, "Bo")))
    }

    expect race.ann.answer(rent, "Bo") fails e
      and e.message == "You've posted 3 answers to this question, which is the most."
    expect race.standings()[0] == "Ann 97 0 2"
    expect race.questions()[0].skipped_by.has(race.ann.id)
    expect race.rights(rent) == ["Bo: unused", "Bo: unused", "Bo: unused"]
    expect mail_counts(since) == [0, 3, 0]
    _ = race.ann.answer(gym, "Yes")
    _ = race.bo.answer(rent, "Yes")
  })
}

test "several tabs that post and delete at once get three answers between them" {
  play(() => {
    race = opened(allowance: 100)
    (ann, rent) = (race.ann.client, race.ask())
    accepted = tasks.map_index(4, _ => {
      var posted = 0
      loop {
        reply = ann.post_call(Server.answers.post(rent, "Bo"))
        if reply.contains("which is the most") { return posted }
        if reply.contains("already answered") { continue }
        expect reply.status() == 200
        ann.send(Server.answers.delete(reply.text_at("")))
        posted += 1
      }
    })

    expect accepted.sum() == 3
    expect race.standings()[0] == "Ann 97 0 1"
  })
}

test "an answer is paid for once, even if the server crashes or its disk fails" {
  play(() => {
    race = opened()
    posting = Server.answers.post(race.ask(), filler(7))
    same_call = race.ann.client.with_header("idempotency-key", "first-answer")
    _ = simulate(() => same_call.post_call(posting))
    _ = same_call.send(posting)
    expect race.standings()[0] == "Ann 13 1 0"
  })
}

test "only the election's own candidates can answer, and only until it closes" {
  play(() => {
    race = opened()
    other = race.officer.send(Server.elections.create(president()))
    outsider = nominate(race.officer, other, "di", "Di Dunn").client
    posting = Server.answers.post(race.ask(), "Hello")
    for client in [outsider, joined("sue"), copy race.officer] {
      expect client.send(posting) fails e and e.message.contains("Only this election's candidates")
    }

    expect anonymous().send(posting) fails e and e.kind is :signed_out
    wait_until(march(8))
    expect race.ann.client.send(posting) fails e and e.message.contains("have closed")
  })
}

test "someone who stands in two elections has a separate allowance in each" {
  play(() => {
    race = opened(allowance: 20)
    other = race.officer.send(Server.elections.create(president(allowance: 30)))
    race.officer.send(Server.ballot.add(other, race.ann.id, none, ""))
    campaign.open(race.officer, other)
    _ = race.ann.answer(race.officer.send(Server.questions.ask(other, "Why?", true)), filler(25))
    expect race.standings()[0] == "Ann 20 0 0"
    expect race.officer.send(Server.elections.one(other)).standings[0].words_left == 5
  })
}

test "a question can't be withdrawn once someone has paid to answer it" {
  play(() => {
    race = opened()
    rent = race.ask()
    race.ann.client.send(Server.answers.delete(race.ann.answer(rent, "Lower")))
    expect race.officer.send(Server.questions.withdraw(rent)) fails e
      and e.message.contains("has spent words")
  })
}
