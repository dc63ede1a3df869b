import server/scenarios { wait }
import ./account { joined }
import ./campaign { opened, prepared }
import ./main { play }

with scenarios

test "questions are listed by their backers or their age, and can be searched" {
  play(() => {
    (race, sue, tom) = (opened(), joined("sue"), joined("tom"))
    (_, gym, cafe) = (race.ask("Rent?"), race.ask("Gym fees?"), race.ask("Café fees?"))
    _ = race.ask("Buses?")
    for student in [copy sue, copy sue, tom] {
      student.send(Server.questions.set_backed(gym, true))
    }

    for is_backed in [true, false] { sue.send(Server.questions.set_backed(cafe, is_backed)) }

    expect race.questions().map(it => "{it.text} {it.backers}")
      == ["Gym fees? 2", "Rent? 0", "Café fees? 0", "Buses? 0"]
    expect race.questions(Filter { order: :newest }).map(it => it.text)
      == ["Buses?", "Café fees?", "Gym fees?", "Rent?"]
    expect race.questions(Filter { search: "FEES cafe" }).map(it => it.text) == ["Café fees?"]
  })
}

test "a student may ask ten questions, and the second page starts where the first ends" {
  play(() => {
    race = opened()
    for name in ["sue", "tom"] {
      student = joined(name)
      for number in 1..=10 {
        _ = student.send(Server.questions.ask(race.id, "{name} {number}", true))
      }

      expect student.send(Server.questions.ask(race.id, "More?", true)) fails e
        and e.message.contains("You've asked 10 questions")
    }

    _ = race.ask("Last?")
    expect race.questions().size == 20 and race.questions()[19].text == "tom 10"
    for page in [2, 3] {
      expect race.questions(Filter { page }).map(it => it.text) == ["Last?"]
    }
  })
}

test "a candidate can't ask or back a question" {
  play(() => {
    race = opened()
    expect race.ann.client.send(Server.questions.ask(race.id, "Aren't I great?", false)) fails e
      and e.message.contains("Candidates answer the questions")
    expect race.ann.client.send(Server.questions.set_backed(race.ask(), true)) fails e
      and e.message.contains("Candidates answer the questions")
  })
}

test "questions are asked, backed and withdrawn only while the campaign is open" {
  play(() => {
    race = prepared()
    expect race.ask() fails e and e.message.contains("hasn't opened")
    campaign.open(race.officer, race.id)
    id = race.ask()
    wait(24h * 7 + 3h)
    expect race.ask() fails e and e.message.contains("have closed")
    expect race.officer.send(Server.questions.set_backed(id, true)) fails e
      and e.message.contains("have closed")
    expect race.officer.send(Server.questions.withdraw(id)) fails e
      and e.message.contains("have closed")
  })
}

test "only its asker can withdraw a question" {
  play(() => {
    (race, sue) = (opened(), joined("sue"))
    id = race.ask()
    sue.send(Server.questions.set_backed(id, true))
    expect sue.send(Server.questions.withdraw(id)) fails e
      and e.message == "That isn't your question."
    race.officer.send(Server.questions.withdraw(id))
    expect race.questions().is_empty()
    expect sue.send(Server.questions.set_backed(id, true)) fails e
      and e.message.contains("withdrawn")
  })
}
