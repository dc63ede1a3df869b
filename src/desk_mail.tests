import tasks
import server/scenarios { checkpoint, kill, last_as_reply, start }
import ./appeals
import ./campaign { Abuse, abused, mail_counts, mails_to, march, wait_until }
import ./main { play }
import ./people { id_of, invited }
import ./reports { report }

with scenarios

test "the officers are mailed about a post's first waiting report and each appeal, with no quotes" {
  play(() => {
    Abuse { race, sue, tom, attack, .. } = abused()
    (since, reporters) = (checkpoint(), [sue, tom])
    _ = tasks.map_index(2, at => report(reporters[at], :post(:answer(attack)), "Secret"))
    expect mails_to(["admin", "olive"], since) == [1, 1]
    race.dismiss()
    report(race.cy.client, :post(:answer(attack)), "Secret")
    expect mails_to(["admin", "olive"], since) == [2, 2]
    race.cy.client.send(Server.appeals.make(attack, "Secret"))
    expect mails_to(["admin", "olive", "sue", "tom"], since) == [3, 3, 0, 0]
    expect mail_counts(since) == [0, 0, 0]

    link = "https://app.example/elections/{race.id}/office"
    mails = since.outgoing_calls("MAIL olive@example.com")
      .map(it => last_as_reply([it]).body.lines().join("|"))
    expect mails == [
      "A post has been reported. Please look at the officer's desk.||{link}",
      "A post has been reported. Please look at the officer's desk.||{link}",
      "A candidate has appealed for a free reply. Please look at the officer's desk.||{link}",
    ]
  })
}

test "no mail goes to an officer who stood, is disabled, or hasn't accepted their invitation" {
  play(() => {
    Abuse { race, sue, attack, .. } = abused()
    race.officer.send(Server.people.set_disabled(invited("otto", :officer).1, true))
    race.officer.send(Server.people.invite("Ivy", "ivy@example.com", :officer))
    wait_until(march(16))
    race.officer.send(Server.people.set_role(race.bo.id, :officer))
    since = checkpoint()
    report(sue, :post(:answer(attack)))
    expect mails_to(["admin", "olive", "bo", "otto", "ivy"], since) == [1, 1, 0, 0, 0]
  })
}

test "a mail that's held up outlasts a restart, but not its officer's role" {
  play(() => {
    Abuse { race, sue, rent, .. } = abused()
    since = checkpoint()
    scenarios.set_peer("smtp", :down)
    report(sue, :question(rent))
    race.officer.send(Server.people.set_role(id_of(race.officer, "olive"), :student))
    kill()
    scenarios.set_peer("smtp", :ok)
    start([])
    expect mails_to(["admin", "olive"], since) == [1, 0]
  })
}
