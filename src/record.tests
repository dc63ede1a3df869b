// Granting a reply, and the record that it goes on.
import tasks
import test_tabs { css }
import server/scenarios { wait }
import ./account { joined }
import ./campaign { march, opened, president }
import ./main { play }
import ./replies

with scenarios

test "a granted reply is the same as one that comes from being named" {
  play(() => {
    race = opened()
    rent = race.ask()
    attack = race.ann.answer(rent, "Some people lie")
    expect race.bo.reply(attack, "Not I") fails e and e.kind is :forbidden
    race.grant(attack, race.bo.id)
    expect race.cy.reply(attack, "Not I") fails e and e.kind is :forbidden
    expect race.bo.reply(attack, "Not I, but Cy") fails e and e.message.contains("had only 3")
    race.bo.reply(attack, "Cy, not I")
    expect race.rights(rent) == ["Bo: Cy, not I"] and race.standings()[1] == "Bo 20 0 1"
  })
}

test "a rival never gets a second reply to one answer, even from two officers at once" {
  play(() => {
    race = opened()
    attack = race.ann.answer(race.ask(), "Bo and others lie")
    race.bo.reply(attack, "No")
    expect race.grant(attack, race.bo.id) fails e and e.message.contains("already have")

    granting = Server.replies.grant(attack, race.cy.id, "Implied")
    expect tasks.map_index(2, _ => race.officer.post_call(granting).status()).sorted() == [200, 400]
    expect race.officer.send(Server.record.list(race.id)).count(it => it.decision is :granted(_))
      == 1
  })
}

test "only an officer grants a reply, only to a rival, and only in time" {
  play(() => {
    race = opened()
    attack = race.ann.answer(race.ask(), "Some people lie")
    expect race.bo.client.send(Server.replies.grant(attack, race.bo.id, "Mine")) fails e
      and e.kind is :forbidden
    for id in [race.ann.id, "nobody"] {
      expect race.grant(attack, id) fails e and e.message == "Choose one of the author's rivals."
    }

    wait(24h * 8 + 3h)
    expect race.grant(attack, race.bo.id) fails e and e.message == "Free replies have closed."
  })
}

test "an officer grants a reply, and a voter sees why, there and on the record" with test_tabs {
  play(() => {
    race = opened()
    rent = race.ask()
    _ = race.ann.answer(rent, "Bo and others lie")
    race.change(president(closes_at: march(9)))
    office = race.officer.open_tab(race.thread_path(rent))
    office.click("Grant a free reply")
    expect office.texts(css("option")) == ["Choose a rival", "Cy Cole"]
    office.type("Your reason, which everyone will see", "Cy is the only other.")
    office.click("Grant")
    expect not office.is_visible("Grant a free reply")

    voter = joined("sue").open_tab(race.thread_path(rent), browser: "phone")
    expect voter.texts(css(".grounds"))
      == ["Granted by the election officer: Cy is the only other."]
    voter.click("Rulings")
    expect voter.texts(css(".rulings p")) == [
      "Cy Cole was granted a free reply to Ann Abara's answer.",
      "The closing time was moved to Mar 9, 2027, 12:00 PM.",
      "The campaign was opened, to run until Mar 8, 2027, 12:00 PM.",
    ]
  })
}
