import test_tabs { css }
import server/scenarios { becomes_true }
import ./account { joined }
import ./campaign { march, opened, wait_until }
import ./main { play }
import ./answers
import ./people

with scenarios

test "only a rival without a reply can appeal, once, and in time" {
  play(() => {
    race = opened()
    (rent, gym) = (race.ask(), race.ask())
    (attack, later) = (race.ann.answer(rent, "Bo and others lie"), race.ann.answer(gym, "Hm"))
    appealing = Server.appeals.make(attack, "That's me")
    for client in [copy race.ann.client, copy race.officer, joined("sue")] {
      expect client.send(appealing) fails e
        and e.message.contains("Only one of the author's rivals")
    }

    expect race.bo.client.send(appealing) fails e and e.message.contains("already have")
    race.cy.client.send(appealing)
    expect race.cy.client.send(appealing) fails e and e.message.contains("already asked")
    expect race.rights(rent) == ["Bo: unused"]
    wait_until(march(9) + 1m)
    expect race.cy.client.send(Server.appeals.make(later, "Me")) fails e
      and e.message.contains("have closed")
  })
}

test "an appeal is declined only by an officer, and only while it's undecided" {
  play(() => {
    race = opened()
    attack = race.ann.answer(race.ask(), "Some people lie")
    for rival in [copy race.bo, copy race.cy] {
      rival.client.send(Server.appeals.make(attack, "Me"))
    }

    declining = Server.appeals.decline(attack, race.bo.id, "Too vague")
    expect race.ann.client.send(declining) fails e and e.kind is :forbidden
    race.officer.send(declining)
    race.grant(attack, race.cy.id)
    for id in [race.bo.id, race.cy.id] {
      expect race.officer.send(Server.appeals.decline(attack, id, "No")) fails e
        and e.message.contains("already been decided")
    }
  })
}

test "a candidate who later becomes an officer can't read their election's secrets" {
  play(() => {
    race = opened()
    rent = race.ask()
    attack = race.ann.answer(rent, "Some people lie")
    race.bo.client.send(Server.appeals.make(attack, "Me"))
    race.ann.client.send(Server.answers.delete(attack))
    wait_until(march(9) + 1m)
    race.officer.send(Server.people.set_role(race.cy.id, each(:officer, :admin)))
    reading = Server.threads.one(race.id, rent)
    expect race.officer.send(reading).answers[0].deleted_text == "Some people lie"
    expect race.cy.client.send(reading).answers[0].deleted_text is none
    expect race.cy.client.send(Server.appeals.decline(attack, race.bo.id, "No")) fails e
      and e.message.contains("can't be its officer")
  })
}

test "two rivals appeal, and the officer upholds one and declines the other" with test_tabs {
  play(() => {
    race = opened()
    rent = race.ask()
    attack = race.ann.answer(rent, "Some people lie")
    bo = race.bo.client.open_tab(race.thread_path(rent), browser: "bo")
    bo.click("Aimed at you? Ask for a free reply")
    bo.type("Why is this aimed at you?", "She said so at hustings.")
    bo.click("Send to the officer")
    expect bo.is_visible("You asked for a free reply. An officer will decide.")
    race.cy.client.send(Server.appeals.make(attack, "Might be me."))

    office = race.officer.open_tab("/elections/{race.id}/office")
    expect office.texts(css(".sections .badge")) == ["2"]
    expect office.texts(css(".note")) == ["“She said so at hustings.”", "“Might be me.”"]
    office.click("Decline Cy Cole's appeal")
    office.type("Your reason", "Nothing points to you.")
    office.click(css("dialog button", text: "Decline"))
    office.click("Uphold Bo Berg's appeal")
    office.type("Your reason, which everyone will see", "Bo is meant.")
    office.click("Grant")
    expect office.count(css(".appeal")) == 0 and office.count(css(".sections .badge")) == 0

    expect becomes_true(5s, () => bo.is_visible("Your free reply"))
    expect not bo.received_text().contains("Nothing points")
    cy = race.cy.client.open_tab(race.thread_path(rent), browser: "cy")
    expect cy.is_visible("An officer declined your appeal: Nothing points to you.")
  })
}

test "an appeal that nobody rules on leaves the desk when free replies close" with test_tabs {
  play(() => {
    race = opened(allowance: 100)
    rent = race.ask()
    race.bo.client.send(Server.appeals.make(race.ann.answer(rent, "Some people lie"), "Me"))
    wait_until(march(9) - 1m)
    office = race.officer.open_tab("/elections/{race.id}/office")
    expect office.texts(css(".appeal .note")) == ["“Me”"]

    wait_until(march(9) + 1m)
    expect office.count(css(".appeal")) == 0 and office.count(css(".sections .badge")) == 0
    bo = race.bo.client.open_tab(race.thread_path(rent), browser: "bo")
    expect bo.has_text(css(".answer"), "You asked for a free reply. No officer ruled in time.")
  })
}
