// Granting a reply, and the record that it goes on.
import tasks
import test_tabs { css }
import server/scenarios { wait }
import ./account { joined }
import ./campaign { Campaign, march, opened, president, wait_until }
import ./appeals
import ./main { play }
import ./people
import ./replies

with scenarios

test "a granted reply is the same as one that comes from being named" {
  play(() => {
    race = opened()
    rent = race.ask()
    attack = race.ann.answer(rent, "Some people lie")
    expect race.bo.reply(attack, "Not I") fails e and e.kind is :forbidden
    race.grant(attack, race.bo.id)
    expect race.cy.reply(attack, "Not I") fails e and e.kind is :forbidden
    expect race.bo.reply(attack, "Not I, but Cy") fails e and e.message.contains("had only 3")
    race.bo.reply(attack, "Cy, not I")
    expect race.rights(rent) == ["Bo: Cy, not I"] and race.standings()[1] == "Bo 20 0 1"
  })
}

test "a rival never gets a second reply to one answer, even from two officers at once" {
  play(() => {
    race = opened()
    attack = race.ann.answer(race.ask(), "Bo and others lie")
    race.bo.reply(attack, "No")
    expect race.grant(attack, race.bo.id) fails e and e.message.contains("already have")

    granting = Server.replies.grant(attack, race.cy.id, "Implied")
    expect tasks.map_index(2, _ => race.officer.post_call(granting).status()).sorted() == [200, 400]
    expect race.officer.send(Server.record.list(race.id)).count(it => it.decision is :granted(_))
      == 1
  })
}

test "only an officer grants a reply, only to a rival, and only in time" {
  play(() => {
    race = opened()
    attack = race.ann.answer(race.ask(), "Some people lie")
    expect race.bo.client.send(Server.replies.grant(attack, race.bo.id, "Mine")) fails e
      and e.kind is :forbidden
    for id in [race.ann.id, "nobody"] {
      expect race.grant(attack, id) fails e and e.message == "Choose one of the author's rivals."
    }

    wait_until(march(9))
    expect race.grant(attack, race.bo.id) fails e and e.message == "Free replies have closed."
  })
}

test "an officer grants a reply, and a voter sees why, there and on the record" with test_tabs {
  play(() => {
    race = opened()
    rent = race.ask()
    _ = race.ann.answer(rent, "Bo and others lie")
    race.change(president(closes_at: march(9)))
    office = race.officer.open_tab(race.thread_path(rent))
    office.click("Grant a free reply")
    expect office.texts(css("option")) == ["Choose a rival", "Cy Cole"]
    office.type("Your reason, which everyone will see", "Cy is the only other.")
    office.click("Grant")
    expect not office.is_visible("Grant a free reply")

    voter = joined("sue").open_tab(race.thread_path(rent), browser: "phone")
    expect voter.texts(css(".grounds"))
      == ["Granted by the election officer: Cy is the only other."]
    voter.click("Rulings")
    expect voter.texts(css(".rulings p")) == [
      "Cy Cole was granted a free reply to Ann Abara's answer.",
      "The closing time was moved to Mar 9, 2027, 12:00 PM.",
      "The campaign was opened, to run until Mar 8, 2027, 12:00 PM.",
    ]
  })
}

// ## A late grant

// Answers closed at noon on Monday the 8th. Ann's answer named Cy, Bo was granted a reply to it at
// 11:58 on Tuesday, and it's now 12:01. Returns the question's id and the answer's.
fn grant_late(race: Campaign) -> (Text, Text) {
  rent = race.ask()
  attack = race.ann.answer(rent, "Cy and others lie")
  wait_until(march(9) - 2m)
  race.grant(attack, race.bo.id)
  wait_until(march(9) + 1m)
  (rent, attack)
}

test "a reply that's granted in the last minutes can be used for a day, and no longer" {
  play(() => {
    race = opened()
    (rent, attack) = grant_late(race)
    (at, is_in_time) = each((march(10) - 3m, true), (march(10) - 1m, false))
    wait_until(at)
    if is_in_time {
      race.bo.reply(attack, "I do not")
      expect race.rights(rent) == ["Bo: I do not", "Cy: unused"]
    } else {
      expect race.bo.reply(attack, "I do not") fails e and e.message == "Free replies have closed."
    }
  })
}

test "a late grant keeps the election going for its rival, and for nobody else" {
  play(() => {
    race = opened()
    hint = race.ann.answer(race.ask(), "Hm")
    named = race.cy.answer(race.ask(), "Bo is wrong")
    (_, attack) = grant_late(race)
    closed = "Free replies have closed."
    expect race.cy.reply(attack, "No") fails e and e.message == closed
    expect race.bo.reply(named, "No") fails e and e.message == closed
    expect race.bo.client.send(Server.appeals.make(hint, "Me")) fails e and e.message == closed
    expect race.grant(hint, race.bo.id) fails e and e.message == closed

    ousting = each(
      Server.people.set_disabled(race.bo.id, true),
      Server.people.set_role(race.bo.id, :officer),
    )
    race.officer.send(Server.people.set_disabled(race.cy.id, true))
    race.officer.send(Server.people.set_role(race.ann.id, :officer))
    wait_until(march(10) - 3m)
    expect race.officer.send(ousting) fails e and e.message.contains("They're a candidate")
    if each(true, false) { race.bo.reply(attack, "No") } else { wait(2m) }
    race.officer.send(ousting)
  })
}

test "a reply that's granted early lasts until the usual deadline, even if that moves" {
  play(() => {
    race = opened()
    attack = race.ann.answer(race.ask(), "Some people lie")
    for id in [race.bo.id, race.cy.id] { race.grant(attack, id) }
    day = each(4, 10)
    race.change(president(closes_at: march(day)))
    wait_until(march(day + 1) - 1m)
    race.bo.reply(attack, "Not I")
    wait(2m)
    expect race.cy.reply(attack, "Nor I") fails e and e.message == "Free replies have closed."
  })
}

test "voters are told that a late grant's reply may still come" with test_tabs {
  play(() => {
    race = opened()
    (rent, _) = grant_late(race)
    voter = joined("sue").open_tab(race.thread_path(rent))
    expect voter.is_visible("Cy Cole didn't use their free reply.")
    expect voter.is_visible("Bo Berg has a free reply of up to 4 words, and hasn't used it yet.")
    expect voter.texts(css(".due")) == ["It may still come, until Mar 10, 2027, 11:58 AM."]
    voter.close()

    wait_until(march(10) - 1m)
    later = race.officer.open_tab(race.thread_path(rent), browser: "phone")
    expect later.is_visible("Bo Berg didn't use their free reply.")
      and later.count(css(".due")) == 0
  })
}

test "a rival is reminded of just the replies that they can still use, and shown their deadline"
    with test_tabs {
  play(() => {
    race = opened()
    _ = race.cy.answer(race.ask(), "Bo is wrong")
    _ = grant_late(race)
    expect race.cy.client.open_tab("/elections/{race.id}", browser: "cy").count(css(".reminder"))
      == 0
    tab = race.bo.client.open_tab("/elections/{race.id}")
    expect tab.has_text(css(".reminder"), "Mar 10, 2027, 11:58 AM")
    tab.click("You have 1 free reply to use")
    expect tab.texts(css(".due")) == ["You can use it until Mar 10, 2027, 11:58 AM."]
    tab.type("Your free reply", "I do not")
    tab.click("Post reply")
    tab.click("Use it")
    expect tab.is_visible("Free reply · 3 of 4") and tab.count(css(".reminder")) == 0
  })
}

test "a rival with two deadlines is reminded of the sooner" with test_tabs {
  play(() => {
    race = opened()
    (_, hint) = (race.cy.answer(race.ask(), "Bo is wrong"), race.ann.answer(race.ask(), "Hm"))
    wait_until(march(8) + 6h)
    race.grant(hint, race.bo.id)
    expect race.bo.client.open_tab("/elections/{race.id}").texts(css(".reminder"))
      == ["You have 2 free replies to use, the first by Mar 9, 2027, 12:00 PM."]
  })
}
