import tasks
import test_tabs { css }
import server/scenarios { becomes_true, kill, start, wait }
import ./account { joined }
import ./campaign { filler, march, opened, prepared, wait_until }
import ./main { play }
import ./answers
import ./ballot
import ./people
import ./threads

with scenarios

test "each rival who is named gets one reply, and the author gets none" {
  play(() => {
    race = opened()
    (rent, gym, bus) = (race.ask(), race.ask(), race.ask())
    _ = race.ann.answer(rent, "Bo Berg, yes Bo, and Cole.")
    _ = race.ann.answer(gym, "Vote Ann, not berg")
    _ = race.ann.answer(bus, "Both of them are wrong")
    expect race.rights(rent) == ["Bo: unused", "Cy: unused"]
    expect race.rights(gym) == ["Bo: unused"] and race.rights(bus) == []
  })
}

test "a capital inside a word changes what it costs, and not whom it names" {
  play(() => {
    race = prepared()
    race.officer.send(Server.ballot.remove(race.id, race.cy.id))
    race.officer.send(Server.ballot.add(race.id, race.cy.id, "Cy Cole", "Donald"))
    race.open()
    (rent, gym) = (race.ask(), race.ask())
    attack = race.ann.answer(rent, "#StopBo")
    _ = race.ann.answer(gym, "McDonald")
    expect race.rights(rent) == ["Bo: unused"] and race.rights(gym) == []
    expect race.standings()[0] == "Ann 16 2 0"
    expect race.bo.reply(attack, filler(3)) fails e and e.message.contains("had only 2")
    race.bo.reply(attack, filler(2))
  })
}

test "a reply can be as long as the answer, and is free even with no words left" {
  play(() => {
    race = opened(allowance: 20)
    (rent, gym) = (race.ask(), race.ask())
    _ = race.bo.answer(gym, filler(20))
    attack = race.ann.answer(rent, "Bo is wrong")
    expect race.bo.reply(attack, "No I am not") fails e
      and e.message == "That's 4 words, and the answer had only 3."
    race.bo.reply(attack, "I am not")
    expect race.rights(rent) == ["Bo: I am not"]
    expect race.standings() == ["Ann 17 1 1", "Bo 0 1 1", "Cy 20 0 2"]
  })
}

test "only the rival concerned can use a reply, or delete it" {
  play(() => {
    race = opened()
    attack = race.ann.answer(race.ask(), "Bo is wrong")
    for client in [copy race.ann.client, copy race.cy.client, copy race.officer, joined("sue")] {
      expect client.send(Server.replies.post(attack, "No")) fails e
        and e.message == "You don't have a right of reply to that answer."
    }

    race.bo.reply(attack, "No")
    expect race.ann.client.send(Server.replies.delete(attack)) fails e and e.kind is :forbidden
  })
}

test "a reply that names rivals earns them nothing" {
  play(() => {
    race = opened()
    rent = race.ask()
    attack = race.ann.answer(rent, "Bo is wrong")
    race.bo.reply(attack, "Ann and Cy")
    expect race.rights(rent) == ["Bo: Ann and Cy"]
    expect race.ann.reply(attack, "No") fails e and e.kind is :forbidden
    expect race.cy.reply(attack, "No") fails e and e.kind is :forbidden
  })
}

test "a reply is used once, even if it's sent several times at once, or deleted" {
  play(() => {
    race = opened()
    rent = race.ask()
    attack = race.ann.answer(rent, "Bo is wrong")
    replies =
      tasks.map_index(4, i => race.bo.client.post_call(Server.replies.post(attack, "No {i}")))
    expect replies.count(it => it.status() == 200) == 1
    expect replies.count(it => it.contains("already used")) == 3

    race.bo.client.send(Server.replies.delete(attack))
    expect race.bo.reply(attack, "No") fails e and e.message.contains("already used")
    expect race.rights(rent) == ["Bo: deleted"]
  })
}

test "deleting an answer doesn't take away the reply to it, and nor does a restart" {
  play(() => {
    race = opened()
    rent = race.ask()
    attack = race.ann.answer(rent, "Bo and Cy lie")
    race.bo.reply(attack, "I do not")
    race.ann.client.send(Server.answers.delete(attack))
    kill()
    start([])
    race.cy.reply(attack, "And nor do I")
    expect race.rights(rent) == ["Bo: I do not", "Cy: And nor do I"]
  })
}

test "an attack in the last minute can be answered for a day, and no longer" {
  play(() => {
    race = opened()
    rent = race.ask()
    wait_until(march(8) - 1m)
    attack = race.ann.answer(rent, "Bo and Cy lie")
    wait_until(march(9) - 1m)
    race.bo.reply(attack, "I do not")
    wait_until(march(9) + 1m)
    expect race.cy.reply(attack, "Nor I") fails e and e.message == "Free replies have closed."
  })
}

test "an officer can't take away a free reply by disabling the rival's account" {
  play(() => {
    race = opened()
    attack = race.ann.answer(race.ask(), "Bo is wrong")
    expect race.officer.send(Server.people.set_disabled(race.bo.id, true)) fails e
      and e.message.contains("They're a candidate")
    race.bo.reply(attack, "I am not")
  })
}

// ## Through the page

test "an author is warned about naming, and the rival replies beneath the answer" with test_tabs {
  play(() => {
    race = opened()
    rent = race.ask()
    ann = race.ann.client.open_tab(race.thread_path(rent))
    bo = race.bo.client.open_tab(race.thread_path(rent), browser: "phone")
    ann.type("Your answer", "Vote Ann, not Bo or Cy.")
    expect ann.is_visible(
      "This names Bo Berg and Cy Cole, who each get a free reply of up to 6 words."
    )
    ann.type("Your answer", "Vote Ann, not Bo Berg.")
    ann.click("Post answer")
    expect ann.has_text(
      css("dialog"),
      "This names Bo Berg, who gets a free reply of up to 5 words.",
    )
    ann.click("Spend them")
    expect ann.texts(css("mark")) == ["Bo Berg"] and not ann.is_visible("Your free reply")
    expect ann.is_visible("Bo Berg has a free reply of up to 5 words, and hasn't used it yet.")

    _ = race.cy.answer(rent, "Cut it")
    expect becomes_true(5s, () => bo.is_visible("Your free reply"))
    bo.type("Your free reply", filler(6))
    expect bo.is_disabled("Post reply")
    bo.type("Your free reply", "Ann is wrong.")
    bo.click("Post reply")
    bo.click("Use it")
    expect becomes_true(5s, () => ann.is_visible("Free reply · 3 of 5"))
    expect ann.texts(css(".words")) == ["Vote Ann, not Bo Berg.", "Ann is wrong.", "Cut it"]
    expect ann.texts(css("aside .left")) == ["15 left", "20 left", "18 left"]
    expect not ann.is_visible("Delete reply")

    bo.click("Delete reply")
    bo.click("Delete")
    expect bo.is_visible("This reply was deleted by its author.")
      and not bo.is_visible("Your free reply")
  })
}

test "a reply that wasn't used in time is shown as that" with test_tabs {
  play(() => {
    race = opened()
    rent = race.ask()
    _ = race.ann.answer(rent, "Bo is wrong")
    wait_until(march(9) + 1m)
    tab = race.bo.client.open_tab(race.thread_path(rent))
    expect tab.is_visible("Bo Berg didn't use their free reply.")
      and tab.count(css(".reminder")) == 0
  })
}

test "replies come straight after the answer, in the order that they were made" with test_tabs {
  play(() => {
    race = opened()
    rent = race.ask()
    attack = race.cy.answer(rent, "Ann and Bo lie")
    race.bo.reply(attack, "First")
    tab = race.officer.open_tab(race.thread_path(rent))
    expect tab.texts(css(".reply p"))
      == ["First", "Ann Abara has a free reply of up to 4 words, and hasn't used it yet."]
    wait(1s)
    race.ann.reply(attack, "Second")
    expect becomes_true(5s, () => tab.texts(css(".reply p")) == ["First", "Second"])
  })
}

test "each reply is drawn under its own answer, whenever it was made" with test_tabs {
  play(() => {
    race = opened()
    rent = race.ask()
    (first, second) = (race.ann.answer(rent, "Cy is late"), race.bo.answer(rent, "Cy is loud"))
    _ = race.cy.answer(rent, "Cut it")
    race.cy.reply(second, "Not loud")
    race.cy.reply(first, "Not late")
    tab = joined("sue").open_tab(race.thread_path(rent))
    expect tab.texts(css(".words"))
      == ["Cy is late", "Not late", "Cy is loud", "Not loud", "Cut it"]
    expect tab.texts(css(".answer > .body + .right .words")) == ["Not late", "Not loud"]
  })
}

test "spaces after an answer, which cost nothing, don't push the reply down the page" {
  play(() => {
    race = opened()
    rent = race.ask()
    _ = race.ann.answer(rent, "Bo lies" + "\u{a0}".repeat(5_990))
    expect race.officer.send(Server.threads.one(race.id, rent)).answers[0].post.text == "Bo lies"
  })
}

test "lines that only look blank don't push the reply down the page" with test_tabs {
  play(() => {
    race = opened()
    rent = race.ask()
    race.bo.reply(race.ann.answer(rent, "Bo lies" + "\n\u{3164}".repeat(20)), "Not so")
    expect joined("sue").open_tab(race.thread_path(rent)).count(css(".words p")) == 2
  })
}

test "a name that's typed backward isn't turned around on the screen" with test_tabs {
  play(() => {
    race = opened()
    rent = race.ask()
    _ = race.ann.answer(rent, "\u{202e}greB oB\u{202c} lies")
    expect race.rights(rent) == []
    expect joined("sue").open_tab(race.thread_path(rent)).texts(css(".words")) == ["greB oB lies"]
  })
}
