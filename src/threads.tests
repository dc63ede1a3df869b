// Reading and answering a question, through the page.
import test_tabs { BrowserTab, css }
import server/scenarios { becomes_true, wait }
import ./account { joined }
import ./campaign { filler, march, opened, wait_until }
import ./main { play }

with scenarios, test_tabs

fn answer_by_form(tab: BrowserTab, text: Str) {
  tab.type("Your answer", text)
  tab.click("Post answer")
  tab.click("Spend them")
}

test "a voter sees the answers, who skipped, and everyone's words left" {
  play(() => {
    race = opened(allowance: 20)
    (rent, gym, _) = (race.ask("Rent?"), race.ask("Gym?"), race.ask("Buses?"))
    _ = race.bo.answer(rent, "Freeze it.\n\n\nThen cut it.")
    _ = race.ann.answer(rent, "Build more halls.")
    _ = race.bo.answer(gym, filler(10))

    tab = joined("sue").open_tab("/")
    expect tab.texts(css(".standings .left")) == ["17 left", "5 left", "20 left"]
    tab.click("President")
    expect tab.texts(css("aside strong")) == ["Ann Abara", "Bo Berg", "Cy Cole"]
    expect tab.texts(css("aside small"))
      == ["1 answered · 2 skipped", "2 answered · 1 skipped", "0 answered · 3 skipped"]
    expect tab.attribute(css("aside .color-2.meter > div"), "style") is some(style)
      and style.contains("25")
    expect tab.texts(css(".answered")) == ["Ann Abara", "Bo Berg", "Bo Berg"]
    expect tab.texts(css(".skippers"))
      == ["Skipped by Cy Cole", "Skipped by Ann Abara and Cy Cole", "No answers"]

    tab.click("Rent?")
    expect tab.texts(css(".answer strong")) == ["Bo Berg", "Ann Abara"]
    expect tab.texts(css(".words p")) == ["Freeze it.", "Then cut it.", "Build more halls."]
    expect tab.texts(css(".cost")) == ["5 words", "3 words"]
    expect tab.is_visible("Skipped so far by Cy Cole")
    expect not tab.is_visible("Your answer") and not tab.is_visible("Delete answer")
  })
}

test "a candidate sees the cost as they type, posts, and deletes with no refund" {
  play(() => {
    race = opened(allowance: 20)
    tab = race.ann.client.open_tab(race.thread_path(race.ask()))
    tab.type("Your answer", filler(22))
    expect tab.texts(css("output")) == ["22 of 20 words, which is 2 too many"]
    expect tab.is_disabled("Post answer")
    tab.type("Your answer", "WeWillCutTheRentAndFixTheGym")
    expect tab.texts(css("output")) == ["9 of 20 words"]

    tab.type("Your answer", "I'll cut the fees.")
    tab.click("Post answer")
    expect tab.is_visible("Spend 4 words?") and tab.has_text(css("dialog"), "You'll have 16 left.")
    tab.click("Spend them")
    expect tab.is_visible("I'll cut the fees.") and not tab.is_visible("Your answer")

    tab.click("Delete answer")
    tab.click("Delete")
    expect tab.is_visible("This answer was deleted by its author. It still cost 4 words.")
    expect tab.value("Your answer") == "" and tab.texts(css("output")) == ["0 of 16 words"]
  })
}

test "a candidate is warned before deleting their third answer, and then gets no form" {
  play(() => {
    race = opened()
    path = race.thread_path(race.ask())
    tab = race.ann.client.open_tab(path)
    for number in 1..=3 {
      answer_by_form(tab, "Try {number}")
      tab.click("Delete answer")
      expect tab.has_text(css("dialog"), "You won't be able to answer it again") == (number == 3)
      tab.click("Delete")
    }

    notice = "You've used all of your answers to this question, so you can't answer it again."
    expect tab.is_visible(notice) and not tab.is_visible("Your answer")
    rival = race.bo.client.open_tab(path, browser: "phone")
    expect rival.is_visible("Your answer") and not rival.is_visible(notice)
  })
}

test "of two tabs that each have room for an answer, the slower is refused and keeps its text" {
  play(() => {
    race = opened(allowance: 20)
    laptop = race.ann.client.open_tab(race.thread_path(race.ask()))
    phone = race.ann.client.open_tab(race.thread_path(race.ask()), browser: "phone")
    phone.set_network(:late_request(2s))
    answer_by_form(phone, filler(12))
    answer_by_form(laptop, filler(15))
    expect becomes_true(5s, () => phone.is_visible("That's 12 words, and you have 5 left."))
    expect phone.value("Your answer") == filler(12)
    expect race.standings()[0] == "Ann 5 1 1"
  })
}

test "an answer is posted and paid for once, whatever the network does" {
  play(() => {
    race = opened(allowance: 20)
    tab = race.ann.client.open_tab(race.thread_path(race.ask()))
    tab.set_network(each(:lost_request(1), :lost_reply(1), :repeat(5s)), only: "answers")
    answer_by_form(tab, "Cut the fees")
    wait(45s)
    expect tab.texts(css(".words")) == ["Cut the fees"] and tab.count(css(".form-error")) == 0
    expect race.standings()[0] == "Ann 17 1 0"
  })
}

test "a page that's open as answers close stops offering the form" {
  play(() => {
    race = opened()
    path = race.thread_path(race.ask())
    wait_until(march(8) - 1m)
    tab = race.ann.client.open_tab(path)
    expect tab.is_visible("Your answer")
    wait_until(march(8) + 1m)
    expect not tab.is_visible("Your answer") and tab.is_visible("Last replies")
    expect tab.is_visible("Free replies close Mar 9, 2027, 12:00 PM")
    expect tab.is_visible("Skipped by Ann Abara, Bo Berg, and Cy Cole")
  })
}

test "a deleted answer can be read by its author, the officer and the rival it named, and no others" {
  play(() => {
    race = opened()
    rent = race.ask()
    attack = race.ann.answer(rent, "Bo stole the mugs")
    for _ in 0..2 { race.ann.client.send(Server.answers.delete(attack)) }
    readers = [
      copy race.ann.client,
      copy race.officer,
      copy race.bo.client,
      copy race.cy.client,
      joined("sue"),
    ]
    for i, reader in readers {
      tab = reader.open_tab(race.thread_path(rent), browser: "browser-{i}")
      expect tab.is_visible("This answer was deleted by its author. It still cost 4 words.")
      expect tab.is_visible("Bo stole the mugs") == (i < 3)
      expect tab.received_text().contains("mugs") == (i < 3)
    }
  })
}

test "an answer that's over 6,000 characters is explained, and its text stays" {
  play(() => {
    race = opened(allowance: 2_000)
    tab = race.ann.client.open_tab(race.thread_path(race.ask()))
    tab.paste("Your answer", filler(1_201))
    expect tab.is_disabled("Post answer") and tab.has_text(css("output"), "6,000 characters")
    tab.type("Your answer", "")
    tab.paste("Your answer", filler(1_200))
    tab.click("Post answer")
    tab.click("Spend them")
    expect race.standings()[0] == "Ann 800 1 0"
  })
}
