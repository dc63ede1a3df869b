import test_tabs { css }
import server/scenarios
import ./account { joined }
import ./answers
import ./campaign { Campaign, filler, opened }
import ./main { play }

with scenarios, test_tabs

// Ann has spent 5 words on a deleted answer and 10 on another. Bo has named her twice, and she has
// replied once.
fn busy_campaign() -> Campaign {
  race = opened(allowance: 20)
  (rent, gym, bus) = (race.ask("Rent?"), race.ask("Gym?"), race.ask("Buses?"))
  race.ann.client.send(Server.answers.delete(race.ann.answer(rent, filler(5))))
  _ = race.ann.answer(gym, filler(10))
  race.ann.reply(race.bo.answer(rent, "Ann is wrong"), "Not so")
  _ = race.bo.answer(bus, "Ann is late again")
  race
}

test "a voter sees where a candidate's words went, and just what they skipped" {
  play(() => {
    race = busy_campaign()
    tab = joined("sue").open_tab("/elections/{race.id}")
    tab.click(css("aside a", text: "Ann Abara"))
    expect tab.is_visible("Spent 15 of 20 words, with 5 left")
    expect tab.attribute("5 words, deleted: Rent?", "style") is some(first)
      and first.contains("25%")
    expect tab.attribute("10 words: Gym?", "style") is some(second) and second.contains("50%")
    expect tab.attribute(css(".unspent"), "style") is some(rest) and rest.contains("25%")
    expect tab.texts(css("[role=tab]")) == ["Answers (1)", "Skipped (2)", "Free replies (2)"]
    expect tab.texts(css("h3")) == ["Rent?", "Gym?"]

    tab.click("Skipped (2)")
    expect tab.texts(css("h3")) == ["Rent?", "Buses?"]
    tab.click("Free replies (2)")
    expect tab.texts(css(".words")) == ["Ann is late again", "Ann is wrong", "Not so"]

    tab.click(css("aside a", text: "Cy Cole"))
    expect tab.is_visible("Cy Cole hasn't answered a question.")
    tab.visit("/elections/{race.id}/candidates/nobody")
    expect tab.is_visible("There's no such candidate.")
  })
}

test "a voter compares the candidates, and sorts them by what they skipped" {
  play(() => {
    race = busy_campaign()
    tab = joined("sue").open_tab("/elections/{race.id}/candidates")
    expect tab.texts(css("td strong")) == ["Ann Abara", "Bo Berg", "Cy Cole"]
    expect tab.texts(css(".gauge")) == ["5", "13", "20"]
    expect tab.texts(css("td:nth-child(3)")) == ["1", "2", "0"]
    expect tab.texts(css("td:nth-child(4)")) == ["2", "1", "3"]
    expect tab.texts(css("td:nth-child(5)")) == ["1 of 2", "0 of 0", "0 of 0"]
    tab.click(css("th button", text: "Skipped"))
    expect tab.texts(css("td strong")) == ["Bo Berg", "Ann Abara", "Cy Cole"]
  })
}

test "a candidate is reminded of a free reply until they use it" {
  play(() => {
    race = busy_campaign()
    expect race.bo.client.open_tab("/elections/{race.id}", browser: "bo").count(css(".reminder"))
      == 0
    tab = race.ann.client.open_tab("/elections/{race.id}")
    tab.click("You have 1 free reply to use")
    tab.type("Your free reply", "I was on time")
    tab.click("Post reply")
    tab.click("Use it")
    expect tab.is_visible("Free reply · 4 of 4") and tab.count(css(".reminder")) == 0
  })
}
