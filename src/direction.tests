// The invisible characters that change a text's direction have no effect on any screen.
import test_tabs { css }
import server/scenarios
import ./account { joined }
import ./ballot
import ./campaign { prepared }
import ./main { play }
import ./people { id_of }
import ./questions
import ./reports

with scenarios, test_tabs

const turned = "Why is Bo \u{202e}live\u{202c} on stage?"
const forward = "Why is Bo live on stage?"

test "voters and officers read a question and a name in the order that they were typed" {
  play(() => {
    (race, sue, tom) = (prepared(allowance: 100), joined("sue"), joined("tom"))
    _ = joined("ada", full_name: "Ada Diaz\u{202e}")
    race.officer.send(Server.ballot.add(race.id, id_of(race.officer, "ada"), none, ""))
    campaign.open(race.officer, race.id)
    stage = sue.send(Server.questions.ask(race.id, turned, true))
    tom.send(Server.reports.make(:question(stage), "Rude"))
    _ = race.cy.answer(stage, "Ada will never do any of the things that she has promised")

    voter = tom.open_tab("/elections/{race.id}")
    expect voter.texts(css(".question h3")) == [forward]
    expect voter.texts(css(".skippers")) == ["Skipped by Ada Diaz, Ann Abara, and Bo Berg"]
    voter.click(forward)
    expect voter.texts(css(".asked h2")) == [forward]
    expect voter.texts(css(".reply.unused"))
      == ["Ada Diaz has a free reply of up to 12 words, and hasn't used it yet."]
    office = race.officer.open_tab("/elections/{race.id}/office", browser: "office")
    expect office.texts(css(".reported .words")) == [forward]

    another = sue.send(Server.questions.ask(race.id, turned, true))
    sue.send(Server.questions.reword(another, "Why is Bo on stage?"))
    voter.visit(race.thread_path(another))
    expect voter.texts(css(".first-wording")) == ["First wording: “{forward}”"]
  })
}
