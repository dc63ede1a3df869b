// Whom an answer names, from the warning before it's posted to the replies that it gives.
import tasks
import test_tabs { css }
import server/scenarios { checkpoint, kill, start, wait }
import ./account { joined, signed_in }
import ./appeals
import ./ballot
import ./campaign { Campaign, filler, nominate, opened, prepared, president, terms }
import ./elections
import ./main { play }
import ./people { invited }
import ./questions { Filter }
import ./replies
import ./threads

with scenarios

// Answers a new question on the page, and returns who gets a reply. The warning has to list just
// those.
fn named_by(race: Campaign, author: Str, text: Str) -> List<Text> {
  question_id = race.ask()
  tab = race.runner(author).client.open_tab(race.thread_path(question_id), browser: question_id)
  tab.type("Your answer", text)
  warning = tab.texts(css(".composer .warning")).join("")
  tab.click("Post answer")
  tab.click("Spend them")
  tab.close()

  rights = race.officer.send(Server.threads.one(race.id, question_id)).answers[0].rights
  named = race.runners().filter(runner => rights.any(it => it.rival_id == runner.id))
  names = named.map(runner => runner.name)
  expect race.runners().map(runner => runner.name).filter(name => warning.contains(name)) == names
  names
}

fn newest_answer(race: Campaign) -> Text {
  newest = race.questions(Filter { order: :newest })[0].id
  race.officer.send(Server.threads.one(race.id, newest)).answers[0].id
}

const ann = "Ann Abara"
const anh = "Nguyễn Thế Anh"

const wordy_names: [Str] = [
  anh,
  "Wei You",
  "Re-Open Nominations",
  "Alex Smith (Law)",
  "Priya Raman",
]

test "the commonest words name nobody without a capital" with test_tabs {
  play(() => {
    race = opened(allowance: 100, others: wordy_names)
    since = checkpoint()
    expect named_by(race, ann, "I will cut the rent") == []
    expect named_by(race, ann, "I will open the library all night.") == []
    expect named_by(race, ann, "We're here to help you") == []
    wait(1m)
    expect since.outgoing_calls("MAIL").is_empty() and race.standings().has("Ann 83 3 0")

    expect named_by(race, ann, "wei you is wrong") == ["Wei You"]
    expect named_by(race, ann, "priya lies") == ["Priya Raman"]
    expect named_by(race, ann, "The rent is too high") == [anh]
  })
}

test "an ending after an apostrophe doesn't tell two Sams apart" with test_tabs {
  play(() => {
    race = opened(allowance: 100, others: ["Sam Singh: Sam S", "Sam Kerr: Sam K"])
    expect named_by(race, "Sam Singh", "Sam's plan is a joke") == ["Sam Kerr"]
    attack = newest_answer(race)
    expect race.runner("Sam Kerr").reply(attack, filler(6)) fails e
      and e.message.contains("had only 5")
    race.runner("Sam Kerr").reply(attack, filler(5))

    for text in ["Sam's plan is a joke", "Sam’s plan is a joke", "SAM'S PLAN IS A JOKE"] {
      expect named_by(race, ann, text) == ["Sam Singh", "Sam Kerr"]
    }

    for text in ["Sam S is lying", "Sam S's plan is a joke", "Sam Singh's plan is a joke"] {
      expect named_by(race, ann, text) == ["Sam Singh"]
    }
  })
}

test "a small letter doesn't tell two Sams apart" with test_tabs {
  play(() => {
    race = opened(allowance: 100, others: ["Sam A.", "Sam K."])
    expect named_by(race, ann, "Give Sam a calculator") == ["Sam A.", "Sam K."]
    expect named_by(race, ann, "Sam A. is lying") == ["Sam A."]
  })
}

test "a name with a capital inside is found in a hashtag, and a shorter name in it isn't"
    with test_tabs {
  play(() => {
    (bo, deshawn) = ("Bo Berg", "DeShawn Carter")
    race = opened(allowance: 100, others: [deshawn, "Maria DiMarco", "JoAnn Price", "Donald Ito"])
    expect named_by(race, bo, "#StopDeShawn") == [deshawn]
    expect named_by(race, bo, "DeShawn2027 is a joke") == [deshawn]
    expect named_by(race, bo, "#DiMarcoOut") == ["Maria DiMarco"]
    expect named_by(race, bo, "#StopJoAnn") == ["JoAnn Price"]
    expect named_by(race, bo, "#StopAnn") == [ann]
    expect named_by(race, bo, "McDonald is near") == []
    expect named_by(race, bo, "#StopMcDonald") == []
  })
}

// ## Strikes

fn strike(race: Campaign, name: Str, part: Str, is_struck: Bool = true) {
  race.officer.send(Server.ballot.set_struck(race.id, race.runner(name).id, part, is_struck))
}

fn struck(race: Campaign) -> List<Text> {
  race.officer.send(Server.elections.one(race.id)).ballot.flat_map(it => it.struck)
}

test "a struck part names nobody by itself, even after a restart" with test_tabs {
  is_restarted = each(false, true)
  play(() => {
    (race, reopen) = (prepared(allowance: 100, others: wordy_names), "Re-Open Nominations")
    strike(race, anh, "Thế")
    strike(race, "Wei You", "You")
    for part in ["Re", "Open", "Nominations"] { strike(race, reopen, part) }
    strike(race, "Alex Smith (Law)", "Law")
    for is_struck in [true, false] { strike(race, "Priya Raman", "Priya", is_struck) }
    race.open()
    if is_restarted {
      kill()
      start([])
    }

    for text in [
      "The rent is too high",
      "You deserve better",
      "Open the library",
      "The Law school needs lockers.",
    ] {
      expect named_by(race, ann, text) == []
    }

    expect named_by(race, ann, "Nguyen The Anh lies") == [anh]
    expect named_by(race, ann, "anh lies") == [anh]
    expect named_by(race, ann, "Re-Open Nominations is a waste") == [reopen]
    expect named_by(race, ann, "Smith lies") == ["Alex Smith (Law)"]
    expect named_by(race, ann, "priya lies") == ["Priya Raman"]

    expect named_by(race, ann, "Thế lies") == []
    attack = newest_answer(race)
    race.runner(anh).client.send(Server.appeals.make(attack, "That's me"))
    race.officer.send(Server.replies.grant(attack, race.runner(anh).id, "It's clear who is meant."))
    race.runner(anh).reply(attack, "I don't")
  })
}

test "a candidate who is taken off the ballot and added again has no strikes" with test_tabs {
  play(() => {
    race = prepared(allowance: 100)
    strike(race, "Bo Berg", "Berg")
    strike(race, "Cy Cole", "Cole")
    race.officer.send(Server.ballot.remove(race.id, race.cy.id))
    race.officer.send(Server.ballot.add(race.id, race.cy.id, "Cy Cole", ""))
    race.open()

    rent = race.ask()
    _ = race.ann.answer(rent, "Berg and Cole lie, so vote Ann, not Bo Berg")
    expect race.standings()[0] == "Ann 90 1 0"
    expect race.rights(rent) == ["Bo: unused", "Cy: unused"]
    expect joined("sue").open_tab(race.thread_path(rent)).texts(css("mark")) == ["Cole", "Bo Berg"]
  })
}

test "only an officer strikes out a part or restores it, and only until the campaign opens" {
  play(() => {
    race = prepared(allowance: 100, others: [anh])
    strike(race, anh, "Thế")
    for outsider in [joined("sue"), race.ann.client, race.runner(anh).client] {
      for (part, is_struck) in [("Anh", true), ("Thế", false)] {
        striking = Server.ballot.set_struck(race.id, race.runner(anh).id, part, is_struck)
        expect outsider.send(striking) fails e and e.kind is :forbidden
      }
    }

    race.open()
    expect strike(race, anh, "Anh") fails e and e.message.contains("now fixed")
    expect strike(race, anh, "Thế", is_struck: false) fails e and e.message.contains("now fixed")
    expect struck(race) == ["Thế"]
  })
}

test "only a part of a candidate's own name can be struck out, and doing it twice is harmless" {
  play(() => {
    race = prepared(allowance: 100, others: ["Di J. Dunn: Dizzy"])
    for part in ["", "Ann", "Dizzy", "Di J. Dunn", "J."] {
      expect strike(race, "Di J. Dunn", part) fails e and e.message.contains("isn't a part")
    }

    for part in ["Abara", "Ann", "Abara"] { strike(race, ann, part) }
    expect struck(race) == ["Ann", "Abara"]
    race.officer.send(Server.ballot.remove(race.id, race.ann.id))
    expect strike(race, ann, "Ann") fails e and e.message.contains("aren't on the ballot")
  })
}

test "two strikes at once are both kept, and a campaign never opens on one that wasn't seen" {
  play(() => {
    // With just one candidate each run is short, so more orders are tried.
    officer = signed_in("admin")
    election_id = officer.send(Server.elections.create(president()))
    (id, seen) = (nominate(officer, election_id, "anh", anh).id, terms(officer, election_id))
    statuses = simulate(only: [], () => tasks.map_index(3, i => {
      if i == 0 {
        return officer.post_call(Server.ballot.open(election_id, seen)).status()
      }

      officer.post_call(Server.ballot.set_struck(election_id, id, ["Thế", "Anh"][i - 1], true))
        .status()
    }))

    saved = officer.send(Server.elections.one(election_id)).ballot[0].struck
    if statuses[0] == 200 {
      expect statuses == [200, 403, 403] and saved == []
    } else {
      expect statuses == [400, 200, 200] and saved == ["Thế", "Anh"]
    }
  })
}

test "an officer strikes out parts at the desk, which shows what counts" with test_tabs {
  play(() => {
    race = prepared(allowance: 100, others: ["{anh}: Tony", "Priya Raman"])
    desk = race.officer.open_tab("/elections/{race.id}/office")
    desk.click("Strike out Thế in {anh}")
    desk.click("Strike out Priya in Priya Raman")
    expect desk.is_visible("Counts as naming them: Priya Raman, Raman")
    desk.click("Restore Priya in Priya Raman")
    desk.click("Open the campaign")
    desk.click("Open it")
    names: List<Text> = [ann, "Bo Berg", "Cy Cole", anh, "Priya Raman"]
    expect desk.texts(css(".ballot strong")) == names
    expect desk.texts(css(".ballot small")) == [
      "Counts as naming them: Ann Abara, Ann, Abara",
      "Counts as naming them: Bo Berg, Bo, Berg",
      "Counts as naming them: Cy Cole, Cy, Cole",
      "Counts as naming them: {anh}, Nguyễn, Anh, Tony",
      "Struck out: Thế",
      "Counts as naming them: Priya Raman, Priya, Raman",
    ]
    expect desk.count(css(".ballot button")) == 0

    voter = joined("sue").open_tab("/elections/{race.id}", browser: "phone")
    expect voter.texts(css(".standings strong")) == names
    voter.click("How it works")
    expect voter.screen().contains("an officer can strike out any part of a candidate's name")
  })
}

test "a strike stops another officer who is being asked to open the campaign" with test_tabs {
  play(() => {
    race = prepared(allowance: 100, others: [anh])
    olive = invited("olive", :officer).0.open_tab("/elections/{race.id}/office")
    olive.click("Open the campaign")
    strike(race, anh, "Thế")
    wait(each(0s, 5s))  // Her page may or may not have heard of it.
    olive.click("Open it")
    expect race.officer.send(Server.elections.one(race.id)).phase is :preparing
    expect olive.is_visible("Struck out: Thế")

    olive.click("Open the campaign")
    olive.click("Open it")
    expect race.officer.send(Server.elections.one(race.id)).phase is :campaigning
  })
}
