// Whom an answer names, from the warning before it's posted to the replies that it gives.
import tasks
import test_tabs { css }
import server/scenarios { TestClient, checkpoint, kill, start, wait }
import ./account { joined, signed_in }
import ./appeals
import ./ballot
import ./campaign { Runner, filler, mails_to, prepared, president, terms }
import ./elections
import ./main { play }
import ./people { id_of, invited }
import ./questions { Filter }
import ./replies
import ./threads

with scenarios

// An election with any ballot, in which everyone has 100 words. `runners` are by their names on it.
data Contest { id: Text, officer: TestClient, runners: Map<Text, Runner> }

// Each entry is a name, and then any nicknames after a colon. They sign in as runner0 and so on.
fn contest_of(entries: [Str]) -> Contest {
  officer = signed_in("admin")
  election_id = officer.send(Server.elections.create(president(allowance: 100)))
  var runners = Map<Text, Runner>()
  for i, entry in entries {
    (name, nicknames) = entry.cut(':')
    runner = Runner { client: joined("runner{i}"), id: id_of(officer, "runner{i}") }
    officer.send(Server.ballot.add(election_id, runner.id, name, nicknames else ""))
    runners[name] = runner
  }

  Contest { id: election_id, officer, runners }
}

fn Contest.open(self) { campaign.open(@officer, @id) }

fn Contest.runner(self, name: Str) -> Runner {
  @runners.get(name) else panic("they aren't standing")
}

// Has a new student ask a question, and returns its id.
fn Contest.ask(self) -> Text {
  asked = @officer.send(Server.questions.list(@id, Filter {})).total
  joined("voter{asked}").send(Server.questions.ask(@id, "Why you?", true))
}

// Answers a new question on the page, and returns who gets a reply. The warning has to list just
// those.
fn Contest.named_by(self, author: Str, text: Str) -> List<Text> {
  question_id = @ask()
  path = "/elections/{@id}/questions/{question_id}"
  tab = @runner(author).client.open_tab(path, browser: question_id)
  tab.type("Your answer", text)
  warning = tab.texts(css(".composer .warning")).join("")
  tab.click("Post answer")
  tab.click("Spend them")
  tab.close()

  rights = @officer.send(Server.threads.one(@id, question_id)).answers[0].rights
  named = @runners.keys().filter(name => rights.any(it => it.rival_id == @runner(name).id))
  expect @runners.keys().filter(name => warning.contains(name)) == named
  named
}

fn Contest.newest_answer(self) -> Text {
  listed = @officer.send(Server.questions.list(@id, Filter { order: :newest })).questions
  @officer.send(Server.threads.one(@id, listed[0].id)).answers[0].id
}

const ann = "Ann Abara"
const anh = "Nguyễn Thế Anh"

const wordy_ballot: [Str] = [
  ann,
  anh,
  "Wei You",
  "Re-Open Nominations",
  "Alex Smith (Law)",
  "Priya Raman",
]

test "the commonest words name nobody without a capital" with test_tabs {
  play(() => {
    race = contest_of(wordy_ballot)
    race.open()
    since = checkpoint()
    expect race.named_by(ann, "I will cut the rent") == []
    expect race.named_by(ann, "I will open the library all night.") == []
    expect race.named_by(ann, "We're here to help you") == []
    expect mails_to(List.filled_by(6, i => "runner{i}").map(it => it[..]), since)
      == List.filled(6, 0)
    standings = race.officer.send(Server.elections.one(race.id)).standings
    expect standings.first_where(it => it.name == ann)?.words_left == 83

    expect race.named_by(ann, "wei you is wrong") == ["Wei You"]
    expect race.named_by(ann, "priya lies") == ["Priya Raman"]
    expect race.named_by(ann, "The rent is too high") == [anh]
  })
}

test "an ending after an apostrophe doesn't tell two Sams apart" with test_tabs {
  play(() => {
    race = contest_of([ann, "Sam Singh: Sam S", "Sam Kerr: Sam K"])
    race.open()
    expect race.named_by("Sam Singh", "Sam's plan is a joke") == ["Sam Kerr"]
    attack = race.newest_answer()
    expect race.runner("Sam Kerr").reply(attack, filler(6)) fails e
      and e.message.contains("had only 5")
    race.runner("Sam Kerr").reply(attack, filler(5))

    for text in ["Sam's plan is a joke", "Sam’s plan is a joke", "SAM'S PLAN IS A JOKE"] {
      expect race.named_by(ann, text) == ["Sam Singh", "Sam Kerr"]
    }

    for text in ["Sam S is lying", "Sam S's plan is a joke", "Sam Singh's plan is a joke"] {
      expect race.named_by(ann, text) == ["Sam Singh"]
    }
  })
}

test "a small letter doesn't tell two Sams apart" with test_tabs {
  play(() => {
    race = contest_of([ann, "Sam A.", "Sam K."])
    race.open()
    expect race.named_by(ann, "Give Sam a calculator") == ["Sam A.", "Sam K."]
    expect race.named_by(ann, "Sam A. is lying") == ["Sam A."]
  })
}

test "a name with a capital inside is found in a hashtag, and a shorter name in it isn't"
    with test_tabs {
  play(() => {
    (bo, deshawn) = ("Bo Berg", "DeShawn Carter")
    race = contest_of([bo, deshawn, "Maria DiMarco", "JoAnn Price", ann, "Donald Ito"])
    race.open()
    expect race.named_by(bo, "#StopDeShawn") == [deshawn]
    expect race.named_by(bo, "DeShawn2027 is a joke") == [deshawn]
    expect race.named_by(bo, "#DiMarcoOut") == ["Maria DiMarco"]
    expect race.named_by(bo, "#StopJoAnn") == ["JoAnn Price"]
    expect race.named_by(bo, "#StopAnn") == [ann]
    expect race.named_by(bo, "McDonald is near") == []
    expect race.named_by(bo, "#StopMcDonald") == []
  })
}

// ## Strikes

fn Contest.strike(self, name: Str, part: Str, is_struck: Bool = true) {
  @officer.send(Server.ballot.set_struck(@id, @runner(name).id, part, is_struck))
}

fn Contest.struck(self) -> List<Text> {
  @officer.send(Server.elections.one(@id)).ballot.flat_map(it => it.struck)
}

test "a struck part names nobody by itself, even after a restart" with test_tabs {
  is_restarted = each(false, true)
  play(() => {
    (race, reopen) = (contest_of(wordy_ballot), "Re-Open Nominations")
    race.strike(anh, "Thế")
    race.strike("Wei You", "You")
    for part in ["Re", "Open", "Nominations"] { race.strike(reopen, part) }
    race.strike("Alex Smith (Law)", "Law")
    for is_struck in [true, false] { race.strike("Priya Raman", "Priya", is_struck) }
    race.open()
    if is_restarted {
      kill()
      start([])
    }

    for text in [
      "The rent is too high",
      "You deserve better",
      "Open the library",
      "The Law school needs lockers.",
    ] {
      expect race.named_by(ann, text) == []
    }

    expect race.named_by(ann, "Nguyen The Anh lies") == [anh]
    expect race.named_by(ann, "anh lies") == [anh]
    expect race.named_by(ann, "Re-Open Nominations is a waste") == [reopen]
    expect race.named_by(ann, "Smith lies") == ["Alex Smith (Law)"]
    expect race.named_by(ann, "priya lies") == ["Priya Raman"]

    expect race.named_by(ann, "Thế lies") == []
    attack = race.newest_answer()
    race.runner(anh).client.send(Server.appeals.make(attack, "That's me"))
    race.officer.send(Server.replies.grant(attack, race.runner(anh).id, "It's clear who is meant."))
    race.runner(anh).reply(attack, "I don't")
  })
}

test "a candidate who is taken off the ballot and added again has no strikes" with test_tabs {
  play(() => {
    race = prepared(allowance: 100)
    race.officer.send(Server.ballot.set_struck(race.id, race.bo.id, "Berg", true))
    race.officer.send(Server.ballot.set_struck(race.id, race.cy.id, "Cole", true))
    race.officer.send(Server.ballot.remove(race.id, race.cy.id))
    race.officer.send(Server.ballot.add(race.id, race.cy.id, "Cy Cole", ""))
    campaign.open(race.officer, race.id)

    rent = race.ask()
    _ = race.ann.answer(rent, "Berg and Cole lie, so vote Ann, not Bo Berg")
    expect race.standings()[0] == "Ann 90 1 0"
    expect race.rights(rent) == ["Bo: unused", "Cy: unused"]
    expect joined("sue").open_tab(race.thread_path(rent)).texts(css("mark")) == ["Cole", "Bo Berg"]
  })
}

test "only an officer strikes out a part or restores it, and only until the campaign opens" {
  play(() => {
    race = contest_of([ann, anh])
    race.strike(anh, "Thế")
    for outsider in [joined("sue"), race.runner(ann).client, race.runner(anh).client] {
      for (part, is_struck) in [("Anh", true), ("Thế", false)] {
        striking = Server.ballot.set_struck(race.id, race.runner(anh).id, part, is_struck)
        expect outsider.send(striking) fails e and e.kind is :forbidden
      }
    }

    race.open()
    expect race.strike(anh, "Anh") fails e and e.message.contains("now fixed")
    expect race.strike(anh, "Thế", is_struck: false) fails e and e.message.contains("now fixed")
    expect race.struck() == ["Thế"]
  })
}

test "only a part of a candidate's own name can be struck out, and doing it twice is harmless" {
  play(() => {
    race = contest_of([ann, "Bo J. Berg: Bobo"])
    for part in ["", "Ann", "Bobo", "Bo J. Berg", "J."] {
      expect race.strike("Bo J. Berg", part) fails e and e.message.contains("isn't a part")
    }

    for part in ["Abara", "Ann", "Abara"] { race.strike(ann, part) }
    expect race.struck() == ["Ann", "Abara"]
    race.officer.send(Server.ballot.remove(race.id, race.runner(ann).id))
    expect race.strike(ann, "Ann") fails e and e.message.contains("aren't on the ballot")
  })
}

test "two strikes at once are both kept, and a campaign never opens on one that wasn't seen" {
  play(() => {
    race = contest_of([anh])
    (id, seen) = (race.runner(anh).id, terms(race.officer, race.id))
    statuses = simulate(only: [], () => tasks.map_index(3, i => {
      if i == 0 {
        return race.officer.post_call(Server.ballot.open(race.id, seen)).status()
      }

      race.officer.post_call(Server.ballot.set_struck(race.id, id, ["Thế", "Anh"][i - 1], true))
        .status()
    }))

    if statuses[0] == 200 {
      expect statuses == [200, 403, 403] and race.struck() == []
    } else {
      expect statuses == [400, 200, 200] and race.struck() == ["Thế", "Anh"]
    }
  })
}

test "an officer strikes out parts at the desk, which shows what counts" with test_tabs {
  play(() => {
    race = contest_of(["{anh}: Tony", "Priya Raman"])
    desk = race.officer.open_tab("/elections/{race.id}/office")
    desk.click("Strike out Thế in {anh}")
    desk.click("Strike out Priya in Priya Raman")
    expect desk.is_visible("Counts as naming them: Priya Raman, Raman")
    desk.click("Restore Priya in Priya Raman")
    desk.click("Open the campaign")
    desk.click("Open it")
    expect desk.texts(css(".ballot strong")) == [anh, "Priya Raman"]
    expect desk.texts(css(".ballot small")) == [
      "Counts as naming them: {anh}, Nguyễn, Anh, Tony",
      "Struck out: Thế",
      "Counts as naming them: Priya Raman, Priya, Raman",
    ]
    expect desk.count(css(".ballot button")) == 0

    voter = joined("sue").open_tab("/elections/{race.id}", browser: "phone")
    expect voter.texts(css(".standings strong")) == [anh, "Priya Raman"]
    voter.click("How it works")
    expect voter.screen().contains("an officer can strike out any part of a candidate's name")
  })
}

test "a strike stops another officer who is being asked to open the campaign" with test_tabs {
  play(() => {
    race = contest_of([ann, anh])
    olive = invited("olive", :officer).0.open_tab("/elections/{race.id}/office")
    olive.click("Open the campaign")
    race.strike(anh, "Thế")
    wait(each(0s, 5s))  // Her page may or may not have heard of it.
    olive.click("Open it")
    expect race.officer.send(Server.elections.one(race.id)).phase is :preparing
    expect olive.is_visible("Struck out: Thế")

    olive.click("Open the campaign")
    olive.click("Open it")
    expect race.officer.send(Server.elections.one(race.id)).phase is :campaigning
  })
}
