// The invisible characters that change a text's direction have no effect on any screen.
import test_tabs { BrowserTab, css }
import server/scenarios { TestClient, checkpoint, last_as_reply, wait }
import ../share/characters { all_of }
import ./account { joined }
import ./answers
import ./appeals
import ./ballot
import ./campaign { Campaign, march, nominate, opened, prepared, president }
import ./elections { Settings }
import ./main { play }
import ./people { id_of, invited }
import ./questions { Filter }
import ./replies
import ./reports
import ./takedowns

with scenarios, test_tabs

const turned = "Why is Bo \u{202e}live\u{202c} on stage?"
const forward = "Why is Bo live on stage?"

test "voters and officers read a question and a name in the order that they were typed" {
  play(() => {
    (race, sue, tom) = (prepared(allowance: 100), joined("sue"), joined("tom"))
    _ = joined("ada", full_name: "Ada Diaz\u{202e}")
    race.officer.send(Server.ballot.add(race.id, id_of(race.officer, "ada"), none, ""))
    race.open()
    stage = sue.send(Server.questions.ask(race.id, turned, true))
    tom.send(Server.reports.make(:question(stage), "Rude"))
    _ = race.cy.answer(stage, "Ada will never do any of the things that she has promised")

    voter = tom.open_tab("/elections/{race.id}")
    expect voter.texts(css(".question h3")) == [forward]
    expect voter.texts(css(".skippers")) == ["Skipped by Ada Diaz, Ann Abara, and Bo Berg"]
    voter.click(forward)
    expect voter.texts(css(".asked h2")) == [forward]
    expect voter.texts(css(".reply.unused"))
      == ["Ada Diaz has a free reply of up to 12 words, and hasn't used it yet."]
    office = race.officer.open_tab("/elections/{race.id}/office", browser: "office")
    expect office.texts(css(".reported .words")) == [forward]

    another = sue.send(Server.questions.ask(race.id, turned, true))
    sue.send(Server.questions.reword(another, "Why is Bo on stage?"))
    voter.visit(race.thread_path(another))
    expect voter.texts(css(".first-wording")) == ["First wording: “{forward}”"]
  })
}

// ## Everything that people type

// Puts all of Unicode's direction characters in the middle of a text.
fn typed(text: Str) -> Text {
  "{text[..1]}{all_of("Bidi_Control").map(c => "{c}").join("")}{text[1..]}"
}

fn is_forward(text: Str) -> Bool { not all_of("Bidi_Control").any(c => text.contains("{c}")) }

// What's typed in `busy`, with one word for each kind of text.
const all_typed: List<Text> = [
  "Title", "About", "Officer", "Student", "Spare", "Ann Abara", "Bo Berg", "Cy Cole", "Nickname",
  "Question", "Slip", "Mended", "Removal", "Attack", "Retort", "Hint", "Erased", "Grant", "Appeal",
  "Refusal", "Report", "Dismissal", "Takedown", "Return",
].map(word => "{word}z")

data Busy { race: Campaign, sue: TestClient, question_ids: List<Text>, unopened_id: Text }

// Fills in every field that anyone can type in. To add a field, type in it here too.
fn busy() -> Busy {
  officer = invited("olive", :officer, full_name: typed("Officerz")).0
  sue = joined("sue", full_name: typed("Studentz"))
  _ = joined("spare", full_name: typed("Sparez"))
  settings = Settings { ..president(100), title: typed("Titlez"), about: typed("Aboutz") }
  (id, unopened_id) = (
    officer.send(Server.elections.create(settings)),
    officer.send(Server.elections.create(settings)),
  )
  ann = nominate(officer, id, "ann", typed("Ann Abaraz"))
  bo = nominate(officer, id, "bo", typed("Bo Bergz"))
  cy = nominate(officer, id, "cy", typed("Cy Colez"))
  officer.send(Server.ballot.add(unopened_id, bo.id, typed("Bo Bergz"), typed("Nicknamez")))
  officer.send(Server.ballot.set_struck(unopened_id, bo.id, typed("Bo"), true))
  campaign.open(officer, id)
  race = Campaign { id, officer, ann, bo, cy }

  question_ids = ["Questionz", "Slipz", "Questionz", "Questionz"].map(text => {
    sue.send(Server.questions.ask(id, typed(text), true))
  })

  sue.send(Server.questions.reword(question_ids[1], typed("Mendedz")))
  attack = ann.answer(question_ids[0], typed("Attackz on Bo"))
  bo.reply(attack, typed("Retortz"))
  officer.send(Server.takedowns.take_down(:reply(attack, bo.id), typed("Takedownz")))
  officer.send(Server.takedowns.take_down(:answer(attack), typed("Takedownz")))
  officer.send(Server.takedowns.put_back(:answer(attack), typed("Returnz")))
  officer.send(Server.replies.grant(attack, cy.id, typed("Grantz")))
  hint = cy.answer(question_ids[0], typed("Hintz"))
  for rival in [copy ann, copy bo] {
    rival.client.send(Server.appeals.make(hint, typed("Appealz")))
  }

  officer.send(Server.appeals.decline(hint, ann.id, typed("Refusalz")))
  ann.client.send(Server.answers.delete(ann.answer(question_ids[2], typed("Erasedz"))))
  officer.send(Server.questions.remove(question_ids[2], typed("Removalz")))

  sue.send(Server.reports.make(:post(:answer(hint)), typed("Reportz")))
  race.dismiss(typed("Dismissalz"))
  sue.send(Server.reports.make(:post(:answer(attack)), typed("Reportz")))
  sue.send(Server.reports.make(:question(question_ids[1]), typed("Reportz")))
  Busy { race, sue, question_ids, unopened_id }
}

fn Busy.paths(self) -> List<Text> {
  var found: List<Text> = ["/", "/people", "/elections/{@unopened_id}/office"]
  for section in ["", "/candidates", "/rulings", "/office"] {
    found.push("/elections/{@race.id}{section}")
  }

  for id in [@race.ann.id, @race.bo.id, @race.cy.id] {
    for section in ["answers", "skipped", "replies"] {
      found.push("/elections/{@race.id}/candidates/{id}?show={section}")
    }
  }

  found + @question_ids.map(id => @race.thread_path(id))
}

// Reads all that a tab shows, in its fields and tooltips too. A line that isn't forward is wrong.
data Reading { lines: Set<Text> = Set() }

fn Reading.add(edit self, tab: BrowserTab) {
  for line in tab.screen().lines() + [tab.title()] { @lines.add(line) }
  expect tab.count(css("[data-tip*='\u{202e}'], [aria-label*='\u{202e}']")) == 0
}

fn Reading.add_dialog(edit self, tab: BrowserTab, button: Str) {
  tab.click(button)
  @add(tab)
  tab.press("escape")
}

test "nothing that anyone typed has a direction character on any screen" {
  set_time_limit(2m)
  play(() => {
    scene = busy()
    race = scene.race
    var reading = Reading {}
    for i, reader in [copy race.officer, copy scene.sue, copy race.ann.client] {
      tab = reader.open_tab("/", browser: "browser{i}")
      for path in scene.paths() {
        tab.visit(path)
        reading.add(tab)
      }
    }

    sue = scene.sue.open_tab(race.thread_path(scene.question_ids[3]), browser: "sue")
    for label in ["Reword", "Withdraw"] { reading.add_dialog(sue, css("button", text: label)) }

    bo = race.bo.client.open_tab(race.thread_path(scene.question_ids[3]), browser: "bo")
    bo.type("Your answer", "Ann is wrong")
    reading.add_dialog(bo, "Post answer")

    office = race.officer.open_tab("/elections/{race.id}/office", browser: "office")
    for label in ["Decline", "Uphold"] { reading.add_dialog(office, css("button", text: label)) }
    office.visit("/elections/{scene.unopened_id}/office")
    reading.add_dialog(office, "Discard this election")
    office.type("Student", "spare@")
    reading.add(office)
    office.press("down")
    office.press("enter")
    office.type("Name on the ballot", "Bo Bergz")
    office.click("Add to the ballot")
    expect office.screen().contains("can't be told apart")
    reading.add(office)

    lines = reading.lines.into_list()
    expect lines.filter(line => not is_forward(line)) == []
    expect all_typed.filter(text => not lines.any(line => line.contains(text))) == []
  })
}

test "a title or a reason reads forward in a mail" {
  play(() => {
    race = opened()
    attack = race.ann.answer(race.ask(), "Rude")
    since = checkpoint()
    race.change(Settings { ..president(closes_at: march(9)), title: typed("Titlez") })
    wait(1m)
    expect last_as_reply(since.outgoing_calls("MAIL ann@example.com")).body.contains("Titlez")
    race.officer.send(Server.takedowns.take_down(:answer(attack), typed("Takedownz")))
    wait(1m)
    expect last_as_reply(since.outgoing_calls("MAIL ann@example.com")).body.contains("Takedownz")
  })
}

test "a direction character hides nothing from a search, and isn't a new wording" {
  play(() => {
    (race, _) = (opened(), joined("di", full_name: typed("Dunn")))
    expect race.officer.send(Server.ballot.suggest(race.id, "Dunn")).size == 1
    rent = race.ask(typed("Rent?"))
    expect race.questions(Filter { search: "rent" }).size == 1
    expect race.officer.send(Server.questions.reword(rent, "Rent?")) fails e
      and e.message.contains("same as before")
  })
}

test "settings that were typed with direction characters can be saved again" {
  (title, shown) = each((typed("Titlez"), "Titlez"), ("\u{202e}", "Untitled"))
  play(() => {
    race = prepared()
    race.change(Settings { ..president(), title })
    office = race.officer.open_tab("/elections/{race.id}/office")
    expect office.texts(css("h1")) == [shown] and office.value("Title") == shown
    office.type("Words for each candidate", "50")
    office.click("Save settings")
    expect office.is_visible("The settings are saved.")
  })
}

// A browser takes the direction of a <bdi> from its first letter, and orders the words by that.
test "a question is one run of text, in its own direction, for voters and officers alike" {
  play(() => {
    (race, sue) = (opened(), joined("sue"))
    id = sue.send(Server.questions.ask(race.id, "\u{200e}האם תתמכו\nNUS בשנה הבאה?", true))
    _ = race.ann.answer(id, "Yes")
    sue.send(Server.reports.make(:question(id), "Rude"))
    tab = race.officer.open_tab("/")
    for path in ["", "/questions/{id}", "/candidates/{race.ann.id}", "/office"] {
      tab.visit("/elections/{race.id}{path}")
      expect tab.texts(css("bdi.wording")) == ["האם תתמכו NUS בשנה הבאה?"]
    }
  })
}
