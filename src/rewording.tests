// Rewording a question, from the server's side and through the page.
import calls { Seen }
import tasks
import test_tabs { BrowserTab, css }
import server/scenarios { TestClient, anonymous, becomes_true, checkpoint, kill, start, wait }
import ./account { joined }
import ./answers
import ./campaign { Campaign, mail_counts, mails_to, march, opened, prepared, wait_until }
import ./desk
import ./main { play }
import ./questions { Filter, ShownQuestion }
import ./record
import ./reports { report }
import ./threads

with scenarios

const slip = "Will you freeze rant?"
const mended = "Will you freeze rent?"
const gym_text = "Should the gym be free?"

// Everyone has 100 words. Sue has asked `rent` with the slip, unsigned, and Tom has backed it. Tom
// has then asked `gym`, and Uma has backed that.
data Asked {
  race: Campaign,
  sue: TestClient,
  tom: TestClient,
  uma: TestClient,
  rent: Text,
  gym: Text,
}

fn asked() -> Asked {
  (race, sue, tom, uma) = (opened(allowance: 100), joined("sue"), joined("tom"), joined("uma"))
  rent = sue.send(Server.questions.ask(race.id, slip, false))
  tom.send(Server.questions.set_backed(rent, true))
  gym = tom.send(Server.questions.ask(race.id, gym_text, true))
  uma.send(Server.questions.set_backed(gym, true))
  wait(1h)
  Asked { race, sue, tom, uma, rent, gym }
}

fn Asked.reword(self, text: Str = mended) { @sue.send(Server.questions.reword(@rent, text)) }

// Sue's question, as someone is sent it.
fn Asked.shown_to(self, reader: TestClient) -> ShownQuestion {
  reader.send(Server.threads.one(@race.id, @rent)).question
}

test "a question is reworded once, and keeps all else, also after a restart" {
  play(() => {
    scene = asked()
    Asked { race, sue, tom, .. } = scene
    (was, rulings) = (scene.shown_to(tom), tom.send(Server.record.list(race.id)))
    since = checkpoint()
    expect scene.shown_to(sue).may_reword
    scene.reword()
    if each(false, true) {
      kill()
      start([])
    }

    expect was.asker is none and was.is_backed_by_me
    expect scene.shown_to(tom) == ShownQuestion { ..was, text: mended, first_wording: slip }
    expect race.questions().map(it => it.text) == [mended, gym_text]
    expect race.questions(Filter { order: :newest }).map(it => it.text) == [gym_text, mended]
    expect race.questions(Filter { search: "rent" }).map(it => it.text) == [mended]
    expect race.questions(Filter { search: "rant" }).is_empty()
    expect tom.send(Server.record.list(race.id)) == rulings
    wait(1m)
    expect since.outgoing_calls("MAIL").is_empty()

    expect not scene.shown_to(sue).may_reword
    for text in [slip, "Will you cut rent?"] {
      expect scene.reword(text) fails e and e.message.contains("already reworded")
    }
  })
}

test "only its asker can reword it, and a refusal or the same text leaves her the chance" {
  play(() => {
    scene = asked()
    Asked { race, sue, tom, rent, .. } = scene
    rewording = Server.questions.reword(rent, mended)
    for other in [tom, race.ann.client, race.officer] {
      expect not scene.shown_to(other).may_reword
      expect other.send(rewording) fails e and e.message == "That isn't your question."
    }

    expect anonymous().send(rewording) fails e and e.kind is :signed_out
    for text in [Text(""), " ", "é".repeat(281)] {
      body = sue.new_call(rewording).body.replace(mended, text)
      expect sue.post("/_calls/questions/reword", body).status() == 400
    }

    for text in [Text(slip), " {slip}\n"] {
      expect scene.reword(text) fails e and e.message.contains("the same as before")
    }

    expect scene.shown_to(sue).text == slip and scene.shown_to(sue).first_wording is none
    scene.reword("é".repeat(280))
    expect scene.shown_to(tom).text == "é".repeat(280)
  })
}

test "an answer ends the chance, even if it's deleted or taken down, and so does the closing time" {
  play(() => {
    scene = asked()
    Asked { race, sue, tom, rent, gym, .. } = scene
    answer = race.ann.answer(rent, "Yes")
    match each("stays", "deleted", "taken down") {
      "deleted" => race.ann.client.send(Server.answers.delete(answer))
      "taken down" => race.take_down(:answer(answer))
      else => {}
    }

    expect not scene.shown_to(sue).may_reword
    expect scene.reword() fails e and e.message.contains("has spent words")

    wait_until(march(8) - 1m)
    expect tom.send(Server.threads.one(race.id, gym)).question.may_reword
    wait(1m)
    expect not tom.send(Server.threads.one(race.id, gym)).question.may_reword
    expect tom.send(Server.questions.reword(gym, "Gym?")) fails e
      and e.message.contains("have closed")
  })
}

test "a removed question isn't reworded, and hides both of its wordings" {
  play(() => {
    scene = asked()
    Asked { race, sue, rent, .. } = scene
    if each(true, false) { scene.reword() }
    race.officer.send(Server.questions.remove(rent, "Spam"))
    expect not scene.shown_to(sue).may_reword
    expect scene.reword() fails e and e.message.contains("has removed that")
    expect not sue.post_call(Server.threads.one(race.id, rent)).contains("freeze")
  })
}

test "a student with ten questions can reword one, and still can't ask another" {
  play(() => {
    scene = asked()
    asking = Server.questions.ask(scene.race.id, "More?", true)
    for _ in 0..9 { _ = scene.sue.send(asking) }
    expect scene.sue.send(asking) fails e and e.message.contains("You've asked 10 questions")
    scene.reword()
    expect scene.sue.send(asking) fails e and e.message.contains("You've asked 10 questions")
  })
}

test "a candidate can't reword an earlier question in another election until theirs is over" {
  play(() => {
    race = prepared()
    (ann, other) = (race.ann.client, race.open_another())
    id = ann.send(Server.questions.ask(other, "Rent?", true))
    race.open()
    attacking = Server.questions.reword(id, "Why does Bo Berg lie about rent?")
    wait_until(march(9) - 1m)
    shown = ann.send(Server.threads.one(other, id)).question
    expect shown.may_withdraw and not shown.may_reword
    expect ann.send(attacking) fails e and e.message.contains("can't reword a question in any")
    wait(1m)
    ann.send(attacking)
  })
}

test "of several rewordings that are sent at once, one is saved" {
  play(() => {
    scene = asked()
    statuses = tasks.map_index(4, at => {
      scene.sue.post_call(Server.questions.reword(scene.rent, "Try {at}?")).status()
    })

    expect statuses.sorted() == [200, 403, 403, 403]
    shown = scene.shown_to(scene.tom)
    expect shown.text == "Try {statuses.find(200) else -1}?" and shown.first_wording == slip
  })
}

// ## Answers that cross a rewording

fn Asked.answer(self, wording: Str, text: Str = "Yes I will") -> Text {
  @race.ann.client.send(Server.answers.post(@rent, text, wording: Seen.of(some(Text(wording)))))
}

test "an answer to the first wording is refused, and costs no words, no try and no free reply" {
  play(() => {
    scene = asked()
    Asked { race, rent, .. } = scene
    scene.reword()
    since = checkpoint()
    expect scene.answer(slip, "Bo won't") fails e and e.message.contains("has been reworded")

    // This is what an older page sends.
    expect race.ann.answer(rent, "Bo won't") fails e and e.message.contains("Reload the page")
    expect race.standings()[0] == "Ann 100 0 2"
    expect race.rights(rent).is_empty() and mail_counts(since) == [0, 0, 0]

    for _ in 0..3 {
      race.ann.client.send(Server.answers.delete(scene.answer(mended)))
    }

    expect race.standings()[0] == "Ann 91 0 2"
  })
}

test "of an answer to the first wording and a rewording that are sent at once, just one succeeds" {
  play(() => {
    scene = asked()
    Asked { race, sue, rent, .. } = scene
    answering = Server.answers.post(rent, "Yes I will", wording: Seen.of(some(Text(slip))))
    both = [
      race.ann.client.new_call(answering),
      sue.new_call(Server.questions.reword(rent, mended)),
    ]
    first = each(0, 1)
    statuses = tasks.map_index(2, at => both[(first + at) % 2].send().status())
    expect statuses.sorted()[0] == 200 and statuses.sorted()[1] is 400 | 403
    expect (scene.shown_to(sue).text, race.standings()[0])
      == if statuses[first] == 200 { (slip, "Ann 97 1 1") } else { (mended, "Ann 100 0 2") }
  })
}

// How far Ann has got when the question is reworded.
type Progress = typing | confirming | sending

test "a candidate who is answering sees the new wording, keeps their text, and sends it again"
    with test_tabs {
  play(() => {
    scene = asked()
    (race, progress) = (scene.race, each(Progress.typing, :confirming, :sending))
    tab = race.ann.client.open_tab(race.thread_path(scene.rent))
    tab.type("Your answer", "Yes I will")
    if progress is :typing { scene.reword() }
    wait(5s)
    tab.click("Post answer")
    if progress is :confirming { scene.reword() }
    wait(5s)
    if progress is :sending { tab.set_network(:late_request(2s), only: "answers") }
    tab.click("Spend them")
    if progress is :sending { scene.reword() }
    wait(5s)

    expect race.standings()[0] == "Ann 100 0 2"
    expect tab.texts(css(".asked h2")) == [mended] and tab.value("Your answer") == "Yes I will"
    expect tab.texts(css(".form-error")) == [
      "The question has been reworded, so nothing was spent. Read it, and send your answer again.",
    ]
    tab.click("Post answer")
    tab.click("Spend them")
    wait(5s)
    expect tab.texts(css(".words")) == ["Yes I will"] and race.standings()[0] == "Ann 97 1 1"
  })
}

// ## Reports

test "a report stays waiting through a rewording, and the desk shows both wordings" with test_tabs {
  play(() => {
    scene = asked()
    Asked { race, sue, uma, rent, .. } = scene
    since = checkpoint()
    report(uma, :question(rent), "Nonsense")
    expect scene.shown_to(sue).may_reword
    scene.reword()

    office = race.officer.open_tab("/elections/{race.id}/office")
    expect office.texts(css(".reported .words")) == [mended]
    expect office.texts(css(".reported .first-wording")) == ["First wording: “{slip}”"]
    expect office.texts(css(".report")) == ["uma: “Nonsense”"]
    expect mails_to(["admin"], since) == [1]
    expect scene.shown_to(uma).my_report is :waiting
    expect report(uma, :question(rent)) fails e and e.message == "You've already reported this."
    sue.send(Server.questions.withdraw(rent))
    expect race.desk().is_empty()
  })
}

test "an officer doesn't dismiss the reports of a wording that they haven't read" {
  play(() => {
    scene = asked()
    Asked { race, uma, rent, .. } = scene
    report(uma, :question(rent))
    seen = Seen.of(race.officer.send(Server.desk.entries(race.id))[0].reported)
    scene.reword("Why is Bo a thief?")
    expect race.officer.send(Server.desk.dismiss(seen, "It's harmless")) fails e
      and e.message == "That question has been reworded. Read it first."
    expect race.desk().size == 1
    race.dismiss()
    expect race.desk().is_empty()
  })
}

// ## On the page

fn reword_by_form(tab: BrowserTab, text: Str) {
  tab.type("New wording", text)
  tab.click("Save wording")
}

test "a student rewords their question, and the lists and its page show that" with test_tabs {
  play(() => {
    scene = asked()
    Asked { race, sue, tom, rent, .. } = scene
    (list, thread) = ("/elections/{race.id}", race.thread_path(rent))
    tab = sue.open_tab(each(list, thread))
    expect tab.is_visible("Withdraw “{slip}”") and tab.count(css(".first-wording")) == 0
    tab.click("Reword “{slip}”")
    expect tab.value("New wording") == slip
    reword_by_form(tab, mended)
    expect tab.count(css("dialog")) == 0 and tab.texts(css(".reworded")) == ["Reworded"]
    expect tab.is_visible("Withdraw “{mended}”") and not tab.is_visible("Reword “{mended}”")

    backer = tom.open_tab(list, browser: "tom")
    expect backer.texts(css(".question h3")) == [mended, gym_text]
    expect backer.count(css(".question:first-child .reworded")) == 1
    expect backer.count(css(".reworded")) == 1 and not backer.screen().contains("rant")
    backer.type("Search the questions", "rent")
    expect backer.texts(css(".question h3")) == [mended] and backer.is_visible("Reworded")
    backer.click(mended)
    expect backer.address() == thread and backer.texts(css(".asked h2")) == [mended]
    expect backer.texts(css(".first-wording")) == ["First wording: “{slip}”"]
    expect backer.texts(css(".asked .byline > span")) == ["Asked by a student", "Reworded"]
    expect backer.is_visible("1 hour ago")
    expect backer.attribute("Back “{mended}”", "aria-pressed") == "true"

    _ = scene.answer(mended)
    backer.visit("{list}/candidates/{race.ann.id}")
    expect backer.texts(css(".exchange h3 a")) == [mended] and backer.is_visible("Reworded")
  })
}

test "nobody else is offered Reword, and the form explains each refusal" with test_tabs {
  play(() => {
    Asked { race, sue, tom, rent, .. } = asked()
    for at, other in [tom, race.ann.client, race.officer] {
      page = other.open_tab(race.thread_path(rent), browser: "other-{at}")
      expect page.is_visible(slip) and not page.is_visible("Reword “{slip}”")
    }

    tab = sue.open_tab(race.thread_path(rent))
    tab.click("Reword “{slip}”")
    for (text, message) in [
      (Text(" "), "Ask a question of up to 280 characters."),
      ("x".repeat(281), "Ask a question of up to 280 characters."),
      (slip, "That's the same as before. You can still reword it."),
    ] {
      reword_by_form(tab, text)
      expect tab.texts(css(".field-error")) == [message] and not tab.is_visible("Reworded")
    }

    race.ann.client.send(Server.answers.delete(race.ann.answer(rent, "Yes")))
    expect becomes_true(5s, () => not tab.is_visible("Reword “{slip}”"))
    reword_by_form(tab, mended)
    expect tab.texts(css(".form-error"))
      == ["A candidate has spent words on that question, so it stays."]
  })
}

test "what's typed for one question doesn't turn up in another's form" with test_tabs {
  play(() => {
    Asked { race, sue, .. } = asked()
    _ = sue.send(Server.questions.ask(race.id, "Buses?", true))
    tab = sue.open_tab("/elections/{race.id}")
    tab.click("Reword “{slip}”")
    tab.type("New wording", mended)
    wait(5s)
    if each(true, false) { tab.click("Cancel") } else { tab.reload() }
    tab.click("Reword “Buses?”")
    expect tab.value("New wording") == "Buses?" and tab.value("Your question") == ""
  })
}

test "the rules page explains rewording, and the thirty reports" with test_tabs {
  play(() => {
    screen = joined("sue").open_tab("/rules").screen()
    expect screen.contains("You can reword a question") and screen.contains("make thirty in all")
  })
}
