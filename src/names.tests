// Whom an answer names, from the warning before it's posted to the replies that it gives.
import test_tabs { css }
import server/scenarios { TestClient, checkpoint }
import ./account { joined, signed_in }
import ./answers
import ./ballot
import ./campaign { Runner, mails_to, president }
import ./elections
import ./main { play }
import ./people { id_of }
import ./questions { Filter }
import ./threads

with scenarios

// An election with any ballot, in which everyone has 100 words. `runners` are by their names on it.
data Contest { id: Text, officer: TestClient, runners: Map<Text, Runner> }

// Each entry is a name, and then any nicknames after a colon. They sign in as runner0 and so on.
fn contest_of(entries: [Str]) -> Contest {
  officer = signed_in("admin")
  election_id = officer.send(Server.elections.create(president(allowance: 100)))
  var runners = Map<Text, Runner>()
  for i, entry in entries {
    (name, nicknames) = entry.cut(':')
    runner = Runner { client: joined("runner{i}"), id: id_of(officer, "runner{i}") }
    officer.send(Server.ballot.add(election_id, runner.id, name, nicknames else ""))
    runners[name] = runner
  }

  Contest { id: election_id, officer, runners }
}

fn Contest.open(self) { campaign.open(@officer, @id) }

fn Contest.runner(self, name: Str) -> Runner {
  @runners.get(name) else panic("they aren't standing")
}

// Has a new student ask a question, and returns its id.
fn Contest.ask(self) -> Text {
  asked = @officer.send(Server.questions.list(@id, Filter {})).total
  joined("voter{asked}").send(Server.questions.ask(@id, "Why you?", true))
}

// Answers a new question on the page, and returns who gets a reply. The warning has to list just
// those.
fn Contest.named_by(self, author: Str, text: Str) -> List<Text> {
  question_id = @ask()
  path = "/elections/{@id}/questions/{question_id}"
  tab = @runner(author).client.open_tab(path, browser: question_id)
  tab.type("Your answer", text)
  warning = tab.texts(css(".composer .warning")).join("")
  tab.click("Post answer")
  tab.click("Spend them")
  tab.close()

  rights = @officer.send(Server.threads.one(@id, question_id)).answers[0].rights
  named = @runners.keys().filter(name => rights.any(it => it.rival_id == @runner(name).id))
  expect @runners.keys().filter(name => warning.contains(name)) == named
  named
}

const ann = "Ann Abara"
const anh = "Nguyễn Thế Anh"

const wordy_ballot: [Str] = [
  ann,
  anh,
  "Wei You",
  "Re-Open Nominations",
  "Alex Smith (Law)",
  "Priya Raman",
]

test "the commonest words name nobody without a capital" with test_tabs {
  play(() => {
    race = contest_of(wordy_ballot)
    race.open()
    since = checkpoint()
    expect race.named_by(ann, "I will cut the rent") == []
    expect race.named_by(ann, "I will open the library all night.") == []
    expect race.named_by(ann, "We're here to help you") == []
    expect mails_to(List.filled_by(6, i => "runner{i}").map(it => it[..]), since)
      == List.filled(6, 0)
    standings = race.officer.send(Server.elections.one(race.id)).standings
    expect standings.first_where(it => it.name == ann)?.words_left == 83

    expect race.named_by(ann, "wei you is wrong") == ["Wei You"]
    expect race.named_by(ann, "priya lies") == ["Priya Raman"]
    expect race.named_by(ann, "The rent is too high") == [anh]
  })
}
