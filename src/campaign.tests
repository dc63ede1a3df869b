// What the scenes share: an election with an officer, and Ann, Bo and Cy on its ballot.
import calls { Edit, Seen }
import server/scenarios { Checkpoint, TestClient, wait }
import ./account { joined, signed_in }
import ./ballot { Terms }
import ./elections { Settings }
import ./people { id_of, invited }
import ./questions { Filter, ShownQuestion }
import ./rows { Allowance, PostId }
import ./answers
import ./replies
import ./takedowns
import ./threads { ShownAnswer }
import ./profiles
import ./appeals
import ./record
import ./desk

// Noon on a day of March 2027. Scenes start on the 1st, just after 09:00 UTC.
pub fn march(day: Int) -> Moment { Moment.from_seconds(1_803_902_400) + 24h * (day - 1) }

pub fn wait_until(at: Moment) { wait(at - Clock.now()) }

pub fn president(allowance: Allowance = 20, closes_at: Moment = march(8)) -> Settings {
  Settings { title: "President", about: "", allowance, closes_at }
}

// `name` is the one on the ballot.
pub data Runner { client: TestClient, id: Text, name: Text }

pub data Campaign {
  id: Text,
  officer: TestClient,
  ann: Runner,
  bo: Runner,
  cy: Runner,
  others: List<Runner> = [],
}

// Each of `others` stands too, and is a name with any nicknames after a colon. They sign in as
// runner0 and so on.
pub fn prepared(allowance: Allowance = 20, others: [Str] = []) -> Campaign {
  officer = signed_in("admin")
  id = officer.send(Server.elections.create(president(allowance)))
  cy = nominate(officer, id, "cy", "Cy Cole")
  ann = nominate(officer, id, "ann", "Ann Abara")
  bo = nominate(officer, id, "bo", "Bo Berg")
  var race = Campaign { id, officer, ann, bo, cy }
  for i, entry in others {
    (name, nicknames) = entry.cut(':')
    race.others.push(nominate(officer, id, "runner{i}", name, nicknames else ""))
  }

  race
}

pub fn opened(allowance: Allowance = 20, others: [Str] = []) -> Campaign {
  race = prepared(allowance, others)
  race.open()
  race
}

pub fn nominate(
  officer: TestClient,
  election_id: Str,
  login: Str,
  name: Str,
  nicknames: Str = "",
) -> Runner {
  client = joined(login)
  id = id_of(officer, login)
  officer.send(Server.ballot.add(election_id, id, name, nicknames))
  Runner { client, id, name }
}

pub fn Campaign.runners(self) -> List<Runner> { [copy @ann, copy @bo, copy @cy] + @others }

pub fn Campaign.runner(self, name: Str) -> Runner {
  @runners().first_where(it => it.name == name) else panic("they aren't on the ballot")
}

pub fn terms(officer: TestClient, election_id: Str) -> Seen<Terms> {
  election = officer.send(Server.elections.one(election_id))
  Seen.of(Terms { allowance: election.settings.allowance, ballot: election.ballot })
}

pub fn open(officer: TestClient, election_id: Str) {
  officer.send(Server.ballot.open(election_id, terms(officer, election_id)))
}

pub fn Campaign.open(self) { open(@officer, @id) }

// Opens a second election, in which only Di stands, and which outlasts the first.
pub fn Campaign.open_another(self) -> Text {
  id = @officer.send(Server.elections.create(president(closes_at: march(20))))
  _ = nominate(@officer, id, "di", "Di Dunn")
  open(@officer, id)
  id
}

pub fn Campaign.change(self, settings: Settings) {
  was = @officer.send(Server.elections.one(@id)).settings
  _ = @officer.send(Server.elections.change(@id, Edit.of(was, settings)))
}

// Asks a question, and returns its id. An officer may ask as any student may.
pub fn Campaign.ask(self, text: Str = "Why you?") -> Text {
  @officer.send(Server.questions.ask(@id, text, true))
}

pub fn Campaign.questions(self, filter: Filter = Filter {}) -> List<ShownQuestion> {
  @officer.send(Server.questions.list(@id, filter)).questions
}

// Each candidate's words left, questions answered and questions skipped, as in "Ann 17 1 2".
pub fn Campaign.standings(self) -> List<Text> {
  @officer.send(Server.elections.one(@id)).standings.map(it => {
    "{it.name.cut(' ').0} {it.words_left} {it.answered} {it.skipped}"
  })
}

pub fn Runner.answer(self, question_id: Str, text: Str) -> Text {
  @client.send(Server.answers.post(question_id, text))
}

pub fn filler(word_count: Int) -> Text { "word ".repeat(word_count) }

pub fn Campaign.thread_path(self, question_id: Str) -> Text {
  "/elections/{@id}/questions/{question_id}"
}

pub fn Runner.reply(self, answer_id: Str, text: Str) {
  @client.send(Server.replies.post(answer_id, text))
}

// Each right of reply under a question, as in "Bo: Not so" or "Cy: unused", in alphabetical order.
pub fn Campaign.rights(self, question_id: Str) -> List<Text> {
  answers = @officer.send(Server.threads.one(@id, question_id)).answers
  described: List<Text> = answers.flat_map(it => it.rights).map(right => {
    name = if right.rival_id == @ann.id {
      "Ann"
    } else if right.rival_id == @bo.id {
      "Bo"
    } else {
      "Cy"
    }

    if right.reply is some(reply) {
      fate = if reply.taken_down_because is none { "deleted" } else { "taken down" }
      "{name}: {reply.text else fate}"
    } else {
      "{name}: unused"
    }
  })

  described.sorted()
}

pub fn Campaign.grant(self, answer_id: Str, rival_id: Str) {
  @officer.send(Server.replies.grant(answer_id, rival_id, "It's clear who is meant."))
}

// How many mails Ann, Bo and Cy have each had, once the queues have had a minute to send them.
pub fn mail_counts(since: Checkpoint) -> List<Int> { mails_to(["ann", "bo", "cy"], since) }

pub fn mails_to(names: [Str], since: Checkpoint) -> List<Int> {
  wait(1m)
  names.map(name => since.outgoing_calls("MAIL {name}@example.com").size)
}

// ## An abusive answer

pub const slur = "Bo is a thief and lives in Elm House"

// Everyone has 100 words, and Olive is a second officer. Sue has asked the only question, `rent`,
// and Ann has answered it with the slur, which leaves her 91 words and gives Bo a reply of up to 9.
pub data Abuse {
  race: Campaign,
  olive: TestClient,
  sue: TestClient,
  tom: TestClient,
  rent: Text,
  attack: Text,
}

pub fn abused() -> Abuse {
  race = opened(allowance: 100)
  (olive, sue, tom) = (invited("olive", :officer).0, joined("sue"), joined("tom"))
  rent = sue.send(Server.questions.ask(race.id, "Rent?", true))
  attack = race.ann.answer(rent, slur)
  wait(1m)  // for Bo's mail
  Abuse { race, olive, sue, tom, rent, attack }
}

pub fn Abuse.answers_for(self, reader: TestClient) -> List<ShownAnswer> {
  reader.send(Server.threads.one(@race.id, @rent)).answers
}

// All that someone is sent for the question's page, the candidates' pages and the ones around them.
pub fn Abuse.sent_to(self, reader: TestClient) -> Text {
  id = @race.id
  [
    reader.post_call(Server.threads.one(id, @rent)),
    reader.post_call(Server.profiles.one(id, @race.ann.id)),
    reader.post_call(Server.profiles.one(id, @race.bo.id)),
    reader.post_call(Server.questions.list(id, Filter {})),
    reader.post_call(Server.elections.one(id)),
    reader.post_call(Server.elections.me(id)),
    reader.post_call(Server.appeals.waiting(id)),
    reader.post_call(Server.desk.entries(id)),
    reader.post_call(Server.desk.count(id)),
    reader.post_call(Server.record.list(id)),
  ]
    .map(reply => reply.body)
    .join("\n")
}

// The desk's entries, as in "Rent? sue: Spam, tom: Rude".
pub fn Campaign.desk(self) -> List<Text> {
  entries = @officer.send(Server.desk.entries(@id))
  expect @officer.send(Server.desk.count(@id)) == entries.size
  entries.map(
    entry => "{entry.text} {entry.reports.map(it => "{it.reporter}: {it.note}").join(", ")}"
  )
}

// Dismisses the reports in the desk's first entry.
pub fn Campaign.dismiss(self, reason: Str = "It's fair comment") {
  reported = @officer.send(Server.desk.entries(@id))[0].reported
  @officer.send(Server.desk.dismiss(Seen.of(reported), reason))
}

pub fn Campaign.take_down(self, id: PostId) {
  @officer.send(Server.takedowns.take_down(id, "Gives a home address"))
}

pub fn Campaign.put_back(self, id: PostId) {
  @officer.send(Server.takedowns.put_back(id, "It was a mistake"))
}

// Each taking down and putting back on the record, oldest first, as in "down: Gives a home
// address".
pub fn Campaign.takedowns(self) -> List<Text> {
  @officer.send(Server.record.list(@id)).reversed().filter_map(ruling => match ruling.decision {
    :took_down(it) => some("down: {it.reason}")
    :put_back(it) => some("back: {it.reason}")
    else => none
  })
}
