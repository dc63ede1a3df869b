// Plays generated campaigns against a plain model of the brief. The proofs show that nothing unfair
// is saved. This also shows that everything fair is accepted, and that the figures are right.
import server/scenarios { TestClient, wait }
import ./account { joined }
import ./answers
import ./campaign { Campaign, filler, march, opened, wait_until }
import ./elections
import ./main { play }
import ./profiles
import ./questions { Filter }
import ./replies
import ./threads { ShownAnswer }

type Seat = Int where 0 <= it <= 2
type Pick = Int where 0 <= it <= 3
type Length = Int where 0 <= it <= 5

// A text of one name and `padding` more words. It's often the writer's own name.
data Draft { name: Seat, padding: Length }

type Step =
  | answer(by: Seat, question: Seat, draft: Draft)
  | delete(by: Seat, answer: Pick)
  | grant(to: Seat, answer: Pick)
  | reply(by: Seat, answer: Pick, draft: Draft)

const allowance = 10
const first_names: List<Text> = ["Ann", "Bo", "Cy"]

fn Draft.text(self) -> Text { "{first_names[@name]} {filler(@padding)}" }

type RightState = absent | unused | used(text: Text)

// In `overtime`, only a reply that was granted after answers closed can still be used.
type Stage = answering | replying | overtime | over

data Said {
  id: Text,
  by: Seat,
  question: Seat,
  text: Text,
  length: Int,
  is_deleted: Bool = false,
  rights: List<RightState> = [:absent, :absent, :absent],
  granted_late: List<Seat> = [],
}

data Model {
  race: Campaign,
  questions: List<Text>,
  said: List<Said> = [],
  stage: Stage = :answering,
  removed: Seat? = none,
}

fn Model.client(self, seat: Seat) -> TestClient {
  [copy @race.ann, copy @race.bo, copy @race.cy][seat].client
}

fn Model.id(self, seat: Seat) -> Text { [copy @race.ann, copy @race.bo, copy @race.cy][seat].id }

fn Model.words_left(self, seat: Int) -> Int {
  allowance - @said.filter(it => it.by == seat).sum(it => it.length)
}

fn Model.answer(edit self, by: Seat, question: Seat, draft: Draft) {
  length = draft.padding + 1
  is_fair = @stage is :answering
    and @removed != question
    and length <= @words_left(by)
    and not @said.any(it => it.by == by and it.question == question and not it.is_deleted)
    and @said.count(it => it.by == by and it.question == question) < 3
  reply = @client(by).post_call(Server.answers.post(@questions[question], draft.text()))
  if not accepted(reply.status(), is_fair) { return }
  var answer = Said { id: reply.text_at(""), by, question, text: draft.text().trim(), length }
  if draft.name != by { answer.rights[draft.name] = :unused }
  @said.push(answer)
}

fn Model.delete(edit self, by: Seat, at: Int) {
  reply = @client(by).post_call(Server.answers.delete(@said[at].id))
  if accepted(reply.status(), @said[at].by == by) { @said[at].is_deleted = true }
}

fn Model.grant(edit self, to: Seat, at: Int) {
  if @stage is :replying { wait(1m) }  // so that its day ends after the usual deadline
  is_fair =
    @stage is :answering | :replying and @said[at].by != to and @said[at].rights[to] is :absent
  reply = @race.officer.post_call(Server.replies.grant(@said[at].id, @id(to), "Implied"))
  if not accepted(reply.status(), is_fair) { return }
  @said[at].rights[to] = :unused
  if @stage is :replying { @said[at].granted_late.push(to) }
}

fn Model.may_reply(self, by: Seat, said: Said) -> Bool {
  said.rights[by] is :unused
    and (@stage is :answering | :replying or (@stage is :overtime and said.granted_late.has(by)))
}

fn Model.reply(edit self, by: Seat, at: Int, draft: Draft) {
  is_fair = @may_reply(by, @said[at]) and draft.padding + 1 <= @said[at].length
  reply = @client(by).post_call(Server.replies.post(@said[at].id, draft.text()))
  if accepted(reply.status(), is_fair) { @said[at].rights[by] = :used(draft.text().trim()) }
}

// What's unfair has to get a refusal, and not the 500 of a broken rule.
fn accepted(status: Int, is_fair: Bool) -> Bool {
  if is_fair { expect status == 200 } else { expect status is 400 | 403 }
  is_fair
}

fn Model.check_standings(self) {
  for seat, standing in @race.officer.send(Server.elections.one(@race.id)).standings {
    answered = @said.count(it => it.by == seat and not it.is_deleted and @removed != it.question)
    expect standing.words_left == @words_left(seat)
    expect standing.answered == answered
      and standing.skipped == (if @removed is none { 3 } else { 2 }) - answered
    expect standing.replies_used == @said.count(it => it.rights[seat] is :used(_))
    expect standing.replies_unused == @said.count(it => it.rights[seat] is :unused)
  }
}

// What a voter reads on each question's page, and on each candidate's.
fn Model.check_pages(self, voter: TestClient) {
  for question, id in @questions {
    thread = voter.send(Server.threads.one(@race.id, id))
    @check_answers(thread.answers, @said.filter(it => it.question == question))
  }

  for seat in [0, 1, 2] {
    id = @id(seat)
    profile = voter.send(Server.profiles.one(@race.id, id))
    @check_answers(profile.answers.map(it => it.answer), @said.filter(it => it.by == seat))
    @check_answers(
      profile.attacks.map(it => it.answer),
      @said.filter(it => it.rights[seat] is not :absent),
    )

    skipped = voter.send(Server.questions.list(@race.id, Filter { skipped_by: id })).questions
    for question, question_id in @questions {
      is_answered = @said.any(it => it.by == seat and it.question == question and not it.is_deleted)
      expect skipped.count(it => it.id == question_id)
        == Int(not is_answered and @removed != question)
    }
  }
}

fn Model.check_answers(self, shown: [ShownAnswer], said: [Said]) {
  expect shown.map(it => it.id) == said.map(it => it.id)
  for at, answer in shown {
    expect answer.post.text == if said[at].is_deleted { none } else { some(said[at].text) }
    expect answer.deleted_text is none
    expect answer.rights.size == said[at].rights.count(it => it is not :absent)
    for seat in [0, 1, 2] {
      right = answer.rights.first_where(it => it.rival_id == @id(seat))
      match said[at].rights[seat] {
        :absent => expect right is none
        :unused => expect right is some(unused) and unused.reply is none
        :used(text) => expect right?.reply?.text == text
      }
    }
  }
}

// How many of the steps come after a question is removed, after answers close, after replies do,
// and after the last grant has run out.
type Late = Int where 0 <= it <= 20
data Timetable { removal: Late, closing: Late, end: Late, last: Late }

fn Model.keep_to(edit self, timetable: Timetable, steps_left: Int) {
  if steps_left == timetable.removal {
    @race.officer.send(Server.questions.remove(@questions[0], "Spam"))
    @removed = 0
  }

  if steps_left == timetable.closing {
    wait_until(march(8))
    @stage = :replying
  }

  if steps_left == timetable.end and @stage is :replying {
    wait_until(march(9))
    @stage = :overtime
  }

  if steps_left == timetable.last and @stage is :overtime {
    wait(1h)
    @stage = :over
  }
}

test "the server accepts just what the brief allows" (steps: [Step; 40], timetable: Timetable)
    with scenarios {
  set_time_limit(2m)
  play(() => {
    race = opened(allowance)
    var model = Model { race, questions: List.filled_by(3, _ => race.ask()) }
    for done, step in steps {
      model.keep_to(timetable, steps.size - done)
      count = model.said.size
      match step {
        :answer(by, question, draft) => model.answer(by, question, draft)
        :delete(by, pick) if pick < count => model.delete(by, count - 1 - pick)
        :grant(to, pick) if pick < count => model.grant(to, count - 1 - pick)
        :reply(by, pick, draft) if pick < count => model.reply(by, count - 1 - pick, draft)
        else => {}
      }

      model.check_standings()
    }

    model.check_pages(joined("sue"))
  })
}
