// Plays generated campaigns against a plain model of the brief. The proofs show that nothing unfair
// is saved. This also shows that everything fair is accepted, and that the figures are right.
import server/scenarios { TestClient }
import ./answers
import ./campaign { Campaign, filler, opened }
import ./elections
import ./main { play }
import ./replies

type Seat = Int where 0 <= it <= 2
type Pick = Int where 0 <= it <= 3
type Length = Int where 0 <= it <= 5

// A text of one name and `padding` more words. It's often the writer's own name.
data Draft { name: Seat, padding: Length }

type Step =
  | answer(by: Seat, question: Seat, draft: Draft)
  | delete(by: Seat, answer: Pick)
  | grant(to: Seat, answer: Pick)
  | reply(by: Seat, answer: Pick, draft: Draft)

const allowance = 10
const first_names: List<Text> = ["Ann", "Bo", "Cy"]

fn Draft.text(self) -> Text { "{first_names[@name]} {filler(@padding)}" }

type RightState = absent | unused | used

data Said {
  id: Text,
  by: Seat,
  question: Seat,
  length: Int,
  is_deleted: Bool = false,
  rights: List<RightState> = [:absent, :absent, :absent],
}

data Model { race: Campaign, questions: List<Text>, said: List<Said> = [] }

fn Model.client(self, seat: Seat) -> TestClient {
  [copy @race.ann, copy @race.bo, copy @race.cy][seat].client
}

fn Model.id(self, seat: Seat) -> Text { [copy @race.ann, copy @race.bo, copy @race.cy][seat].id }

fn Model.words_left(self, seat: Int) -> Int {
  allowance - @said.filter(it => it.by == seat).sum(it => it.length)
}

fn Model.answer(edit self, by: Seat, question: Seat, draft: Draft) {
  length = draft.padding + 1
  is_fair = length <= @words_left(by)
    and not @said.any(it => it.by == by and it.question == question and not it.is_deleted)
  reply = @client(by).post_call(Server.answers.post(@questions[question], draft.text()))
  if not accepted(reply.status(), is_fair) { return }
  var answer = Said { id: reply.text_at(""), by, question, length }
  if draft.name != by { answer.rights[draft.name] = :unused }
  @said.push(answer)
}

fn Model.delete(edit self, by: Seat, at: Int) {
  reply = @client(by).post_call(Server.answers.delete(@said[at].id))
  if accepted(reply.status(), @said[at].by == by) { @said[at].is_deleted = true }
}

fn Model.grant(edit self, to: Seat, at: Int) {
  is_fair = @said[at].by != to and @said[at].rights[to] is :absent
  reply = @race.officer.post_call(Server.replies.grant(@said[at].id, @id(to), "Implied"))
  if accepted(reply.status(), is_fair) { @said[at].rights[to] = :unused }
}

fn Model.reply(edit self, by: Seat, at: Int, draft: Draft) {
  is_fair = @said[at].rights[by] is :unused and draft.padding + 1 <= @said[at].length
  reply = @client(by).post_call(Server.replies.post(@said[at].id, draft.text()))
  if accepted(reply.status(), is_fair) { @said[at].rights[by] = :used }
}

// What's unfair has to get a refusal, and not the 500 of a broken rule.
fn accepted(status: Int, is_fair: Bool) -> Bool {
  if is_fair { expect status == 200 } else { expect status is 400 | 403 }
  is_fair
}

fn Model.check_standings(self) {
  for seat, standing in @race.officer.send(Server.elections.one(@race.id)).standings {
    answered = @said.count(it => it.by == seat and not it.is_deleted)
    expect standing.words_left == @words_left(seat)
    expect standing.answered == answered and standing.skipped == 3 - answered
    expect standing.replies_used == @said.count(it => it.rights[seat] is :used)
    expect standing.replies_unused == @said.count(it => it.rights[seat] is :unused)
  }
}

test "the server accepts just what the brief allows" (steps: [Step; 30]) with scenarios {
  set_time_limit(2m)
  play(() => {
    race = opened(allowance)
    var model = Model { race, questions: List.filled_by(3, _ => race.ask()) }
    for step in steps {
      count = model.said.size
      match step {
        :answer(by, question, draft) => model.answer(by, question, draft)
        :delete(by, pick) if pick < count => model.delete(by, count - 1 - pick)
        :grant(to, pick) if pick < count => model.grant(to, count - 1 - pick)
        :reply(by, pick, draft) if pick < count => model.reply(by, count - 1 - pick, draft)
        else => {}
      }

      model.check_standings()
    }
  })
}
