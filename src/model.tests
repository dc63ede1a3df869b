// Plays generated campaigns against a plain model of the brief. The proofs show that nothing unfair
// is saved. This also shows that everything fair is accepted, and that the figures are right.
import calls { Seen }
import server/scenarios { TestClient, wait }
import ./account { joined }
import ./answers
import ./ballot
import ./campaign { Campaign, filler, march, prepared, wait_until }
import ./desk
import ./elections
import ./main { play }
import ./profiles
import ./questions { Filter }
import ./replies
import ./reports { MyReport }
import ./rows { PostId, Subject }
import ./takedowns
import ./threads { ShownAnswer, ShownPost }

type Seat = Int where 0 <= it <= 2
type Pick = Int where 0 <= it <= 3
type Length = Int where 0 <= it <= 5

// A text of one name and `padding` more words. It's often the writer's own name.
data Draft { name: Seat, padding: Length }

type Step =
  | answer(by: Seat, question: Seat, draft: Draft, has_refreshed: Bool)
  | reword(question: Seat, is_asker: Bool, is_same: Bool)
  | delete(by: Seat, answer: Pick)
  | delete_reply(answer: Pick)
  | grant(to: Seat, answer: Pick)
  | reply(by: Seat, answer: Pick, draft: Draft)
  | rule(answer: Pick, prefers_reply: Bool, ruling: Ruling)
  | report(by: Seat, answer: Pick, prefers_reply: Bool)

type Ruling = take_down | put_back | dismiss

const allowance = 10
const first_names: List<Text> = ["Ann", "Bo", "Cy"]

fn Draft.text(self) -> Text { "{first_names[@name]} {filler(@padding)}" }

type Fate = on_show | taken_down | deleted
type RightState = absent | unused | used(text: Text)

// In `overtime`, only a reply that was granted after answers closed can still be used.
type Stage = answering | replying | overtime | over

data Said {
  id: Text,
  by: Seat,
  question: Seat,
  text: Text,
  length: Int,
  fates: List<Fate> = [:on_show, :on_show, :on_show],  // of the answer or reply by each seat
  rights: List<RightState> = [:absent, :absent, :absent],
  granted_late: List<Seat> = [],
}

fn Said.is_on_show(self) -> Bool { @fates[@by] is :on_show }

// The answer at this place in `said` if `by` wrote it, and otherwise their reply to it.
data Target { at: Int, by: Seat }
data Filed { by: Seat, target: Target, status: MyReport = :waiting }

data Model {
  race: Campaign,
  questions: List<Text>,
  said: List<Said> = [],
  filed: List<Filed> = [],
  stage: Stage = :answering,
  removed: Seat? = none,
  reworded: List<Seat> = [],
  struck: Seat? = none,  // whose first name is struck out
}

const first_wording = "Why you?"
const second_wording = "Why not you?"

fn Model.wording(self, question: Int) -> Text {
  if @reworded.any(it => it == question) { second_wording } else { first_wording }
}

// The officer asked all of the questions.
fn Model.may_reword(self, question: Int) -> Bool {
  @stage is :answering
    and @removed != question
    and @wording(question) == first_wording
    and not @said.any(it => it.question == question)
}

fn Model.reword(edit self, question: Seat, is_asker: Bool, is_same: Bool) {
  client = if is_asker { copy @race.officer } else { @client(question) }
  text = if is_same { first_wording } else { second_wording }
  reply = client.post_call(Server.questions.reword(@questions[question], text))
  if accepted(reply.status(), is_asker and not is_same and @may_reword(question)) {
    @reworded.push(question)
  }
}

fn Model.check_wordings(self) {
  for question, id in @questions {
    shown = @race.officer.send(Server.threads.one(@race.id, id)).question
    is_hidden = @removed == question
    is_marked = not is_hidden and @wording(question) == second_wording
    expect shown.text == if is_hidden { "" } else { @wording(question) }
    expect shown.first_wording == if is_marked { some(Text(first_wording)) } else { none }
    expect shown.may_reword == @may_reword(question)
  }
}

fn Model.client(self, seat: Seat) -> TestClient {
  [copy @race.ann, copy @race.bo, copy @race.cy][seat].client
}

fn Model.id(self, seat: Seat) -> Text { [copy @race.ann, copy @race.bo, copy @race.cy][seat].id }

fn Model.words_left(self, seat: Int) -> Int {
  allowance - @said.filter(it => it.by == seat).sum(it => it.length)
}

fn Model.answer(edit self, by: Seat, question: Seat, draft: Draft, has_refreshed: Bool) {
  length = draft.padding + 1
  seen: Text = if has_refreshed { @wording(question) } else { first_wording }
  is_fair = @stage is :answering
    and @removed != question
    and seen == @wording(question)
    and length <= @words_left(by)
    and not @said.any(it => it.by == by and it.question == question and it.is_on_show())
    and @said.count(it => it.by == by and it.question == question) < 3
  posting = Server.answers.post(@questions[question], draft.text(), wording: Seen.of(some(seen)))
  reply = @client(by).post_call(posting)
  if not accepted(reply.status(), is_fair) { return }
  var answer = Said { id: reply.text_at(""), by, question, text: draft.text().trim(), length }
  if draft.name != by and @struck != draft.name { answer.rights[draft.name] = :unused }
  @said.push(answer)
}

fn Model.delete(edit self, by: Seat, at: Int) {
  reply = @client(by).post_call(Server.answers.delete(@said[at].id))
  if accepted(reply.status(), @said[at].by == by) { @leave_page(Target { at, by }, :deleted) }
}

fn Model.delete_reply(edit self, at: Int) {
  target = @target(at, true)
  if target.by == @said[at].by { return }
  @client(target.by).send(Server.replies.delete(@said[at].id))
  @leave_page(target, :deleted)
}

fn Model.grant(edit self, to: Seat, at: Int) {
  if @stage is :replying { wait(1m) }  // so that its day ends after the usual deadline
  is_fair =
    @stage is :answering | :replying and @said[at].by != to and @said[at].rights[to] is :absent
  reply = @race.officer.post_call(Server.replies.grant(@said[at].id, @id(to), "Implied"))
  if not accepted(reply.status(), is_fair) { return }
  @said[at].rights[to] = :unused
  if @stage is :replying { @said[at].granted_late.push(to) }
}

fn Model.may_reply(self, by: Seat, said: Said) -> Bool {
  said.rights[by] is :unused
    and (@stage is :answering | :replying or (@stage is :overtime and said.granted_late.has(by)))
}

fn Model.reply(edit self, by: Seat, at: Int, draft: Draft) {
  is_fair = @may_reply(by, @said[at]) and draft.padding + 1 <= @said[at].length
  reply = @client(by).post_call(Server.replies.post(@said[at].id, draft.text()))
  if accepted(reply.status(), is_fair) { @said[at].rights[by] = :used(draft.text().trim()) }
}

fn Model.target(self, at: Int, prefers_reply: Bool) -> Target {
  replier = Seat.of(@said[at].rights.find_where(it => it is :used(_)) else -1)
  Target { at, by: if prefers_reply and replier is some(seat) { seat } else { @said[at].by } }
}

fn Model.post_id(self, target: Target) -> PostId {
  said = @said[target.at]
  if target.by == said.by { :answer(said.id) } else { :reply(said.id, @id(target.by)) }
}

fn Model.leave_page(edit self, target: Target, fate: Fate) {
  @said[target.at].fates[target.by] = fate
  @end_reports(target, :lapsed)
}

fn Model.end_reports(edit self, target: Target, status: MyReport) {
  for edit report in @filed {
    if report.target == target and report.status is :waiting { report.status = status }
  }
}

fn Model.rule(edit self, target: Target, ruling: Ruling) {
  (id, said) = (@post_id(target), copy @said[target.at])
  match ruling {
    :take_down => {
      reply = @race.officer.post_call(Server.takedowns.take_down(id, "Abuse"))
      if accepted(reply.status(), said.fates[target.by] is :on_show) {
        @leave_page(target, :taken_down)
      }
    }
    :put_back => {
      has_another = id is :answer(_)
        and @said.any(it => it.by == said.by and it.question == said.question and it.is_on_show())
      reply = @race.officer.post_call(Server.takedowns.put_back(id, "Fair"))
      if accepted(reply.status(), said.fates[target.by] is :taken_down and not has_another) {
        @said[target.at].fates[target.by] = :on_show
      }
    }
    :dismiss => {
      entries = @race.officer.send(Server.desk.entries(@race.id))
      entry = entries.first_where(it => it.reported.subject == :post(id)) else return
      @race.officer.send(Server.desk.dismiss(Seen.of(entry.reported), "Fine"))
      @end_reports(target, :dismissed("Fine"))
    }
  }
}

fn Model.report_by(self, by: Seat, target: Target) -> MyReport {
  if @filed.first_where(it => it.by == by and it.target == target) is some(made) {
    return made.status
  }

  is_open = by != target.by and @said[target.at].fates[target.by] is :on_show
  if is_open { :available } else { :unavailable }
}

fn Model.report(edit self, by: Seat, target: Target) {
  is_fair = @report_by(by, target) is :available
    and @filed.count(it => it.by == by and it.status is :waiting) < 10
    and @filed.count(it => it.by == by) < 30
  reply = @client(by).post_call(Server.reports.make(:post(@post_id(target)), "Abuse"))
  if accepted(reply.status(), is_fair) { @filed.push(Filed { by, target }) }
}

fn Model.check_desk(self) {
  var waiting = Map<Target, List<Text>>()
  for report in @filed.filter(it => it.status is :waiting) {
    waiting.get_or_insert(report.target, []).push(@id(report.by))
  }

  entries = @race.officer.send(Server.desk.entries(@race.id))
  expect entries.map(it => it.reported.subject)
    == waiting.keys().map(it => Subject.post(@post_id(it)))
  expect entries.map(it => it.reports.map(report => report.reporter_id)) == waiting.values()
}

// What each candidate is sent of each post: the text if it's taken down, and their own report.
fn Model.check_secrets(self, reader: Seat) {
  threads = @questions.map(id => @client(reader).send(Server.threads.one(@race.id, id)))
  for answer in threads.flat_map(it => it.answers) {
    at = @said.find_where(it => it.id == answer.id) else panic("nobody posted that")
    said = @said[at]
    may_read = reader == said.by or said.rights[reader] is not :absent
    @check_post(answer.post, reader, Target { at, by: said.by }, said.text, may_read)
    for seat in [0, 1, 2] {
      :used(text) = said.rights[seat] else continue
      reply =
        answer.rights.first_where(it => it.rival_id == @id(seat))?.reply else panic("it's lost")
      @check_post(reply, reader, Target { at, by: seat }, text, reader == seat)
    }
  }
}

fn Model.check_post(
  self,
  shown: ShownPost,
  reader: Seat,
  target: Target,
  text: Text,
  may_read: Bool,
) {
  is_down = @said[target.at].fates[target.by] is :taken_down
  expect (shown.taken_down_because == "Abuse") == is_down
  expect shown.taken_down_text == if is_down and may_read { some(text) } else { none }
  expect shown.my_report == @report_by(reader, target)
}

// What's unfair has to get a refusal, and not the 500 of a broken rule.
fn accepted(status: Int, is_fair: Bool) -> Bool {
  if is_fair { expect status == 200 } else { expect status is 400 | 403 }
  is_fair
}

fn Model.check_standings(self) {
  for seat, standing in @race.officer.send(Server.elections.one(@race.id)).standings {
    answered = @said.count(it => it.by == seat and it.is_on_show() and @removed != it.question)
    expect standing.words_left == @words_left(seat)
    expect standing.answered == answered
      and standing.skipped == (if @removed is none { 3 } else { 2 }) - answered
    expect standing.replies_used == @said.count(it => it.rights[seat] is :used(_))
    expect standing.replies_unused == @said.count(it => it.rights[seat] is :unused)
  }
}

// What a voter reads on each question's page, and on each candidate's.
fn Model.check_pages(self, voter: TestClient) {
  for question, id in @questions {
    thread = voter.send(Server.threads.one(@race.id, id))
    @check_answers(thread.answers, @said.filter(it => it.question == question))
  }

  for seat in [0, 1, 2] {
    id = @id(seat)
    profile = voter.send(Server.profiles.one(@race.id, id))
    @check_answers(profile.answers.map(it => it.answer), @said.filter(it => it.by == seat))
    @check_answers(
      profile.attacks.map(it => it.answer),
      @said.filter(it => it.rights[seat] is not :absent),
    )

    skipped = voter.send(Server.questions.list(@race.id, Filter { skipped_by: id })).questions
    for question, question_id in @questions {
      is_answered = @said.any(it => it.by == seat and it.question == question and it.is_on_show())
      expect skipped.count(it => it.id == question_id)
        == Int(not is_answered and @removed != question)
    }
  }
}

fn Model.check_answers(self, shown: [ShownAnswer], said: [Said]) {
  expect shown.map(it => it.id) == said.map(it => it.id)
  for at, answer in shown {
    expect answer.post.text == if said[at].is_on_show() { some(said[at].text) } else { none }
    expect answer.deleted_text is none and answer.post.taken_down_text is none
    expect answer.rights.size == said[at].rights.count(it => it is not :absent)
    for seat in [0, 1, 2] {
      right = answer.rights.first_where(it => it.rival_id == @id(seat))
      match said[at].rights[seat] {
        :absent => expect right is none
        :unused => expect right is some(unused) and unused.reply is none
        :used(text) => {
          expect right?.reply is some(reply) and reply.taken_down_text is none
          expect right?.reply?.text
            == if said[at].fates[seat] is :on_show { some(text) } else { none }
        }
      }
    }
  }
}

// How many of the steps come after a question is removed, after answers close, after replies do,
// and after the last grant has run out.
type Late = Int where 0 <= it <= 35
data Timetable { removal: Late, closing: Late, end: Late, last: Late }

fn Model.keep_to(edit self, timetable: Timetable, steps_left: Int) {
  if steps_left == timetable.removal {
    @race.officer.send(Server.questions.remove(@questions[0], "Spam"))
    @removed = 0
  }

  if steps_left == timetable.closing {
    wait_until(march(8))
    @stage = :replying
  }

  if steps_left == timetable.end and @stage is :replying {
    wait_until(march(9))
    @stage = :overtime
  }

  if steps_left == timetable.last and @stage is :overtime {
    wait(1h)
    @stage = :over
  }
}

test "the server accepts just what the brief allows" (
  steps: [Step; 80],
  timetable: Timetable,
  struck: Seat?,
) with scenarios {
  set_time_limit(2m)
  play(() => {
    race = prepared(allowance)
    var model = Model { race, questions: [], struck }
    if struck is some(seat) {
      race.officer.send(Server.ballot.set_struck(race.id, model.id(seat), first_names[seat], true))
    }

    race.open()
    model.questions = List.filled_by(3, _ => race.ask(first_wording))
    for done, step in steps {
      model.keep_to(timetable, steps.size - done)
      count = model.said.size
      match step {
        :answer(by, question, draft, has_refreshed) =>
          model.answer(by, question, draft, has_refreshed)
        :reword(question, is_asker, is_same) => {
          model.reword(question, is_asker, is_same)
          model.check_wordings()
        }
        :delete(by, pick) if pick < count => model.delete(by, count - 1 - pick)
        :grant(to, pick) if pick < count => model.grant(to, count - 1 - pick)
        :reply(by, pick, draft) if pick < count => model.reply(by, count - 1 - pick, draft)
        :delete_reply(pick) if pick < count => model.delete_reply(count - 1 - pick)
        :rule(pick, prefers_reply, ruling) if pick < count =>
          model.rule(model.target(count - 1 - pick, prefers_reply), ruling)
        :report(by, pick, prefers_reply) if pick < count =>
          model.report(by, model.target(count - 1 - pick, prefers_reply))
        else => {}
      }

      model.check_standings()
      model.check_desk()
    }

    model.check_wordings()
    model.check_pages(joined("sue"))
    for seat in [0, 1, 2] { model.check_secrets(seat) }
  })
}
