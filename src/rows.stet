// The rows that the server saves. A form shows the message that follows each `where`.
import server/private_rows { Private }
import server/store
import ../share/alphabetical
import ../share/name_parts { Nameable }
import ../share/words { most_characters }

pub type UserName = Text
  where not it.is_blank() and it.char_count() <= 100, "Enter a name of up to 100 characters."

// ## Elections

pub type Title = Text
  where not it.is_blank() and it.char_count() <= 80, "Enter a title of up to 80 characters."

pub type About = Text where it.char_count() <= 300, "Keep the description to 300 characters."
pub type Allowance = Int where 1 <= it <= 100_000, "Choose from 1 to 100,000 words."
pub type Nicknames = Text where it.char_count() <= 200, "Keep the nicknames to 200 characters."

// `id` is their account's. `struck` has the parts of their name that don't name them by themselves.
pub data Candidate { id: Text, name: UserName, nicknames: Nicknames, struck: List<Text> = [] }

// The allowance is saved here and not for each candidate, so it can't differ between them.
pub data Election {
  title: Title,
  about: About,
  allowance: Allowance,
  closes_at: Moment,
  ballot: List<Candidate> = [],  // in alphabetical order, so that nobody is favored
  has_opened: Bool = false,
}

pub fn Election.sort_ballot(edit self) { @ballot.sort_by(it => alphabetical.key(it.name)) }

// Version 1 let spaces and invisible characters move a name. A ballot that has opened is fixed.
pub Election is store.Row {
  version = 2
  fn upgrade(take old: ElectionV1) -> Election {
    ElectionV1 { title, about, allowance, closes_at, ballot, has_opened } = take old
    var election = Election { title, about, allowance, closes_at, ballot, has_opened }
    if not has_opened { election.sort_ballot() }
    election
  }
}

data ElectionV1 {
  title: Title,
  about: About,
  allowance: Allowance,
  closes_at: Moment,
  ballot: List<Candidate> = [],
  has_opened: Bool = false,
}

pub ElectionV1 is store.Row

pub fn Election.has_candidate(self, user_id: Str) -> Bool {
  // The rules and the mutations both call this, so only this claim would notice a mistake in it.
  claim result == any candidate in @ballot { candidate.id == user_id }

  @ballot.any(it => it.id == user_id)
}

pub fn Election.nameables(self) -> List<Nameable> {
  // Nobody is left out or added, and nobody goes by another's name.
  claim result.size == @ballot.size
  claim every at, candidate in @ballot {
    result[at].id == candidate.id
      and result[at].name == candidate.name
      and result[at].nicknames == candidate.nicknames
      and result[at].struck == candidate.struck
  }

  @ballot.map(it => Nameable {
    id: it.id,
    name: it.name,
    nicknames: it.nicknames,
    struck: it.struck,
  })
}

// In `last_replies`, answers have closed but free replies haven't, so that an attack in the last
// minute can still be answered.
pub type Phase = preparing | campaigning | last_replies | closed

pub const time_to_reply = 24h

pub fn Election.phase(self, now: Moment) -> Phase {
  claim (result is :campaigning) == (@has_opened and now < @closes_at)

  // Whoever is named in an answer has a whole day to reply, however late it was posted.
  claim if @has_opened and now - 24h < @closes_at { result is :campaigning | :last_replies }

  if not @has_opened {
    :preparing
  } else if now < @closes_at {
    :campaigning
  } else if now - time_to_reply < @closes_at {
    :last_replies
  } else {
    :closed
  }
}

pub fn Election.takes_replies(self, now: Moment) -> Bool {
  claim result == (@has_opened and now - 24h < @closes_at)

  @phase(now) is :campaigning | :last_replies
}

// ## Questions

pub type QuestionText = Text
  where not it.is_blank() and it.char_count() <= 280, "Ask a question of up to 280 characters."

pub data Question {
  election_id: Text,
  text: QuestionText,
  asker_id: Text,
  is_signed: Bool,
  asked_at: Moment,
  removed_because: Reason? = none,
  first_wording: QuestionText? = none,  // what `text` was, once it has been reworded
}

pub data QuestionIndexes {
  election: store.Index<Text>,
  on_show: store.Index<Text>,        // by election, unless it's removed
  asker: store.Index<(Text, Text)>,  // with the election first
}

pub QuestionIndexes is store.Indexes<Text, Question> {
  fn add_keys(edit self, _id: Text, question: Question) {
    @election.add(question.election_id)
    if question.removed_because is none { @on_show.add(question.election_id) }
    @asker.add((question.election_id, question.asker_id))
  }
}

// ## Answers

pub type PostText = Text where it.char_count() <= most_characters, "Keep it to 6,000 characters."
pub type WordCount = Size where it >= 1

// What a candidate wrote. It has a `text` only while it's on show, but its length stays on record.
pub data Post { text: PostText?, words: WordCount, posted_at: Moment, takedown: Takedown? = none }
  where text is none or takedown is none

// Text that has left the page is kept where only a few can read it. A rival still needs to see what
// they're replying to, and an officer may put it back.
pub data KeptText { text: Text }

pub data Takedown { reason: Reason, kept: Private<KeptText> }

pub fn Post.deleted(self) -> Post {
  claim result.text is none and result.takedown is none
  claim result.words == @words and result.posted_at == @posted_at

  Post { ..self, text: none, takedown: none }
}

// Its text, whether that's on show or taken down, or none if it has been deleted.
pub fn Post.kept(self, author_id: Str) -> Private<KeptText>? {
  claim if @text is some(text) { result == Private(author_id, KeptText { text }) }
  claim if @text is none { result == @takedown?.kept }

  if @text is some(text) { Private(author_id, KeptText { text }) } else { @takedown?.kept }
}

// Which answer or free reply is meant.
pub type PostId = answer(id: Text) | reply(answer_id: Text, rival_id: Text)

pub data Answer { election_id: Text, question_id: Text, author_id: Text, post: Post }

pub data AnswerIndexes {
  question: store.Index<Text>,
  author: store.Index<(Text, Text)>,   // with the election first
  tries: store.Index<(Text, Text)>,    // by question and author
  on_show: store.Index<(Text, Text)>,  // by question and author, unless it has left the page
}

pub AnswerIndexes is store.Indexes<Text, Answer> {
  fn add_keys(edit self, _id: Text, answer: Answer) {
    @question.add(answer.question_id)
    @author.add((answer.election_id, answer.author_id))
    @tries.add((answer.question_id, answer.author_id))
    if answer.post.text is not none { @on_show.add_unique((answer.question_id, answer.author_id)) }
  }
}

// ## Free replies

// One rival's right of reply to one answer. Replies are saved here and not among the answers, and a
// right is only ever to an answer, so there's no way to hold a right of reply to a reply.
pub data Right {
  election_id: Text,
  grounds: Grounds = :named,
  reply: Post? = none,
  // Older versions didn't save this, so theirs have the usual deadline.
  granted_at: Moment? = none,
}

pub type Grounds = named | granted(reason: Reason)

// This isn't saved, since the closing time can move.
pub fn Right.due_at(self, election: Election) -> Moment {
  spec usual = election.closes_at + 24h
  claim result == if @granted_at is some(at) and at + 24h > usual { at + 24h } else { usual }

  max(election.closes_at, @granted_at else election.closes_at) + time_to_reply
}

// So a closing time that moves with the notice that the rules ask for leaves every reply its day.
pub proof fn moving_leaves_a_day(right: Right, was: Election, moved: Election, now: Moment) {
  require moved.closes_at >= min(was.closes_at, now + 24h)
  claim right.due_at(moved) >= min(right.due_at(was), now + 24h)
}

// Whether the reply may still come.
pub fn Right.is_outstanding(self, election: Election, now: Moment) -> Bool {
  @reply is none and election.has_opened and now < @due_at(election)
}

pub data RightIndexes { rival: store.Index<(Text, Text)> }  // with the election first

pub RightIndexes is store.Indexes<(Text, Text), Right> {
  fn add_keys(edit self, key: (Text, Text), right: Right) { @rival.add((right.election_id, key.1)) }
}

// A rival asks the officers for a right of reply. It's upheld once they have the right.
pub data Appeal { note: Reason, made_at: Moment, declined_because: Reason? = none }

// The ids of its election, its answer and its rival. It's a tuple so that one election's appeals
// can be walked together.
pub type AppealKey = (Text, Text, Text)

// ## Reports

// What a report is about.
pub type Subject = question(id: Text) | post(PostId)

// A table's key can't be a variant. A report's is its subject's, and then its reporter's id.
pub type SubjectKey = (Int, Text, Text)
pub type ReportKey = (Int, Text, Text, Text)

pub fn Subject.key(self) -> SubjectKey {
  match self {
    :question(id) => (0, id, "")
    :post(:answer(id)) => (1, id, "")
    :post(:reply(answer_id, rival_id)) => (2, answer_id, rival_id)
  }
}

pub fn Subject.report_key(self, reporter_id: Str) -> ReportKey {
  // The code and the rules both call `reporter_of`, so only this would notice a mistake in it.
  claim reporter_of(result) == reporter_id

  (kind, id, rival_id) = @key()
  (kind, id, rival_id, reporter_id)
}

pub fn reporter_of(key: ReportKey) -> Str {
  from key

  key.3
}

// The note and the reason for dismissing it belong to the reporter. They're private one by one, so
// that whoever takes a post off the page can end its reports without reading them.
pub data Report {
  election_id: Text,
  subject: Subject,
  note: Private<Reason>,
  made_at: Moment,
  status: ReportStatus = :waiting,
}

// A report has `lapsed` if its post left the page while it was waiting.
pub type ReportStatus = waiting | dismissed(reason: Private<Reason>) | lapsed

pub data ReportIndexes {
  reporter: store.Index<(Text, Text)>,  // with the election first
  waiting_in: store.Index<Text>,        // by election
  waiting_on: store.Index<SubjectKey>,
  waiting_from: store.Index<(Text, Text)>,  // with the election first
}

pub ReportIndexes is store.Indexes<ReportKey, Report> {
  fn add_keys(edit self, key: ReportKey, report: Report) {
    @reporter.add((report.election_id, reporter_of(key)))
    if report.status is not :waiting { return }
    @waiting_in.add(report.election_id)
    @waiting_on.add(report.subject.key())
    @waiting_from.add((report.election_id, reporter_of(key)))
  }
}

// ## The officers' record

pub type Reason = Text
  where not it.is_blank() and it.char_count() <= 300, "Give a reason of up to 300 characters."

// Something that an officer did to an election, which everyone may read.
pub data Ruling { officer_id: Text, made_at: Moment, decision: Decision }

pub type Decision =
  | opened(closes_at: Moment)
  | moved_closing(to: Moment)
  | granted(Grant)
  | removed_question(reason: Reason)
  | took_down(PostRuling)
  | put_back(PostRuling)

pub data Grant { question_id: Text, author_id: Text, rival_id: Text, reason: Reason }
pub data PostRuling { post_id: PostId, question_id: Text, author_id: Text, reason: Reason }
