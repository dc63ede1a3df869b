// One question, with the answers beneath it.
import calls
import server/backend { Now, User }
import ./access
import ./answers
import ./questions { ShownQuestion }
import ./replies
import ./reports { MyReport }
import ./rows { Election, Post, PostId }
import ./state { State }

pub data ShownPost {
  id: PostId,
  text: Text?,  // none if it has been deleted or taken down
  words: Int,
  posted_at: Moment,
  taken_down_because: Text?,
  taken_down_text: Text?,  // for the few who may still read it
  my_report: MyReport,
}

fn shown_post(db: State, user: User, id: PostId, author_id: Str, post: Post) -> ShownPost {
  claim is_same(result, post, db, user, id)

  ShownPost {
    id,
    text: post.text,
    words: post.words,
    posted_at: post.posted_at,
    taken_down_because: post.takedown?.reason,
    taken_down_text: if post.takedown is none {
      none
    } else {
      access.taken_down_text(db, user, id)
    },
    my_report: reports.mine(db, user, :post(id), access.may_report_post(user, author_id, post)),
  }
}

// `granted_because` is the officer's reason, or none if the answer named them.
pub data ShownRight {
  key rival_id: Text,
  granted_because: Text?,
  reply: ShownPost?,
  due_at: Moment,
  may_still_come: Bool,
  is_mine: Bool,
  may_use: Bool,
}

// Those who have replied come first, in the order that they did.
fn shown_rights(
  db: State,
  user: User,
  now: Moment,
  election: Election,
  answer_id: Str,
) -> List<ShownRight> {
  claim are_beneath(result, db, user, answer_id)

  may_reply = access.is_allowed(() => _ = access.right_to_use(db, user, answer_id, now))
  rights = db.rights.all().under(answer_id).to_list().map(((key, right)) => {
    is_mine = key.1 == user.id
    ShownRight {
      rival_id: key.1,
      granted_because: if right.grounds is :granted(reason) { Text(reason) } else { none },
      reply: right.reply.map(post => shown_post(db, user, :reply(answer_id, key.1), key.1, post)),
      due_at: right.due_at(election),
      may_still_come: right.is_outstanding(election, now),
      is_mine,
      may_use: is_mine and may_reply,
    }
  })

  prove are_beneath(rights, db, user, answer_id)
  rights.sorted_by(right => (right.reply is none, right.reply?.posted_at else Moment.epoch()))
}

// Where the user stands with an appeal about one answer.
pub type MyAppeal = unavailable | available | waiting | declined(reason: Text)

fn my_appeal(db: State, user: User, now: Moment, election_id: Str, answer_id: Str) -> MyAppeal {
  if db.rights.has((answer_id, user.id)) { return :unavailable }
  if access.appeal(db, user, election_id, answer_id, user.id) is some(appeal) {
    return if appeal.declined_because is some(reason) { :declined(reason) } else { :waiting }
  }

  may_appeal = access.is_allowed(() => _ = access.answer_to_appeal(db, user, answer_id, now))
  if may_appeal { :available } else { :unavailable }
}

pub data ShownAnswer {
  key id: Text,
  question_id: Text,
  author_id: Text,
  post: ShownPost,
  deleted_text: Text?,  // for the few who may still read it
  is_mine: Bool,
  may_rule: Bool,     // by taking down or putting back this or its replies
  is_last_try: Bool,  // If it's deleted, its author can't post another.
  rights: List<ShownRight>,
  may_grant_to: List<Text>,
  my_appeal: MyAppeal,
}

pub fn shown_answer(db: State, user: User, now: Moment, id: Str) -> ShownAnswer {
  claim succeeds
    == (db.answers.row(id) is some(saved) and db.elections.row(saved.election_id) is not none)
  claim if succeeds { result.id == id and is_true(result, db, user) }

  answer = access.answer(db, id)
  election = access.election(db, answer.election_id)
  may_rule = access.is_election_officer(db, user, answer.election_id)
  may_grant = may_rule and election.takes_replies(now)
  ShownAnswer {
    id,
    question_id: answer.question_id,
    author_id: answer.author_id,
    post: shown_post(db, user, :answer(id), answer.author_id, answer.post),
    deleted_text: access.deleted_text(db, user, id),
    is_mine: answer.author_id == user.id,
    may_rule,
    is_last_try: answers.has_no_tries_left(db, answer.question_id, answer.author_id),
    rights: shown_rights(db, user, now, election, id),
    may_grant_to: if may_grant { replies.rivals_without_a_right(db, id) } else { [] },
    my_appeal: my_appeal(db, user, now, answer.election_id, id),
  }
}

// The answers are in the order that they were posted.
pub data Thread {
  question: ShownQuestion,
  answers: List<ShownAnswer>,
  may_answer: Bool,
  is_out_of_tries: Bool,
}

export query one(user: User, db: State, now: Now, election_id: Text, question_id: Text) -> Thread {
  // Nobody who is signed in is refused a question that exists.
  claim if db.has_answers_in_place() and db.elections.row(election_id) is not none {
    succeeds == (db.questions.row(question_id)?.election_id == election_id)
  }

  claim if succeeds {
    result.question.id == question_id and questions.is_true(result.question, db)
  }

  claim if succeeds {
    every shown in result.answers {
      shown.question_id == question_id and is_true(shown, db, user)
    }
  }

  // No answer is left out, and so nor is any reply.
  claim if succeeds {
    every id: Text {
      if db.answers.row(id)?.question_id == question_id {
        any shown in result.answers { shown.id == id }
      }
    }
  }

  if access.question(db, question_id).election_id != election_id { fail calls.not_found() }
  answer_ids = db.answers.all_with_key(it => it.question, question_id).keys()
  prove if db.has_answers_in_place() {
    every id in answer_ids { db.answers.row(id)?.election_id == election_id }
  }

  is_my_turn = access.is_allowed(() => _ = access.question_to_answer(db, user, question_id, now))
    and not answers.has_answered(db, question_id, user.id)
  has_no_tries = answers.has_no_tries_left(db, question_id, user.id)
  Thread {
    question: questions.shown(db, user, now, question_id),
    answers: answer_ids.map(id => shown_answer(db, user, now, id)),
    may_answer: is_my_turn and not has_no_tries,
    is_out_of_tries: is_my_turn and has_no_tries,
  }
}

// ## What the claims mean

// Whether the answer is shown as it's saved, under its author's name and with its replies.
pub spec fn is_true(shown: ShownAnswer, db: State, user: User) -> Bool {
  db.answers.row(shown.id) is some(answer)
    and shown.question_id == answer.question_id
    and shown.author_id == answer.author_id
    and is_same(shown.post, answer.post, db, user, :answer(shown.id))
    and shown.deleted_text == access.deleted_text_for(db, user, shown.id)
    and are_beneath(shown.rights, db, user, shown.id)
}

// Whether these are all of the rights of reply to this answer, and none to any other.
spec fn are_beneath(shown: [ShownRight], db: State, user: User, answer_id: Str) -> Bool {
  are_saved = every right in shown {
    db.rights.row((answer_id, right.rival_id)) is some(saved)
      and is_same(right.reply, saved.reply, db, user, :reply(answer_id, right.rival_id))
  }

  are_saved and every rival_id: Text {
    db.rights.row((answer_id, rival_id)) is none
      or any right in shown { right.rival_id == rival_id }
  }
}

spec fn is_same(shown: ShownPost?, saved: Post?, db: State, user: User, id: PostId) -> Bool {
  readable = if saved?.takedown is none { none } else { access.taken_down_text_for(db, user, id) }
  shown?.text == saved?.text
    and shown?.words == saved?.words
    and shown?.posted_at == saved?.posted_at
    and shown?.taken_down_because == saved?.takedown?.reason
    and shown?.taken_down_text == readable
}
