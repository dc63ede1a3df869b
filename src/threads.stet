// One question, with the answers beneath it.
import calls
import server/backend { Now, User }
import ./access
import ./answers
import ./questions { ShownQuestion }
import ./rows { Post }
import ./state { State }

// `text` is none if it has been deleted.
pub data ShownPost { text: Text?, words: Int, posted_at: Moment }

fn ShownPost.new(post: Post) -> ShownPost {
  ShownPost { text: post.text, words: post.words, posted_at: post.posted_at }
}

pub data ShownAnswer { key id: Text, author_id: Text, post: ShownPost, is_mine: Bool }

pub fn shown_answer(db: State, user: User, id: Str) -> ShownAnswer {
  answer = access.answer(db, id)
  ShownAnswer {
    id,
    author_id: answer.author_id,
    post: ShownPost(answer.post),
    is_mine: answer.author_id == user.id,
  }
}

// The answers are in the order that they were posted.
pub data Thread { question: ShownQuestion, answers: List<ShownAnswer>, may_answer: Bool }

export query one(user: User, db: State, now: Now, election_id: Text, question_id: Text) -> Thread {
  if access.question(db, question_id).election_id != election_id { fail calls.not_found() }
  answer_ids = db.answers.all_with_key(it => it.question, question_id).keys()
  Thread {
    question: questions.shown(db, user, now, question_id),
    answers: answer_ids.map(id => shown_answer(db, user, id)),
    may_answer: access.is_allowed(() => _ = access.question_to_answer(db, user, question_id, now))
      and not answers.has_answered(db, question_id, user.id),
  }
}
