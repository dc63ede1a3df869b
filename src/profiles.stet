// Everything that one candidate has said, or may reply to.
import calls
import server/backend { Now, User }
import ./access
import ./questions { ShownQuestion }
import ./state { State }
import ./threads { ShownAnswer }

pub data Exchange { question: ShownQuestion, answer: ShownAnswer }

// `answers` are their own, and `attacks` are those that gave them a free reply. The oldest is
// first.
pub data Profile { answers: List<Exchange>, attacks: List<Exchange> }

export query one(
  user: User,
  db: State,
  now: Now,
  election_id: Text,
  candidate_id: Text,
) -> Profile {
  claim if succeeds {
    every shown in result.answers {
      is_true(shown, db, user) and shown.answer.author_id == candidate_id
    }
  }

  claim if succeeds {
    every shown in result.attacks {
      is_true(shown, db, user) and db.rights.row((shown.answer.id, candidate_id)) is not none
    }
  }

  if not access.election(db, election_id).has_candidate(candidate_id) {
    fail calls.not_found("There's no such candidate.")
  }

  answer_ids = db.answers.all_with_key(it => it.author, (election_id, candidate_id)).keys()
  right_keys = db.rights.all_with_key(it => it.rival, (election_id, candidate_id)).keys()
  prove every key in right_keys { db.rights.row((key.0, candidate_id)) is not none }
  Profile {
    answers: answer_ids.map(id => exchange(db, user, now, id)),
    attacks: right_keys.map(key => exchange(db, user, now, key.0)),
  }
}

fn exchange(db: State, user: User, now: Moment, answer_id: Str) -> Exchange {
  claim if succeeds { result.answer.id == answer_id and is_true(result, db, user) }

  answer = threads.shown_answer(db, user, now, answer_id)
  Exchange { question: questions.shown(db, user, now, answer.question_id), answer }
}

spec fn is_true(shown: Exchange, db: State, user: User) -> Bool {
  shown.question.id == shown.answer.question_id
    and questions.is_true(shown.question, db)
    and threads.is_true(shown.answer, db, user)
}
