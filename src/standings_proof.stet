// Why counting a candidate's answers gives the number of questions that they've answered.
part of standings

spec fn question_of(db: State, answer_id: Str) -> Text {
  db.answers.row(answer_id)?.question_id else ""
}

// `theirs` has the id of each answer that the candidate has posted in the election.
proof fn counts_agree(db: State, election_id: Str, candidate_id: Str, theirs: [Text]) {
  require theirs.all_distinct(id => id)
  require every id: Text {
    theirs.has(id)
      == (db.answers.row(id) is some(answer)
        and answer.election_id == election_id
        and answer.author_id == candidate_id)
  }

  claim if db.has_answers_in_place() {
    theirs.count(id => counts_as_answered(db, id))
      == asked_in(db, election_id).count(id => answers.is_answered(db, id, candidate_id))
  }

  if not db.has_answers_in_place() { return }
  counted = theirs.filter(id => counts_as_answered(db, id))
  answered = asked_in(db, election_id).filter(id => answers.is_answered(db, id, candidate_id))

  // Each answer that counts is to a different one of the answered questions.
  prove counted.all_distinct(id => question_of(db, id))
  prove every id in counted { answered.has(question_of(db, id)) } by {
    prove asked_in(db, election_id).has(question_of(db, id))
  }

  // And each of those questions has such an answer.
  prove every id: Text {
    if db.answers.row(id) is some(answer)
        and answer.author_id == candidate_id
        and answer.post.text is not none
        and answered.has(answer.question_id) {
      counted.has(id)
    }
  }

  prove every id in answered {
    any answer_id in counted { question_of(db, answer_id) == id }
  } by {
    prove answers.is_answered(db, id, candidate_id)
  }

  pairs_off(db, counted, answered)
}

proof fn pairs_off(db: State, answer_ids: [Text], question_ids: [Text]) {
  require answer_ids.all_distinct(id => question_of(db, id)), question_ids.all_distinct(id => id)
  require every id in answer_ids { question_ids.has(question_of(db, id)) }
  require every id in question_ids {
    any answer_id in answer_ids { question_of(db, answer_id) == id }
  }

  claim answer_ids.size == question_ids.size

  pigeonhole(answer_ids, id => question_of(db, id), question_ids)
  pigeonhole(question_ids, id => id, answer_ids.map(id => question_of(db, id)))
}
