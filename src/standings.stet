// How each candidate has used their words, and how many questions they've skipped.
part standings_proof

import ./answers
import ./rows { Candidate, Election }
import ./state { State }

pub data Standing {
  key id: Text,
  name: Text,
  words_left: Int,
  answered: Int,
  skipped: Int,
  replies_used: Int,
  replies_unused: Int,
}

// They're in the ballot's order.
pub fn of(db: State, election_id: Str, election: Election) -> List<Standing> {
  claim are_true(result, db, election_id, election)

  election.ballot.map(candidate => standing(db, election_id, election, candidate))
}

fn standing(db: State, election_id: Str, election: Election, candidate: Candidate) -> Standing {
  claim is_true_of(result, db, election_id, election, candidate)

  answered = count_answered(db, election_id, candidate.id)
  rights = db.rights.all_with_key(it => it.rival, (election_id, candidate.id)).values()
  Standing {
    id: candidate.id,
    name: candidate.name,
    words_left: election.allowance - answers.words_spent(db, election_id, candidate.id),
    answered,
    skipped: count_asked(db, election_id) - answered,
    replies_used: rights.count(right => right.reply is not none),
    replies_unused: rights.count(right => right.reply is none),
  }
}

fn count_asked(db: State, election_id: Str) -> Int {
  claim result == min(asked_in(db, election_id).size, 1 << 50)

  total = db.questions.count_by(it => it.on_show, election_id)
  spec indexed = db.questions.rows_with(it => it.on_show, election_id).keys()
  prove every id in asked_in(db, election_id) { indexed.has(id) }
  proof pigeonhole(indexed, id => id, asked_in(db, election_id))
  total
}

// This goes through their answers, since there are far fewer of those than questions.
fn count_answered(db: State, election_id: Str, candidate_id: Str) -> Int {
  claim if db.has_answers_in_place() {
    result == asked_in(db, election_id).count(id => answers.is_answered(db, id, candidate_id))
  }

  theirs = db.answers.all_with_key(it => it.author, (election_id, candidate_id)).keys()
  proof counts_agree(db, election_id, candidate_id, theirs)
  theirs.count(id => counts_as_answered(db, id))
}

fn counts_as_answered(db: State, answer_id: Str) -> Bool {
  db.answers.get(answer_id) is some(answer)
    and answer.post.text is not none
    and db.questions.get(answer.question_id)?.removed_because is none
}

// ## What the claims mean

pub spec fn are_true(shown: [Standing], db: State, election_id: Str, election: Election) -> Bool {
  shown.size == election.ballot.size and every at, candidate in election.ballot {
    is_true_of(shown[at], db, election_id, election, candidate)
  }
}

// The code subtracts to find the skipped questions, and this counts them one by one.
spec fn is_true_of(
  shown: Standing,
  db: State,
  election_id: Str,
  election: Election,
  candidate: Candidate,
) -> Bool {
  asked = asked_in(db, election_id)
  has_true_counts = shown.answered == asked.count(id => answers.is_answered(db, id, candidate.id))
    and shown.skipped == asked.count(id => not answers.is_answered(db, id, candidate.id))
  shown.id == candidate.id
    and shown.name == candidate.name
    and shown.words_left == election.allowance - (db.spent.row((election_id, candidate.id)) else 0)
    and if db.has_answers_in_place() and asked.size <= 1 << 50 { has_true_counts }
}

// The ids of the election's questions, apart from any that were removed.
spec fn asked_in(db: State, election_id: Str) -> List<Text> {
  opaque

  claim result.all_distinct(id => id)
  claim every id: Text {
    result.has(id)
      == (db.questions.row(id) is some(asked)
        and asked.election_id == election_id
        and asked.removed_because is none)
  }

  db.questions.contents()
    .filter((_, asked) => asked.election_id == election_id and asked.removed_because is none)
    .keys()
}
