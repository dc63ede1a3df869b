// How each candidate has used their words, and how many questions they've skipped.
import ./answers
import ./ballot
import ./rows { Election }
import ./state { State }

pub data Standing {
  key id: Text,
  name: Text,
  words_left: Int,
  answered: Int,
  skipped: Int,
  replies_used: Int,
  replies_unused: Int,
}

// They're in the ballot's order.
pub fn of(db: State, election_id: Str, election: Election) -> List<Standing> {
  asked = db.questions.count_by(it => it.standing, election_id)
  election.ballot.map(candidate => {
    answered = count_answered(db, election_id, candidate.id)
    rights = db.rights.all_with_key(it => it.rival, (election_id, candidate.id)).values()
    Standing {
      id: candidate.id,
      name: candidate.name,
      words_left: election.allowance - answers.words_spent(db, election_id, candidate.id),
      answered,
      skipped: asked - answered,
      replies_used: rights.count(right => right.reply is not none),
      replies_unused: rights.count(right => right.reply is none),
    }
  })
}

fn count_answered(db: State, election_id: Str, candidate_id: Str) -> Int {
  theirs = db.answers.all_with_key(it => it.author, (election_id, candidate_id)).values()
  theirs.count(answer => {
    answer.post.text is not none and db.questions.get(answer.question_id)?.removed_because is none
  })
}
