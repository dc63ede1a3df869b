// What answers and free replies have in common. Each has to fit in a number of words, and an
// officer can take either down.
import calls
import unicode
import ../share/words
import ./rows { Answer, Post, PostId, PostRuling, PostText, Reason, Right, WordCount }
import ./state { State }

// `why_limited` finishes the sentence that refuses a text which is too long.
pub fn within(limit: Int, typed: PostText, now: Moment, why_limited: Str) -> Post {
  spec written = unicode.trim(typed)

  // Whatever fits is accepted, down to the last word, and is saved as it was written.
  claim succeeds == (1 <= words.count(written) <= limit)
  claim if succeeds {
    result.words == words.count(written) and result.text == written
  }

  text = unicode.trim(typed)  // The spaces around it cost nothing, so they aren't kept.
  length = WordCount.of(words.count(text)) else fail calls.invalid("Write at least one word.")
  if length > limit {
    fail calls.invalid("That's {length.with_noun("word", "words")}, and {why_limited}.")
  }

  Post { text, words: length, posted_at: now }
}

// An answer or a free reply, with where it is and who wrote it.
pub data Posted { id: PostId, election_id: Text, question_id: Text, author_id: Text, post: Post }

pub fn find(db: State, id: PostId) -> Posted? {
  // The rules and the mutations both call this, so only this claim would notice a mistake in it.
  claim if result is some(found) {
    found.id == id and match id {
      :answer(answer_id) => db.answers.row(answer_id) is some(saved)
        and (found.election_id, found.question_id) == (saved.election_id, saved.question_id)
        and (found.author_id, found.post) == (saved.author_id, saved.post)
      :reply(answer_id, rival_id) => db.rights.row((answer_id, rival_id)) is some(saved)
        and (found.election_id, found.author_id) == (saved.election_id, rival_id)
        and db.answers.row(answer_id)?.question_id == found.question_id
        and saved.reply == found.post
    }
  }

  match id {
    :answer(answer_id) => {
      Answer { election_id, question_id, author_id, post } = try db.answers.get(answer_id)
      Posted { id, election_id, question_id, author_id, post }
    }
    :reply(answer_id, rival_id) => {
      Right { election_id, reply, .. } = try db.rights.get((answer_id, rival_id))
      question_id = try db.answers.get(answer_id)?.question_id
      Posted { id, election_id, question_id, author_id: rival_id, post: try reply }
    }
  }
}

pub fn replace(edit db: State, id: PostId, post: Post) {
  _ = match id {
    :answer(answer_id) => db.answers.update(answer_id, it => it.post = post)
    :reply(answer_id, rival_id) => db.rights.update((answer_id, rival_id), it => it.reply = post)
  }
}

pub fn Posted.ruling(self, reason: Reason) -> PostRuling {
  PostRuling { post_id: @id, question_id: @question_id, author_id: @author_id, reason }
}
