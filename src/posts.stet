// What answers and free replies have in common: each has to fit in a number of words.
import calls
import unicode
import ../share/words
import ./rows { Post, PostText, WordCount }

// `why_limited` finishes the sentence that refuses a text which is too long.
pub fn within(limit: Int, typed: PostText, now: Moment, why_limited: Str) -> Post {
  spec written = unicode.trim(typed)

  // Whatever fits is accepted, down to the last word, and is saved as it was written.
  claim succeeds == (1 <= words.count(written) <= limit)
  claim if succeeds {
    result.words == words.count(written) and result.text == written
  }

  text = unicode.trim(typed)  // The spaces around it cost nothing, so they aren't kept.
  length = WordCount.of(words.count(text)) else fail calls.invalid("Write at least one word.")
  if length > limit {
    fail calls.invalid("That's {length.with_noun("word", "words")}, and {why_limited}.")
  }

  Post { text, words: length, posted_at: now }
}
