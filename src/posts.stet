// What answers and free replies have in common: each has to fit in a number of words.
import calls
import ../share/words
import ./rows { Post, PostText, WordCount }

// `why_limited` finishes the sentence that refuses a text which is too long.
pub fn within(limit: Int, text: PostText, now: Moment, why_limited: Str) -> Post {
  // Whatever fits is accepted, down to the last word, and is saved as it was written.
  claim succeeds == (1 <= words.count(text) <= limit)
  claim if succeeds { result.words == words.count(text) and result.text == text }

  length = WordCount.of(words.count(text)) else fail calls.invalid("Write at least one word.")
  if length > limit {
    fail calls.invalid("That's {length.with_noun("word", "words")}, and {why_limited}.")
  }

  Post { text, words: length, posted_at: now }
}
