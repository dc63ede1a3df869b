// Finds the words in a hashtag or a handle, so that a name counts where it's run into others.
import unicode
import ./aliases { Alias }
import ./everyday_words
import ./tokenizing { Token, tokenize, tokens_at }
import ./words

// Takes apart a run such as "StopPriya", but keeps any word of somebody's name whole, as "JoAnn" is
// in "StopJoAnn".
pub fn read_for(aliases: [Alias], text: Str) -> List<Token> {
  // A word that could be part of a name is never lost by this.
  claim every word in tokenize(text) {
    if is_in_a_name(aliases, word) { result.map(token => token.span).has(word.span) }
  }

  spans = tokenize(text).flat_map(word => {
    if is_in_a_name(aliases, word) {
      [word.span]
    } else {
      rejoin_names(aliases, split_at_seams(word.span, text), text)
    }
  })

  tokens_at(spans, text)
}

fn is_in_a_name(aliases: [Alias], word: Token) -> Bool {
  aliases.any(alias => alias.has_word(word.key))
}

// Two names may share a piece, as JoAnn and AnnMarie do in "JoAnnMarie". Their spans then overlap.
fn rejoin_names(aliases: [Alias], spans: [words.Span], text: Str) -> List<words.Span> {
  if spans.size == 1 { return copy spans }
  pieces = tokens_at(spans, text)
  var found = List<words.Span>(), covered = 0
  for at, piece in pieces {
    var end = at + 1
    for alias in aliases {
      for word in alias.tokens {
        end = max(end, at + (pieces_spelling(word, pieces[at..]) else 0))
      }
    }

    if end > covered {
      found.push(words.Span { start: piece.span.start, end: pieces[end - 1].span.end })
      covered = end
    }
  }

  found
}

// How many of the first pieces spell this word of a name. Everyday words do that by accident, as in
// "GoToThePolls" beside a Goto, so they count only for a name that's written like LaRose.
fn pieces_spelling(word: Token, pieces: [Token]) -> Size? {
  var rest = word.key[..]
  for i, piece in pieces {
    rest = try rest.strip_prefix(piece.key)
    if rest.is_empty() {
      is_meant =
        word.has_inner_capital or pieces[..=i].any(it => not everyday_words.all.has(it.key))
      return if is_meant { i + 1 } else { none }
    }
  }

  none
}

fn split_at_seams(run: words.Span, text: Str) -> List<words.Span> {
  var found = List<words.Span>(), start = run.start, previous: Char? = none
  for (offset, c) in unicode.char_indices(run.of(text)) {
    if unicode.is_default_ignorable(c) or unicode.mark_category(c) is not none { continue }
    word = words.Span { start, end: run.start + offset }
    if previous is some(last) and is_seam(last, c) and not starts_a_surname(word.of(text)) {
      found.push(word)
      start = word.end
    }

    previous = c
  }

  found.push(words.Span { start, end: run.end })
  found
}

// A reader sees a new word where a capital follows a small letter, or where letters meet digits or
// another script.
fn is_seam(left: Char, right: Char) -> Bool {
  (unicode.is_lower(left) and unicode.is_upper(right))
    or unicode.is_digit(left) != unicode.is_digit(right)
    or unicode.script(left) != unicode.script(right)
}

// These stay on the word that follows, or "McDonald" would name Donald. The price is that "#MacOut"
// doesn't name a Mac.
fn starts_a_surname(word: Str) -> Bool { word is "Mc" | "Mac" }
