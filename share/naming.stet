// Finds which candidates a text names. The page uses this to warn a candidate before they post, and
// the server to give out the free replies.
//
// name_parts.stet lists the names that each candidate goes by, and aliases.stet turns those into
// words. tokenizing.stet and hashtags.stet read the text as words too, and this file matches them.
import ./aliases { Alias, aliases_on }
import ./everyday_words
import ./hashtags { read_for }
import ./name_parts { Nameable }
import ./tokenizing { Token }

// A place in a text, in bytes, and the candidates whom it could mean.
pub data Mention { start: Size, end: Size, candidate_ids: List<Text> }

// Returns their ids, in the ballot's order.
pub fn rivals_named(text: Str, author_id: Str, ballot: [Nameable]) -> List<Text> {
  // Nobody gets free words by naming themselves.
  claim not result.has(author_id)

  // Nobody who isn't on the ballot gets any, and no rival who is named goes without.
  claim every id in result {
    any candidate in ballot { candidate.id == id }
  }

  claim every candidate in ballot {
    candidate.id == author_id or result.has(candidate.id) == names(text, ballot, candidate.id)
  }

  found = mentions(text, ballot)
  ballot
    .map(candidate => candidate.id)
    .filter(id => id != author_id and found.any(mention => mention.candidate_ids.has(id)))
}

// A name doesn't count inside a longer one, so "Sam Lee" doesn't also name Sam Okafor. Of two that
// only overlap, both count, and the second mention starts after the first.
pub fn mentions(text: Str, ballot: [Nameable]) -> List<Mention> {
  claim every id: Text { is_mentioned(result, id) == names(text, ballot, id) }

  aliases = aliases_on(ballot)
  find(aliases, read_for(aliases, text))
}

fn find(aliases: [Alias], tokens: [Token]) -> List<Mention> {
  claim every id: Text {
    is_mentioned(result, id) == is_named_before(aliases, tokens, tokens.size, id)
  }

  var found = List<Mention>(), covered = 0
  for at in 0..tokens.size {
    invariant every from in 0..at {
      every alias in aliases {
        if stands_at(alias, tokens, from) { from + alias.tokens.size <= covered }
      }
    }

    invariant covered == 0 or any from in 0..at {
      any alias in aliases {
        stands_at(alias, tokens, from) and from + alias.tokens.size == covered
      }
    }

    invariant every id: Text {
      is_mentioned(found, id) == is_named_before(aliases, tokens, at, id)
    }

    matching = aliases.filter(alias => is_at(alias, tokens, at))
    longest = matching.map(alias => alias.tokens.size).max() else 0

    prove longest == 0 or any alias in aliases {
      stands_at(alias, tokens, at) and alias.tokens.size == longest
    }

    prove every alias in aliases {
      counts_at(aliases, alias, tokens, at)
        == (stands_at(alias, tokens, at)
          and alias.tokens.size == longest
          and at + longest > covered)
    }

    if longest > 0 and at + longest > covered {
      best = matching.filter(alias => alias.tokens.size == longest)
      prove every alias in best { aliases.has(alias) and counts_at(aliases, alias, tokens, at) }
      candidate_ids = ids_meant_by(best, aliases, tokens, at)
      prove every id: Text {
        candidate_ids.has(id) == any alias in aliases {
          counts_at(aliases, alias, tokens, at) and means(aliases, alias, tokens, at, id)
        }
      }

      found.push(Mention {
        start: max(tokens[max(at, covered)].span.start, found.last()?.end else 0),
        end: tokens[at + longest - 1].span.end,
        candidate_ids,
      })

      covered = at + longest
    }
  }

  found
}

fn is_at(alias: Alias, text: [Token], at: Size) -> Bool {
  claim result == stands_at(alias, text, at)

  if alias.tokens.is_empty() or at + alias.tokens.size > text.size { return false }
  for i, token in alias.tokens {
    if token.key != text[at + i].key { return false }
    if i > 0 and text[at + i].follows_pause and not token.follows_pause { return false }
    if text[at + i].is_ending and not token.is_ending { return false }
  }

  // A name of several words counts however it's written. A word with a small initial is judged as
  // if it stood alone, since "a green campus" is no more A. Green than "green" is.
  size = alias.tokens.size
  if size > 2 or (size == 2 and not has_small_initial(alias, text, at)) { return true }
  text[at..at + size].any(word => word.could_be_name())
}

// Whether the text has a small letter where this name has an initial.
fn has_small_initial(alias: Alias, text: [Token], at: Size) -> Bool {
  require at + alias.tokens.size <= text.size
  claim result == any i in 0..alias.tokens.size { is_small_initial(alias, text, at, i) }

  for i, token in alias.tokens {
    if text[at + i].is_small_initial_for(token) { return true }
  }

  false
}

fn keys_without_small_initials(alias: Alias, text: [Token], at: Size) -> List<Text> {
  require at + alias.tokens.size <= text.size
  claim every key: Text {
    result.has(key) == any i in 0..alias.tokens.size {
      alias.tokens[i].key == key and not is_small_initial(alias, text, at, i)
    }
  }

  var keys = List<Text>()
  for i, token in alias.tokens {
    invariant every key: Text {
      keys.has(key) == any j in 0..i {
        alias.tokens[j].key == key and not is_small_initial(alias, text, at, j)
      }
    }

    if not text[at + i].is_small_initial_for(token) { keys.push(token.key) }
  }

  keys
}

// A small letter tells no two rivals apart, so "Sam a" means each Sam, and not just Sam A.
fn ids_meant_by(found: [Alias], aliases: [Alias], text: [Token], at: Size) -> List<Text> {
  require every alias in found { at + alias.tokens.size <= text.size }
  claim every id: Text {
    result.has(id) == any alias in found { means(aliases, alias, text, at, id) }
  }

  // Names that are found in one place have the same words, so one search usually does for them all.
  var ids = List<Text>(), searched = List<Text>()
  for done, alias in found {
    invariant every id: Text {
      ids.has(id) == any i in 0..done { means(aliases, found[i], text, at, id) }
    }

    invariant searched.is_empty() or every other in aliases {
      if other.has_words(searched) { ids.has(other.candidate_id) }
    }

    ids.push(alias.candidate_id)
    if not has_small_initial(alias, text, at) {
      prove every id: Text {
        means(aliases, alias, text, at, id) == (alias.candidate_id == id)
      }

      continue
    }

    keys = keys_without_small_initials(alias, text, at)
    prove keys.is_empty() or keys.has(keys[0])
    prove every id: Text {
      means(aliases, alias, text, at, id)
        == (alias.candidate_id == id
          or (not keys.is_empty()
            and any other in aliases { other.candidate_id == id and other.has_words(keys) }))
    } by {
      prove keys.is_empty()
        == every i in 0..alias.tokens.size { is_small_initial(alias, text, at, i) }
      prove every other in aliases {
        other.has_words(keys) == has_the_rest(other, alias, text, at)
      }
    }

    if not keys.is_empty() and keys != searched {
      ids.append(ids_with_words(aliases, keys))
      searched = keys
    }
  }

  ids
}

fn ids_with_words(aliases: [Alias], keys: [Text]) -> List<Text> {
  claim every id: Text {
    result.has(id) == any alias in aliases { alias.candidate_id == id and alias.has_words(keys) }
  }

  aliases.filter_map(alias => if alias.has_words(keys) { some(alias.candidate_id) } else { none })
}

// ## What the claims mean
// These say again what README.md and NOTES.md do, apart from the code, so that one slip can't
// change both.

// Whether one of this candidate's names is somewhere in the text, and not inside a longer name.
pub spec fn names(text: Str, ballot: [Nameable], id: Str) -> Bool {
  tokens = read_for(aliases_on(ballot), text)
  is_named_before(aliases_on(ballot), tokens, tokens.size, id)
}

spec fn is_named_before(aliases: [Alias], text: [Token], end: Int, id: Str) -> Bool {
  any at in 0..end {
    any alias in aliases {
      counts_at(aliases, alias, text, at) and means(aliases, alias, text, at, id)
    }
  }
}

// A name means its own candidate. If it's written with a small letter for an initial, it also means
// anyone who has a name with all of its other words.
spec fn means(aliases: [Alias], alias: Alias, text: [Token], at: Int, id: Str) -> Bool {
  opaque

  size = alias.tokens.size
  alias.candidate_id == id
    or ((any i in 0..size { is_small_initial(alias, text, at, i) })
      and (any i in 0..size { not is_small_initial(alias, text, at, i) })
      and any other in aliases {
        other.candidate_id == id and has_the_rest(other, alias, text, at)
      })
}

spec fn has_the_rest(other: Alias, alias: Alias, text: [Token], at: Int) -> Bool {
  every i in 0..alias.tokens.size {
    is_small_initial(alias, text, at, i)
      or any word in other.tokens { word.key == alias.tokens[i].key }
  }
}

spec fn is_small_initial(alias: Alias, text: [Token], at: Int, i: Int) -> Bool {
  0 <= i < alias.tokens.size
    and 0 <= at + i < text.size
    and text[at + i].is_small_letter
    and not (text[at + i].is_joined and alias.tokens[i].is_joined)
}

spec fn counts_at(aliases: [Alias], alias: Alias, text: [Token], at: Int) -> Bool {
  stands_at(alias, text, at) and every from in 0..=at {
    every other in aliases {
      not (stands_at(other, text, from)
        and other.tokens.size > alias.tokens.size
        and from + other.tokens.size >= at + alias.tokens.size)
    }
  }
}

spec fn stands_at(alias: Alias, text: [Token], at: Int) -> Bool {
  opaque

  claim if result { 0 <= at < at + alias.tokens.size <= text.size }

  size = alias.tokens.size
  0 <= at < at + size <= text.size
    and (every i in 0..size { alias.tokens[i].key == text[at + i].key })
    and (every i in 1..size {
      alias.tokens[i].follows_pause or not text[at + i].follows_pause
    })
    and (every i in 0..size { alias.tokens[i].is_ending or not text[at + i].is_ending })
    and (size > 2
      or (size == 2 and every i in 0..2 { not is_small_initial(alias, text, at, i) })
      or any i in 0..size { not is_ordinary(text[at + i]) })
}

spec fn is_ordinary(word: Token) -> Bool {
  word.is_negated or (everyday_words.all.has(word.key) and not word.has_capital)
}

spec fn is_mentioned(found: [Mention], id: Str) -> Bool {
  any mention in found { mention.candidate_ids.has(id) }
}
