// Finds which candidates a text names. The page uses this to warn a candidate before they post, and
// the server to give out the free replies.
import text_search
import unicode
import ./direction
import ./everyday_names
import ./words

// Someone on a ballot. `nicknames` are separated by commas, and `struck` has the parts of their
// name that an officer has struck out.
pub data Nameable { id: Text, name: Text, nicknames: Text = "", struck: List<Text> = [] }

// A place in a text, in bytes, and the candidates whom it could mean.
pub data Mention { start: Size, end: Size, candidate_ids: List<Text> }

// Returns their ids, in the ballot's order.
pub fn rivals_named(text: Str, author_id: Str, ballot: [Nameable]) -> List<Text> {
  // Nobody gets free words by naming themselves.
  claim not result.has(author_id)

  // Nobody who isn't on the ballot gets any, and no rival who is named goes without.
  claim every id in result {
    any candidate in ballot { candidate.id == id }
  }

  claim every candidate in ballot {
    candidate.id == author_id or result.has(candidate.id) == names(text, ballot, candidate.id)
  }

  found = mentions(text, ballot)
  ballot
    .map(candidate => candidate.id)
    .filter(id => id != author_id and found.any(mention => mention.candidate_ids.has(id)))
}

// A name doesn't count inside a longer one, so "Sam Lee" doesn't also name Sam Okafor. Of two that
// only overlap, both count, and the second mention starts after the first.
pub fn mentions(text: Str, ballot: [Nameable]) -> List<Mention> {
  claim every id: Text { is_mentioned(result, id) == names(text, ballot, id) }

  aliases = aliases_on(ballot)
  find(aliases, read_for(aliases, text))
}

fn find(aliases: [Alias], tokens: [Token]) -> List<Mention> {
  claim every id: Text {
    is_mentioned(result, id) == is_named_before(aliases, tokens, tokens.size, id)
  }

  var found = List<Mention>(), covered = 0
  for at in 0..tokens.size {
    invariant every from in 0..at {
      every alias in aliases {
        if stands_at(alias, tokens, from) { from + alias.tokens.size <= covered }
      }
    }

    invariant covered == 0 or any from in 0..at {
      any alias in aliases {
        stands_at(alias, tokens, from) and from + alias.tokens.size == covered
      }
    }

    invariant every id: Text {
      is_mentioned(found, id) == is_named_before(aliases, tokens, at, id)
    }

    matching = aliases.filter(alias => alias.is_at(tokens, at))
    longest = matching.map(alias => alias.tokens.size).max() else 0

    prove longest == 0 or any alias in aliases {
      stands_at(alias, tokens, at) and alias.tokens.size == longest
    }

    prove every alias in aliases {
      counts_at(aliases, alias, tokens, at)
        == (stands_at(alias, tokens, at)
          and alias.tokens.size == longest
          and at + longest > covered)
    }

    if longest > 0 and at + longest > covered {
      best = matching.filter(alias => alias.tokens.size == longest)
      prove every alias in best { aliases.has(alias) and counts_at(aliases, alias, tokens, at) }
      candidate_ids = ids_meant_by(best, aliases, tokens, at)
      prove every id: Text {
        candidate_ids.has(id) == any alias in aliases {
          counts_at(aliases, alias, tokens, at) and means(aliases, alias, tokens, at, id)
        }
      }

      found.push(Mention {
        start: max(tokens[max(at, covered)].span.start, found.last()?.end else 0),
        end: tokens[at + longest - 1].span.end,
        candidate_ids,
      })

      covered = at + longest
    }
  }

  found
}

// Every way of naming a candidate: their whole name, each part that isn't an initial or struck out,
// and their nicknames.
pub fn names_of(candidate: Nameable) -> List<Text> {
  // Whatever is struck out, their whole name and their nicknames stay.
  claim result.has(candidate.name)
  claim every nickname in candidate.nicknames.split(',').list() {
    nickname.is_blank() or result.has(nickname.trim())
  }

  claim every part in parts_of(candidate.name) {
    is_initial(part) or is_among(part, candidate.struck) or result.has(part)
  }

  // A part that's struck out is here only if it's one of those too.
  claim every name in result {
    not is_among(name, candidate.struck)
      or name == candidate.name
      or any nickname in candidate.nicknames.split(',').list() { name == nickname.trim() }
  }

  var found: List<Text> = [candidate.name]
  parts = parts_of(candidate.name)
  for at, part in parts {
    invariant found.has(candidate.name) and every i in 0..at {
      is_initial(parts[i]) or is_among(parts[i], candidate.struck) or found.has(parts[i])
    }

    invariant every name in found {
      name == candidate.name or not is_among(name, candidate.struck)
    }

    if not is_initial(part) and not is_among(part, candidate.struck) and not found.has(part) {
      found.push(part)
    }
  }

  nicknames = candidate.nicknames.split(',').list().filter(it => not it.is_blank())
  found + nicknames.map(it => Text(it.trim()))
}

// The parts that an officer can strike out. Of those that read the same, this has just the first.
pub fn strikable_parts(name: Str) -> List<Text> {
  var found = List<Text>()
  for part in parts_of(name) {
    if not is_initial(part) and not is_among(part, found) { found.push(part) }
  }

  found
}

// Striking out "Jr." would do nothing if it left "Jr", which is found in all the same places.
fn is_among(part: Str, parts: [Text]) -> Bool { parts.any(it => keys_of(it) == keys_of(part)) }

fn keys_of(part: Str) -> List<Text> { tokenize(part).map(token => token.key) }

// A period may be inside a part or between two, so this has both "A.J." and the Smith of "J.Smith".
fn parts_of(name: Str) -> List<Str> {
  from name

  unicode.split_where(name, c => c != '.' and divides_a_name(c))
    + unicode.split_where(name, divides_a_name)
}

// "O'Brien" is one part. So is "she/her", or every "her" would name someone.
fn divides_a_name(c: Char) -> Bool {
  c.is_space()
    or (unicode.is_punctuation_or_symbol(c) and c is not '\'' | '‘' | '’' | '`' | '´' | '/')
}

fn is_initial(part: Str) -> Bool {
  unicode.trim_where(part, c => not unicode.is_letter(c)).char_count() <= 1
}

// Whether each name has a part that the other lacks. Beside a plain Sam Lee, nobody would name
// "Sam J. Lee" by writing "Sam Lee".
pub fn can_tell_apart(name: Str, other: Str) -> Bool {
  has_own_part(name, other) and has_own_part(other, name)
}

fn has_own_part(name: Str, other: Str) -> Bool {
  theirs = keys_of_parts(other)
  keys_of_parts(name).any(keys => not keys.is_empty() and not theirs.has(keys))
}

fn keys_of_parts(name: Str) -> List<List<Text>> {
  unicode.split_where(name, divides_a_name).map(keys_of)
}

data Alias { candidate_id: Text, tokens: List<Token> }

fn aliases_on(ballot: [Nameable]) -> List<Alias> {
  claim every candidate in ballot {
    every name in names_of(candidate) {
      result.has(Alias { candidate_id: candidate.id, tokens: tokenize(name) })
    }
  }

  claim every alias in result {
    any candidate in ballot {
      alias.candidate_id == candidate.id
        and any name in names_of(candidate) { alias.tokens == tokenize(name) }
    }
  }

  ballot.flat_map(aliases_of)
}

fn aliases_of(candidate: Nameable) -> List<Alias> {
  names_of(candidate).map(name => Alias { candidate_id: candidate.id, tokens: tokenize(name) })
}

fn Alias.is_at(self, text: [Token], at: Size) -> Bool {
  claim result == stands_at(self, text, at)

  if @tokens.is_empty() or at + @tokens.size > text.size { return false }
  for i, token in @tokens {
    if token.key != text[at + i].key { return false }
    if i > 0 and text[at + i].follows_pause and not token.follows_pause { return false }
    if text[at + i].is_ending and not token.is_ending { return false }
  }

  // "a green campus" is no more A. Green than "green" is.
  is_one_word = @tokens.size == 1 or (@tokens.size == 2 and @sure_keys(text, at).size < 2)
  not is_one_word or text[at..at + @tokens.size].any(word => word.could_be_name())
}

// Its words, apart from any initial that's written here as a small letter. The a of "Min-a" isn't
// an initial.
fn Alias.sure_keys(self, text: [Token], at: Size) -> List<Text> {
  require at + @tokens.size <= text.size
  claim result.size <= @tokens.size
  claim (result.size < @tokens.size)
    == any i in 0..@tokens.size { is_small_initial(self, text, at, i) }
  claim every key: Text {
    result.has(key) == any i in 0..@tokens.size {
      @tokens[i].key == key and not is_small_initial(self, text, at, i)
    }
  }

  var keys = List<Text>()
  for i, token in @tokens {
    invariant keys.size <= i
    invariant (keys.size < i) == any j in 0..i { is_small_initial(self, text, at, j) }
    invariant every key: Text {
      keys.has(key) == any j in 0..i {
        @tokens[j].key == key and not is_small_initial(self, text, at, j)
      }
    }

    word = text[at + i]
    if not word.is_small_letter or (word.is_joined and token.is_joined) { keys.push(token.key) }
  }

  keys
}

// A small letter tells no two rivals apart, so "Sam a" means each Sam, and not just Sam A.
fn ids_meant_by(found: [Alias], aliases: [Alias], text: [Token], at: Size) -> List<Text> {
  require every alias in found { at + alias.tokens.size <= text.size }
  claim every id: Text {
    result.has(id) == any alias in found { means(aliases, alias, text, at, id) }
  }

  // Names that are found in one place have the same words, so one search usually does for them all.
  var ids = List<Text>(), searched = List<Text>()
  for done, alias in found {
    invariant every id: Text {
      ids.has(id) == any i in 0..done { means(aliases, found[i], text, at, id) }
    }

    invariant searched.is_empty() or every other in aliases {
      if other.has_words(searched) { ids.has(other.candidate_id) }
    }

    keys = alias.sure_keys(text, at)
    prove keys.is_empty() or keys.has(keys[0])
    prove every id: Text {
      means(aliases, alias, text, at, id)
        == (alias.candidate_id == id
          or (0 < keys.size < alias.tokens.size
            and any other in aliases { other.candidate_id == id and other.has_words(keys) }))
    } by {
      prove keys.is_empty()
        == every i in 0..alias.tokens.size { is_small_initial(alias, text, at, i) }
      prove every other in aliases {
        other.has_words(keys) == has_the_rest(other, alias, text, at)
      }
    }

    ids.push(alias.candidate_id)
    if 0 < keys.size < alias.tokens.size and keys != searched {
      ids.append(ids_with_words(aliases, keys))
      searched = keys
    }
  }

  ids
}

fn ids_with_words(aliases: [Alias], keys: [Text]) -> List<Text> {
  claim every id: Text {
    result.has(id) == any alias in aliases { alias.candidate_id == id and alias.has_words(keys) }
  }

  aliases.filter_map(alias => if alias.has_words(keys) { some(alias.candidate_id) } else { none })
}

fn Alias.has_words(self, keys: [Text]) -> Bool { keys.all(key => @has_word(key)) }

fn Alias.has_word(self, key: Str) -> Bool { @tokens.any(token => token.key == key) }

// One word. `key` has no case, style, accents or invisible characters.
data Token {
  span: words.Span,
  key: Text,
  has_capital: Bool,
  has_inner_capital: Bool,
  is_small_letter: Bool,
  follows_pause: Bool,
  is_joined: Bool,   // to a neighbor, by a hyphen or an apostrophe
  is_negated: Bool,  // as "Don" is in "Don't"
  is_ending: Bool,   // as "re" is in "We're"
}

fn Token.could_be_name(self) -> Bool {
  not @is_negated and (@has_capital or not everyday_names.all.has(@key))
}

fn tokenize(text: Str) -> List<Token> {
  // No word of the text is passed over.
  claim result.map(token => token.span) == words.runs(text)

  tokens_at(words.runs(text), text)
}

// Takes apart a run such as "StopPriya", but keeps any word of somebody's name whole, as "JoAnn" is
// in "StopJoAnn".
fn read_for(aliases: [Alias], text: Str) -> List<Token> {
  // A word that could be part of a name is never lost by this.
  claim every word in tokenize(text) {
    if is_in_a_name(aliases, word) { result.map(token => token.span).has(word.span) }
  }

  spans = tokenize(text).flat_map(word => {
    if is_in_a_name(aliases, word) {
      [word.span]
    } else {
      rejoin_names(aliases, split_at_seams(word.span, text), text)
    }
  })

  tokens_at(spans, text)
}

fn is_in_a_name(aliases: [Alias], word: Token) -> Bool {
  aliases.any(alias => alias.has_word(word.key))
}

// Two names may share a piece, as JoAnn and AnnMarie do in "JoAnnMarie". Their spans then overlap.
fn rejoin_names(aliases: [Alias], spans: [words.Span], text: Str) -> List<words.Span> {
  if spans.size == 1 { return copy spans }
  pieces = tokens_at(spans, text)
  var found = List<words.Span>(), covered = 0
  for at, piece in pieces {
    var end = at + 1
    for alias in aliases {
      for word in alias.tokens {
        end = max(end, at + (pieces_spelling(word, pieces[at..]) else 0))
      }
    }

    if end > covered {
      found.push(words.Span { start: piece.span.start, end: pieces[end - 1].span.end })
      covered = end
    }
  }

  found
}

// How many of the first pieces spell this word of a name. Everyday words do that by accident, as in
// "GoToThePolls" beside a Goto, so they count only for a name that's written like LaRose.
fn pieces_spelling(word: Token, pieces: [Token]) -> Size? {
  var rest = word.key[..]
  for i, piece in pieces {
    rest = try rest.strip_prefix(piece.key)
    if rest.is_empty() {
      is_meant =
        word.has_inner_capital or pieces[..=i].any(it => not everyday_names.all.has(it.key))
      return if is_meant { i + 1 } else { none }
    }
  }

  none
}

// A reader sees a new word where a capital follows a small letter, or where letters meet digits or
// another script.
fn split_at_seams(run: words.Span, text: Str) -> List<words.Span> {
  var found = List<words.Span>(), start = run.start, previous: Char? = none
  for (offset, c) in unicode.char_indices(run.of(text)) {
    if unicode.is_default_ignorable(c) or unicode.mark_category(c) is not none { continue }
    word = words.Span { start, end: run.start + offset }
    if previous is some(last)
        and ((unicode.is_lower(last) and unicode.is_upper(c))
          or unicode.is_digit(last) != unicode.is_digit(c)
          or unicode.script(last) != unicode.script(c))
        and word.of(text) is not "Mc" | "Mac" {
      found.push(word)
      start = word.end
    }

    previous = c
  }

  found.push(words.Span { start, end: run.end })
  found
}

fn tokens_at(spans: [words.Span], text: Str) -> List<Token> {
  claim result.map(token => token.span) == spans

  var tokens = List<Token>()
  for i, span in spans {
    (letters, rest) = (plain_letters(span.of(text)), text[span.end..])
    (gap, next_gap) = (gap_before(spans, i, text), gap_before(spans, i + 1, text))
    key = text_search.fold(letters)
    tokens.push(Token {
      span,
      key,
      has_capital: letters.chars.any(unicode.is_upper),
      has_inner_capital: unicode.char_indices(letters)
        .any(((at, c)) => at > 0 and unicode.is_upper(c)),
      is_small_letter: letters.char_count() == 1 and letters.chars.all(unicode.is_lower),
      follows_pause: is_pause(gap),
      is_joined: is_joiner(gap) or is_joiner(next_gap),
      is_negated: is_negation(letters, rest),
      is_ending: words.endings.has(key) and is_apostrophe(gap),
    })
  }

  tokens
}

// There's no gap before the first word, after the last, or between two that overlap.
fn gap_before(spans: [words.Span], at: Int, text: Str) -> Str {
  from text

  has_gap = 0 < at < spans.size and spans[at - 1].end < spans[at].start
  if has_gap { text[spans[at - 1].end..spans[at].start] } else { "" }
}

// Whatever isn't known to belong inside a name ends it. A hyphen with a space beside it is a dash.
fn is_pause(gap: Str) -> Bool {
  not is_hyphen(gap) and not gap.chars.all(can_be_inside_a_name)
}

fn is_hyphen(gap: Str) -> Bool { direction.in_typed_order(gap) is "-" | "‐" | "‑" }

fn is_joiner(gap: Str) -> Bool { is_hyphen(gap) or is_apostrophe(gap) }

fn can_be_inside_a_name(c: Char) -> Bool {
  match unicode.category(c) {
    :space_separator | :initial_punctuation | :final_punctuation => true
    :modifier_letter | :modifier_symbol => true  // These are typed for an apostrophe.
    else => unicode.is_default_ignorable(c) or "\t'\"*_#@·・".contains("{c}")
  }
}

// Whether it's an apostrophe, or one of the signs that are typed for that.
fn is_apostrophe(gap: Str) -> Bool {
  [c] = gap.chars.list().filter(it => not unicode.is_default_ignorable(it)) else return false
  c is '\'' | '‘' | '’' or unicode.category(c) is :modifier_letter | :modifier_symbol
}

// Reads 𝐏𝐫𝐢𝐲𝐚 as Priya. A mark stays only if it's of the word's own script, as Hindi's vowels are.
fn plain_letters(run: Str) -> Text {
  unstyled = unicode.nfkc(run)
  script = unstyled.chars.next().map(unicode.script)
  kept = unicode.split_where(unstyled, c => {
    unicode.is_default_ignorable(c)
      or (unicode.mark_category(c) is not none and unicode.script(c) != script)
  })

  kept.join("")
}

// The names that are also the start of a word such as "don't". After any other, 't hides nothing.
const negated_names: List<Text> = ["ain", "aren", "can", "don", "haven", "shan", "won"]

fn is_negation(run: Str, rest: Str) -> Bool {
  if not negated_names.has(run.lower_ascii()) { return false }
  var after = rest.chars
  after.next() is some('\'' | '’' | 'ʼ')
    and after.next() is some('t' | 'T')
    and not (after.next() is some(next) and unicode.is_letter(next))
}

// ## What the claims mean
// These say again what NOTES.md does, apart from the code, so that one slip can't change both.

// Whether one of this candidate's names is somewhere in the text, and not inside a longer name.
pub spec fn names(text: Str, ballot: [Nameable], id: Str) -> Bool {
  tokens = read_for(aliases_on(ballot), text)
  is_named_before(aliases_on(ballot), tokens, tokens.size, id)
}

spec fn is_named_before(aliases: [Alias], text: [Token], end: Int, id: Str) -> Bool {
  any at in 0..end {
    any alias in aliases {
      counts_at(aliases, alias, text, at) and means(aliases, alias, text, at, id)
    }
  }
}

// A name means its own candidate. If it's written with a small letter for an initial, it also means
// anyone who has a name with all of its other words.
spec fn means(aliases: [Alias], alias: Alias, text: [Token], at: Int, id: Str) -> Bool {
  opaque

  size = alias.tokens.size
  alias.candidate_id == id
    or ((any i in 0..size { is_small_initial(alias, text, at, i) })
      and (any i in 0..size { not is_small_initial(alias, text, at, i) })
      and any other in aliases {
        other.candidate_id == id and has_the_rest(other, alias, text, at)
      })
}

spec fn has_the_rest(other: Alias, alias: Alias, text: [Token], at: Int) -> Bool {
  every i in 0..alias.tokens.size {
    is_small_initial(alias, text, at, i)
      or any word in other.tokens { word.key == alias.tokens[i].key }
  }
}

spec fn is_small_initial(alias: Alias, text: [Token], at: Int, i: Int) -> Bool {
  0 <= i < alias.tokens.size
    and 0 <= at + i < text.size
    and text[at + i].is_small_letter
    and not (text[at + i].is_joined and alias.tokens[i].is_joined)
}

spec fn counts_at(aliases: [Alias], alias: Alias, text: [Token], at: Int) -> Bool {
  stands_at(alias, text, at) and every from in 0..=at {
    every other in aliases {
      not (stands_at(other, text, from)
        and other.tokens.size > alias.tokens.size
        and from + other.tokens.size >= at + alias.tokens.size)
    }
  }
}

spec fn stands_at(alias: Alias, text: [Token], at: Int) -> Bool {
  opaque

  claim if result { 0 <= at < at + alias.tokens.size <= text.size }

  size = alias.tokens.size
  0 <= at < at + size <= text.size
    and (every i in 0..size { alias.tokens[i].key == text[at + i].key })
    and (every i in 1..size {
      alias.tokens[i].follows_pause or not text[at + i].follows_pause
    })
    and (every i in 0..size { alias.tokens[i].is_ending or not text[at + i].is_ending })
    and (size > 2
      or (size == 2 and every i in 0..2 { not is_small_initial(alias, text, at, i) })
      or any i in 0..size { not is_ordinary(text[at + i]) })
}

spec fn is_ordinary(word: Token) -> Bool {
  word.is_negated or (everyday_names.all.has(word.key) and not word.has_capital)
}

spec fn is_mentioned(found: [Mention], id: Str) -> Bool {
  any mention in found { mention.candidate_ids.has(id) }
}
