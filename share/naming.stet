// Finds which candidates a text names. The page uses this to warn a candidate before they post, and
// the server to give out the free replies.
import text_search
import unicode
import ./everyday_names
import ./words

// Someone on a ballot. `nicknames` are separated by commas.
pub data Nameable { id: Text, name: Text, nicknames: Text = "" }

// A place in a text, in bytes, and the candidates whom it could mean.
pub data Mention { start: Size, end: Size, candidate_ids: List<Text> }

// Returns their ids, in the ballot's order.
pub fn rivals_named(text: Str, author_id: Str, ballot: [Nameable]) -> List<Text> {
  // Nobody gets free words by naming themselves.
  claim not result.has(author_id)

  found = mentions(text, ballot)
  ballot
    .map(candidate => candidate.id)
    .filter(id => id != author_id and found.any(mention => mention.candidate_ids.has(id)))
}

// The longest name wins at each place, so "Sam Lee" doesn't also name Sam Okafor.
pub fn mentions(text: Str, ballot: [Nameable]) -> List<Mention> {
  aliases = ballot.flat_map(aliases_of)
  tokens = tokenize(text)
  var found = List<Mention>(), at = 0
  while at < tokens.size {
    matching = aliases.filter(alias => alias.begins(tokens[at..]))
    longest = matching.map(alias => alias.tokens.size).max() else 0
    if longest > 0 {
      best = matching.filter(alias => alias.tokens.size == longest)
      found.push(Mention {
        start: tokens[at].span.start,
        end: tokens[at + longest - 1].span.end,
        candidate_ids: best.map(alias => alias.candidate_id),
      })
    }

    at += max(longest, 1)
  }

  found
}

// Every way of naming a candidate: their whole name, each part that isn't an initial, and their
// nicknames.
pub fn names_of(candidate: Nameable) -> List<Text> {
  parts = unicode.split_where(candidate.name, c => c.is_space() or c == '-')
  var names: List<Text> = [candidate.name]
  for part in parts {
    is_initial = unicode.trim_where(part, c => not unicode.is_letter(c)).char_count() <= 1
    if not is_initial and not names.has(part) { names.push(part) }
  }

  for nickname in candidate.nicknames.split(',') {
    if not nickname.is_blank() { names.push(nickname.trim()) }
  }

  names
}

data Alias { candidate_id: Text, tokens: List<Token> }

fn aliases_of(candidate: Nameable) -> List<Alias> {
  names_of(candidate).map(name => Alias { candidate_id: candidate.id, tokens: tokenize(name) })
}

fn Alias.begins(self, text: [Token]) -> Bool {
  if @tokens.size > text.size { return false }
  for i, token in @tokens {
    if token.key != text[i].key { return false }
    if i > 0 and text[i].follows_pause and not token.follows_pause { return false }
  }

  @tokens.size != 1 or text[0].could_be_name()
}

// One run of letters. `key` has no case, accents or invisible characters.
data Token {
  span: words.Span,
  key: Text,
  has_capital: Bool,
  follows_pause: Bool,
  is_negated: Bool,  // as "Don" is in "Don't"
}

fn Token.could_be_name(self) -> Bool {
  not @is_negated and (@has_capital or not everyday_names.all.has(@key))
}

fn tokenize(text: Str) -> List<Token> {
  var tokens = List<Token>()
  for span in words.runs(text) {
    (run, rest) = (text[span.start..span.end], text[span.end..])
    gap = text[(tokens.last()?.span.end else 0)..span.start]
    tokens.push(Token {
      span,
      key: text_search.fold(unicode.split_where(run, unicode.is_default_ignorable).join("")),
      has_capital: run.chars.any(unicode.is_upper),
      follows_pause: gap.bytes.any(byte => byte is '.' | ',' | ';' | ':' | '!' | '?' | '\n'),
      is_negated: is_negation(rest),
    })
  }

  tokens
}

fn is_negation(rest: Str) -> Bool {
  after = rest.strip_prefix("'t") else rest.strip_prefix("’t") else return false
  not (after.chars.next() is some(next) and unicode.is_letter(next))
}
