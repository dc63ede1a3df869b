// Finds which candidates a text names. The page uses this to warn a candidate before they post, and
// the server to give out the free replies.
import text_search
import unicode
import ./everyday_names
import ./words

// Someone on a ballot. `nicknames` are separated by commas.
pub data Nameable { id: Text, name: Text, nicknames: Text = "" }

// A place in a text, in bytes, and the candidates whom it could mean.
pub data Mention { start: Size, end: Size, candidate_ids: List<Text> }

// Returns their ids, in the ballot's order.
pub fn rivals_named(text: Str, author_id: Str, ballot: [Nameable]) -> List<Text> {
  // Nobody gets free words by naming themselves.
  claim not result.has(author_id)

  found = mentions(text, ballot)
  ballot
    .map(candidate => candidate.id)
    .filter(id => id != author_id and found.any(mention => mention.candidate_ids.has(id)))
}

// A name doesn't count inside a longer one, so "Sam Lee" doesn't also name Sam Okafor. Of two that
// only overlap, both count, and the second mention starts after the first.
pub fn mentions(text: Str, ballot: [Nameable]) -> List<Mention> {
  aliases = ballot.flat_map(aliases_of)
  tokens = tokenize(text)
  var found = List<Mention>(), covered = 0
  for at in 0..tokens.size {
    matching = aliases.filter(alias => alias.begins(tokens[at..]))
    longest = matching.map(alias => alias.tokens.size).max() else 0
    if longest > 0 and at + longest > covered {
      best = matching.filter(alias => alias.tokens.size == longest)
      found.push(Mention {
        start: tokens[max(at, covered)].span.start,
        end: tokens[at + longest - 1].span.end,
        candidate_ids: best.map(alias => alias.candidate_id),
      })

      covered = at + longest
    }
  }

  found
}

// Every way of naming a candidate: their whole name, each part that isn't an initial, and their
// nicknames.
pub fn names_of(candidate: Nameable) -> List<Text> {
  parts = unicode.split_where(candidate.name, c => c.is_space() or c == '-')
  var names: List<Text> = [candidate.name]
  for part in parts {
    is_initial = unicode.trim_where(part, c => not unicode.is_letter(c)).char_count() <= 1
    if not is_initial and not names.has(part) { names.push(part) }
  }

  for nickname in candidate.nicknames.split(',') {
    if not nickname.is_blank() { names.push(nickname.trim()) }
  }

  names
}

data Alias { candidate_id: Text, tokens: List<Token> }

fn aliases_of(candidate: Nameable) -> List<Alias> {
  names_of(candidate).map(name => Alias { candidate_id: candidate.id, tokens: tokenize(name) })
}

fn Alias.begins(self, text: [Token]) -> Bool {
  if @tokens.size > text.size { return false }
  for i, token in @tokens {
    if token.key != text[i].key { return false }
    if i > 0 and text[i].follows_pause and not token.follows_pause { return false }
  }

  @tokens.size != 1 or text[0].could_be_name()
}

// One run of letters. `key` has no case, accents or invisible characters.
data Token {
  span: words.Span,
  key: Text,
  has_capital: Bool,
  follows_pause: Bool,
  is_negated: Bool,  // as "Don" is in "Don't"
}

fn Token.could_be_name(self) -> Bool {
  not @is_negated and (@has_capital or not everyday_names.all.has(@key))
}

fn tokenize(text: Str) -> List<Token> {
  var tokens = List<Token>()
  for span in words.runs(text) {
    (run, rest) = (span.of(text), text[span.end..])
    gap = text[(tokens.last()?.span.end else 0)..span.start]
    tokens.push(Token {
      span,
      key: text_search.fold(unicode.split_where(run, unicode.is_default_ignorable).join("")),
      has_capital: run.chars.any(unicode.is_upper),
      follows_pause: gap.bytes.any(byte => byte is '.' | ',' | ';' | ':' | '!' | '?' | '\n'),
      is_negated: is_negation(run, rest),
    })
  }

  tokens
}

// The names that are also the start of a word such as "don't". After any other, 't hides nothing.
const negated_names: List<Text> = ["ain", "aren", "can", "don", "haven", "shan", "won"]

fn is_negation(run: Str, rest: Str) -> Bool {
  if not negated_names.has(run.lower_ascii()) { return false }
  var after = rest.chars
  after.next() is some('\'' | '’' | 'ʼ')
    and after.next() is some('t' | 'T')
    and not (after.next() is some(next) and unicode.is_letter(next))
}
