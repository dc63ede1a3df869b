// Reads a text or a name as tokens, each of which is a word and how it was written.
import text_search
import unicode
import ./apostrophes
import ./direction
import ./everyday_words
import ./words

// One word. `key` has no case, style, accents or invisible characters.
pub data Token {
  span: words.Span,
  key: Text,
  has_capital: Bool,
  has_inner_capital: Bool,
  is_small_letter: Bool,
  follows_pause: Bool,
  is_joined: Bool,   // to a neighbor, by a hyphen or an apostrophe
  is_negated: Bool,  // as "Don" is in "Don't"
  is_ending: Bool,   // as "re" is in "We're"
}

pub fn Token.could_be_name(self) -> Bool {
  not @is_negated and (@has_capital or not everyday_words.all.has(@key))
}

// The a of "Min-a" isn't an initial, since it's joined on both in the text and in the name.
pub fn Token.is_small_initial_for(self, in_name: Token) -> Bool {
  @is_small_letter and not (@is_joined and in_name.is_joined)
}

pub fn tokenize(text: Str) -> List<Token> {
  // No word of the text is passed over.
  claim result.map(token => token.span) == words.runs(text)

  tokens_at(words.runs(text), text)
}

pub fn keys_of(part: Str) -> List<Text> { tokenize(part).map(token => token.key) }

pub fn tokens_at(spans: [words.Span], text: Str) -> List<Token> {
  claim result.map(token => token.span) == spans

  var tokens = List<Token>()
  for i, span in spans {
    (letters, rest) = (plain_letters(span.of(text)), text[span.end..])
    (gap, next_gap) = (gap_before(spans, i, text), gap_before(spans, i + 1, text))
    key = text_search.fold(letters)
    tokens.push(Token {
      span,
      key,
      has_capital: letters.chars.any(unicode.is_upper),
      has_inner_capital: unicode.char_indices(letters)
        .any(((at, c)) => at > 0 and unicode.is_upper(c)),
      is_small_letter: letters.char_count() == 1 and letters.chars.all(unicode.is_lower),
      follows_pause: is_pause(gap),
      is_joined: is_joiner(gap) or is_joiner(next_gap),
      is_negated: is_negation(letters, rest),
      is_ending: words.endings.has(key) and is_apostrophe(gap),
    })
  }

  tokens
}

// There's no gap before the first word, after the last, or between two that overlap.
fn gap_before(spans: [words.Span], at: Int, text: Str) -> Str {
  from text

  has_gap = 0 < at < spans.size and spans[at - 1].end < spans[at].start
  if has_gap { text[spans[at - 1].end..spans[at].start] } else { "" }
}

// Whatever isn't known to belong inside a name ends it. A hyphen with a space beside it is a dash.
fn is_pause(gap: Str) -> Bool {
  not is_hyphen(gap) and not gap.chars.all(can_be_inside_a_name)
}

fn is_hyphen(gap: Str) -> Bool { direction.in_typed_order(gap) is "-" | "‐" | "‑" }

fn is_joiner(gap: Str) -> Bool { is_hyphen(gap) or is_apostrophe(gap) }

fn can_be_inside_a_name(c: Char) -> Bool {
  match unicode.category(c) {
    :space_separator | :initial_punctuation | :final_punctuation => true
    :modifier_letter | :modifier_symbol => true  // These are typed for an apostrophe.
    else => unicode.is_default_ignorable(c) or "\t'\"*_#@·・".contains("{c}")
  }
}

fn is_apostrophe(gap: Str) -> Bool {
  [c] = gap.chars.list().filter(it => not unicode.is_default_ignorable(it)) else return false
  apostrophes.is_lookalike(c)
}

// Reads 𝐏𝐫𝐢𝐲𝐚 as Priya. A mark stays only if it's of the word's own script, as Hindi's vowels are.
fn plain_letters(run: Str) -> Text {
  unstyled = unicode.nfkc(run)
  script = unstyled.chars.next().map(unicode.script)
  kept = unicode.split_where(unstyled, c => {
    unicode.is_default_ignorable(c)
      or (unicode.mark_category(c) is not none and unicode.script(c) != script)
  })

  kept.join("")
}

// The names that are also the start of a word such as "don't". After any other, 't hides nothing.
const negated_names: List<Text> = ["ain", "aren", "can", "don", "haven", "shan", "won"]

fn is_negation(run: Str, rest: Str) -> Bool {
  if not negated_names.has(run.lower_ascii()) { return false }
  var after = rest.chars
  after.next() is some(sign)
    and apostrophes.is_plain(sign)
    and after.next() is some('t' | 'T')
    and not (after.next() is some(next) and unicode.is_letter(next))
}
