// How words are counted. The page counts as a candidate types, and the server counts what it
// charges, so both use this.
import unicode

// The least that a text costs is one word for this many characters. English averages about six, so
// this only affects someone who runs words together with no capitals, or pads an answer.
pub const characters_per_word = 10

// The longest that one answer or reply can be, whatever the allowance.
pub const most_characters = 6_000

pub fn count(text: Str) -> Size {
  spec found = runs(text, splits_at_capitals: true)
  spec length = unicode.trim(text).char_count()

  // A text costs its words or its length, whichever is more, and nothing else.
  claim result == max(range_list(0, found.size).count(at => is_word(text, found, at)), length / 10)

  // No way of spelling or spacing makes a long text cheap.
  claim unicode.trim(text).char_count() < (result + 1) * characters_per_word

  // Whatever is put between them, each run of three letters or more is paid for.
  claim result >= found.count(run => is_long_and_not_a_number(text, run))

  // Two words never count as one, whether there's a space between them or just a capital.
  claim result >= range_list(0, found.size).count(at => is_set_apart(text, found, at))

  // Nobody pays for more words than they wrote, unless it's by length.
  claim result <= found.size or result * 10 <= length

  as_written = count_as_written(text, runs(text, splits_at_capitals: true))
  max(as_written, unicode.trim(text).char_count() / characters_per_word)
}

fn count_as_written(text: Str, found: [Span]) -> Size {
  claim result == range_list(0, found.size).count(at => is_word(text, found, at))
  claim found.count(run => is_long_and_not_a_number(text, run)) <= result <= found.size
  claim result >= range_list(0, found.size).count(at => is_set_apart(text, found, at))

  var total: Size = 0
  for at in 0..found.size {
    invariant total == range_list(0, at).count(i => is_word(text, found, i))

    // The o of "o'clock" is set apart, and is paid for along with the next run.
    invariant total + Int(at > 0 and is_elided(text, found, at - 1))
      >= range_list(0, at).count(i => is_set_apart(text, found, i))

    if not is_part_of_a_neighbor(text, found, at) { total += 1 }
  }

  total
}

// An apostrophe joins only these to a word, or it would do as a space that costs nothing.
pub const endings: List<Text> = ["d", "ll", "m", "re", "s", "t", "ve"]
const beginnings: List<Text> = ["c", "d", "j", "l", "m", "n", "o", "y"]

// "don't", "o'clock", "1,500" and "9:30" each have two runs, but are one word.
fn is_part_of_a_neighbor(text: Str, found: [Span], at: Int) -> Bool {
  require 0 <= at < found.size
  claim result == not is_word(text, found, at)
  claim if result { not is_long_and_not_a_number(text, found[at]) }

  is_ending(text, found, at) or is_beginning(text, found, at) or continues_number(text, found, at)
}

fn is_ending(text: Str, found: [Span], at: Int) -> Bool {
  follows_apostrophe(text, found, at)
    and endings.has(visible_part(found[at].of(text)).lower_ascii())
}

// One half of "o's" has to be paid for.
fn is_beginning(text: Str, found: [Span], at: Int) -> Bool {
  follows_apostrophe(text, found, at + 1)
    and beginnings.has(visible_part(found[at].of(text)).lower_ascii())
    and not is_ending(text, found, at + 1)
}

fn follows_apostrophe(text: Str, found: [Span], at: Int) -> Bool {
  0 < at < found.size and text[found[at - 1].end..found[at].start] is "'" | "’" | "ʼ"
}

fn continues_number(text: Str, found: [Span], at: Int) -> Bool {
  if at == 0 { return false }
  (end, start) = (found[at - 1].end, found[at].start)
  text[end..start] is "," | "." | ":" and text[end - 1].is_digit() and text[start].is_digit()
}

// A part of a text, in bytes.
pub data Span { start: Size, end: Size }

pub fn Span.of(self, text: Str) -> Str {
  from text

  text[@start..@end]
}

// Finds each unbroken run of letters and digits, and each character that's a word by itself.
// Counting also splits a run where a capital follows a small letter. Finding names doesn't, or
// "McDonald" would name Donald.
pub fn runs(text: Str, splits_at_capitals: Bool = false) -> List<Span> {
  spec characters = characters_of(text)

  // A run starts at just the characters that start one.
  claim result.map(run => Int(run.start))
    == starts_in(characters, characters.size, splits_at_capitals)

  // No letter is left out of the runs, and no space or punctuation is inside one.
  claim every at in 0..characters.size { is_placed_right(result, characters, at) }

  var found = List<Span>(), start: Size = 0, is_in_run = false, is_after_small = false
  for at, character in characters_of(text) {
    invariant start == offset(characters, at) and is_in_run == follows_a_letter(characters, at)
    invariant is_after_small == follows_a_small_letter(characters, at)
    invariant found.map(run => Int(run.start)) == starts_in(characters, at, splits_at_capitals)
    invariant every run in found { run.start <= run.end <= start }
    invariant every i in 0..at { offset(characters, i + 1) <= start }
    invariant if is_in_run {
      found.size > 0 and every i in 0..at {
        if kind_at(characters, i) is :gap {
          offset(characters, i + 1) <= found[found.size - 1].start
        }
      }
    }

    invariant every i in 0..at {
      if kind_at(characters, i) is :gap {
        is_outside(found, offset(characters, i), offset(characters, i + 1))
      }
    }

    invariant every i in 0..at {
      if kind_at(characters, i) is :letter | :whole_word {
        is_inside(found, offset(characters, i), offset(characters, i + 1))
      }
    }

    end = start + character.size
    (kind, case) = (kind_of(character), case_of(character))
    prove kind == kind_at(characters, at) and case == case_at(characters, at)
    spec earlier = found
    is_split = splits_at_capitals and is_after_small and case is :capital
    if kind is :letter and is_in_run and not is_split {
      found[found.size - 1].end = end
    } else if kind is :letter | :whole_word {
      found.push(Span { start, end })
    }

    prove every i in 0..earlier.size {
      found[i].start == earlier[i].start and earlier[i].end <= found[i].end
    }

    prove if kind is :letter | :whole_word {
      found[found.size - 1].start <= start and end <= found[found.size - 1].end
    }

    prove end == offset(characters, at + 1)
    if kind is not :invisible { is_in_run = kind is :letter }
    if kind is not :invisible and case is not :accent { is_after_small = case is :small }
    start = end
  }

  found
}

fn characters_of(text: Str) -> List<Str> {
  from text

  unicode.graphemes(text).list()
}

type Kind = letter | whole_word | gap | invisible

fn kind_of(character: Str) -> Kind {
  first = first_of(character)
  if unicode.is_default_ignorable(first) {
    // Hangul's fillers are letters to Unicode, but are drawn as spaces.
    if unicode.is_letter(first) { :gap } else { :invisible }
  } else if is_emoji(first, character) or is_written_without_spaces(first) {
    :whole_word
  } else if unicode.is_word_char(first) and not is_drawn_as_punctuation(first) {
    :letter
  } else {
    :gap
  }
}

// An accent is usually part of its letter, but stands alone after an invisible character.
type Case = small | capital | accent | caseless

fn case_of(character: Str) -> Case {
  first = first_of(character)
  if unicode.mark_category(first) is not none {
    :accent
  } else if unicode.is_upper(first) or unicode.category(first) is :titlecase_letter {
    :capital
  } else if unicode.is_lower(first) {
    :small
  } else {
    :caseless
  }
}

// A character as a reader sees it may be several Chars, and the first says what it is.
fn first_of(character: Str) -> Char {
  without_prefix(character).chars.next() else panic("a character isn't empty")
}

// A run may end with an invisible character that Unicode joins to its last letter.
fn visible_part(run: Str) -> Str {
  from run

  unicode.split_suffix_where(run, unicode.is_default_ignorable).0
}

// A few signs make one character with whatever follows them, even a space.
fn without_prefix(character: Str) -> Str {
  from character

  if character.char_count() == 1 { return character }
  (_, rest) = unicode.split_prefix_where(character, c => unicode.grapheme_count("{c} ") == 1)
  if rest.is_empty() { character } else { rest }
}

// To Unicode, ʼ, ʻ and ˍ are letters. So is the tatweel, but Arabic does put that inside a word.
fn is_drawn_as_punctuation(c: Char) -> Bool {
  unicode.category(c) is :modifier_letter and unicode.script(c) is :common and c != '\u{640}'
}

// A digit or a punctuation mark becomes an emoji when U+FE0F follows it, as in 1️⃣ and ‼️.
fn is_emoji(first: Char, character: Str) -> Bool {
  unicode.category(first) is :other_symbol
    or (character.contains("\u{fe0f}") and not unicode.is_letter(first))
}

fn is_written_without_spaces(character: Char) -> Bool {
  unicode.script(character) is :han | :hiragana | :katakana
    or character is 'ー' | 'ｰ' | '〱'..='〵'  // The two kana share these.
}

// ## What the claims mean
// These say again what README.md and NOTES.md do, apart from the code, so that one slip can't
// change both.

spec fn is_word(text: Str, found: [Span], at: Int) -> Bool {
  is_more_digits = gap_before(text, found, at) is "," | "." | ":"
    and has_digit_at(text, found[at - 1].end - 1)
    and has_digit_at(text, found[at].start)
  not (is_contracted(text, found, at) or is_elided(text, found, at) or is_more_digits)
}

spec fn is_elided(text: Str, found: [Span], at: Int) -> Bool {
  has_apostrophe_before(text, found, at + 1)
    and spelling(text, found, at) is "c" | "d" | "j" | "l" | "m" | "n" | "o" | "y"
    and not is_contracted(text, found, at + 1)
}

spec fn is_set_apart(text: Str, found: [Span], at: Int) -> Bool {
  gap_before(text, found, at) is not "'" | "’" | "ʼ" | "," | "." | ":"
}

spec fn is_contracted(text: Str, found: [Span], at: Int) -> Bool {
  has_apostrophe_before(text, found, at)
    and spelling(text, found, at) is "d" | "ll" | "m" | "re" | "s" | "t" | "ve"
}

spec fn has_apostrophe_before(text: Str, found: [Span], at: Int) -> Bool {
  gap_before(text, found, at) is "'" | "’" | "ʼ"
}

spec fn gap_before(text: Str, found: [Span], at: Int) -> Str {
  if 0 < at < found.size { text.slice(found[at - 1].end, found[at].start) else "" } else { "" }
}

spec fn spelling(text: Str, found: [Span], at: Int) -> Text {
  run = found.get(at) else return ""
  visible_part(text.slice(run.start, run.end) else "").lower_ascii()
}

spec fn has_digit_at(text: Str, at: Int) -> Bool { 0 <= at < text.size and text[at].is_digit() }

spec fn is_long_and_not_a_number(text: Str, run: Span) -> Bool {
  visible_part(text.slice(run.start, run.end) else "").size > 2
    and not has_digit_at(text, run.start)
}

// Where a character starts, in bytes.
spec fn offset(characters: [Str], at: Int) -> Int {
  require 0 <= at <= characters.size

  characters[..at].sum(character => character.size)
}

spec fn kind_at(characters: [Str], at: Int) -> Kind {
  opaque

  require 0 <= at < characters.size

  kind_of(characters[at])
}

spec fn case_at(characters: [Str], at: Int) -> Case {
  opaque

  require 0 <= at < characters.size

  case_of(characters[at])
}

spec fn starts_in(characters: [Str], end: Int, splits_at_capitals: Bool) -> List<Int> {
  require 0 <= end <= characters.size

  range_list(0, end)
    .filter(at => starts_a_run(characters, at, splits_at_capitals))
    .map(at => offset(characters, at))
}

spec fn starts_a_run(characters: [Str], at: Int, splits_at_capitals: Bool) -> Bool {
  require 0 <= at < characters.size

  kind = kind_at(characters, at)
  is_inner_capital = case_at(characters, at) is :capital and follows_a_small_letter(characters, at)
  kind is :whole_word
    or (kind is :letter and not follows_a_letter(characters, at))
    or (kind is :letter and is_inner_capital and splits_at_capitals)
}

spec fn follows_a_small_letter(characters: [Str], at: Int) -> Bool {
  require 0 <= at <= characters.size

  if at == 0 { return false }
  if kind_at(characters, at - 1) is :invisible or case_at(characters, at - 1) is :accent {
    follows_a_small_letter(characters, at - 1)
  } else {
    case_at(characters, at - 1) is :small
  }
}

spec fn follows_a_letter(characters: [Str], at: Int) -> Bool {
  require 0 <= at <= characters.size

  if at == 0 { return false }
  kind = kind_at(characters, at - 1)
  if kind is :invisible { follows_a_letter(characters, at - 1) } else { kind is :letter }
}

spec fn is_placed_right(found: [Span], characters: [Str], at: Int) -> Bool {
  require 0 <= at < characters.size

  (start, end) = (offset(characters, at), offset(characters, at + 1))
  match kind_at(characters, at) {
    :letter | :whole_word => is_inside(found, start, end)
    :gap => is_outside(found, start, end)
    :invisible => true
  }
}

spec fn is_inside(found: [Span], start: Int, end: Int) -> Bool {
  any run in found { run.start <= start and end <= run.end }
}

spec fn is_outside(found: [Span], start: Int, end: Int) -> Bool {
  every run in found { run.end <= start or end <= run.start }
}
