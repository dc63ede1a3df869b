// How words are counted. The page counts as a candidate types, and the server counts what it
// charges, so both use this.
import unicode

// The least that a text costs is one word for this many characters. English averages about six, so
// this only affects someone who runs words together, or pads an answer to fill the screen.
pub const characters_per_word = 10

// The longest that one answer or reply can be, whatever the allowance.
pub const most_characters = 6_000

pub fn count(text: Str) -> Size {
  // No way of spelling or spacing makes a long text cheap.
  claim unicode.trim(text).char_count() < (result + 1) * characters_per_word

  max(count_as_written(text), unicode.trim(text).char_count() / characters_per_word)
}

fn count_as_written(text: Str) -> Size {
  found = runs(text)
  var total: Size = 0
  for at in 0..found.size {
    if not is_part_of_a_neighbor(text, found, at) { total += 1 }
  }

  total
}

// An apostrophe joins only these to a word, or it would do as a space that costs nothing.
const endings: List<Text> = ["d", "ll", "m", "re", "s", "t", "ve"]
const beginnings: List<Text> = ["c", "d", "j", "l", "m", "n", "o", "y"]

// "don't", "o'clock", "1,500" and "9:30" each have two runs, but are one word.
fn is_part_of_a_neighbor(text: Str, found: [Span], at: Int) -> Bool {
  is_ending(text, found, at) or is_beginning(text, found, at) or continues_number(text, found, at)
}

fn is_ending(text: Str, found: [Span], at: Int) -> Bool {
  follows_apostrophe(text, found, at) and endings.has(found[at].of(text).lower_ascii())
}

// One half of "o's" has to be paid for.
fn is_beginning(text: Str, found: [Span], at: Int) -> Bool {
  follows_apostrophe(text, found, at + 1)
    and beginnings.has(found[at].of(text).lower_ascii())
    and not is_ending(text, found, at + 1)
}

fn follows_apostrophe(text: Str, found: [Span], at: Int) -> Bool {
  0 < at < found.size and text[found[at - 1].end..found[at].start] is "'" | "’" | "ʼ"
}

fn continues_number(text: Str, found: [Span], at: Int) -> Bool {
  if at == 0 { return false }
  (end, start) = (found[at - 1].end, found[at].start)
  text[end..start] is "," | "." | ":" and text[end - 1].is_digit() and text[start].is_digit()
}

// A part of a text, in bytes.
pub data Span { start: Size, end: Size }

pub fn Span.of(self, text: Str) -> Str {
  from text

  text[@start..@end]
}

// Finds each unbroken run of letters and digits, and each character that's a word by itself.
pub fn runs(text: Str) -> List<Span> {
  var found = List<Span>(), start: Size = 0, is_in_run = false
  for character in unicode.graphemes(text) {
    end = start + character.size
    kind = kind_of(character)
    if kind is :letter and is_in_run {
      found[found.size - 1].end = end
    } else if kind is :letter | :whole_word {
      found.push(Span { start, end })
    }

    if kind is not :invisible { is_in_run = kind is :letter }
    start = end
  }

  found
}

type Kind = letter | whole_word | gap | invisible

// A character as a reader sees it may be several Chars, and the first says what it is.
fn kind_of(character: Str) -> Kind {
  first = character.chars.next() else return :invisible
  if unicode.is_default_ignorable(first) {
    // Hangul's fillers are letters to Unicode, but are drawn as spaces.
    if unicode.is_letter(first) { :gap } else { :invisible }
  } else if is_emoji(first, character) or is_written_without_spaces(first) {
    :whole_word
  } else if unicode.is_word_char(first) and first != 'ʼ' {  // To Unicode, that's a letter too.
    :letter
  } else {
    :gap
  }
}

// A digit or a punctuation mark becomes an emoji when U+FE0F follows it, as in 1️⃣ and ‼️.
fn is_emoji(first: Char, character: Str) -> Bool {
  unicode.category(first) is :other_symbol
    or (character.contains("\u{fe0f}") and not unicode.is_letter(first))
}

fn is_written_without_spaces(character: Char) -> Bool {
  unicode.script(character) is :han | :hiragana | :katakana
}
