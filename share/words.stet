// How words are counted. The page counts as a candidate types, and the server counts what it
// charges, so both use this.
import unicode

// The least that a text costs is one word for this many characters. English averages about six, so
// this only affects someone who runs words together, or pads an answer to fill the screen.
pub const characters_per_word = 10

// The longest that one answer or reply can be, whatever the allowance.
pub const most_characters = 6_000

pub fn count(text: Str) -> Size {
  // No way of spelling or spacing makes a long text cheap.
  claim unicode.trim(text).char_count() < (result + 1) * characters_per_word

  max(count_as_written(text), unicode.trim(text).char_count() / characters_per_word)
}

fn count_as_written(text: Str) -> Size {
  found = runs(text)
  var total: Size = 0
  for i, run in found {
    if i == 0 or not are_one_word(text, found[i - 1], run) { total += 1 }
  }

  total
}

// "don't", "1,500" and "9:30" each have two runs, but are one word.
fn are_one_word(text: Str, first: Span, second: Span) -> Bool {
  match text[first.end..second.start] {
    "'" | "’" => true
    "," | "." | ":" => text[first.end - 1].is_digit() and text[second.start].is_digit()
    else => false
  }
}

// A part of a text, in bytes.
pub data Span { start: Size, end: Size }

// Finds each unbroken run of letters and digits, and each character that's a word by itself.
pub fn runs(text: Str) -> List<Span> {
  var found = List<Span>(), start: Size = 0, is_in_run = false
  for character in unicode.graphemes(text) {
    end = start + character.size
    kind = kind_of(character)
    if kind is :letter and is_in_run {
      found[found.size - 1].end = end
    } else if kind is :letter | :whole_word {
      found.push(Span { start, end })
    }

    if kind is not :invisible { is_in_run = kind is :letter }
    start = end
  }

  found
}

type Kind = letter | whole_word | gap | invisible

// A character as a reader sees it may be several Chars, and the first says what it is.
fn kind_of(character: Str) -> Kind {
  first = character.chars.next() else return :invisible
  if unicode.is_default_ignorable(first) {
    // Hangul's fillers are letters to Unicode, but are drawn as spaces.
    if unicode.is_letter(first) { :gap } else { :invisible }
  } else if unicode.category(first) is :other_symbol or is_written_without_spaces(first) {
    :whole_word
  } else if unicode.is_word_char(first) {
    :letter
  } else {
    :gap
  }
}

fn is_written_without_spaces(character: Char) -> Bool {
  unicode.script(character) is :han | :hiragana | :katakana
}
