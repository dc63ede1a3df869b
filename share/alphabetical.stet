// Names are listed in the order that they look to be in, so that nobody can buy a place with a
// character that can't be seen.
import text_search
import unicode

// The name's words with one space between them, and with no case, accents or invisible characters.
pub fn key(name: Str) -> Text {
  visible = unicode.split_where(name, is_invisible).join("")
  words = unicode.split_where(text_search.fold(visible), is_blank)
  words.filter(word => not word.is_empty()).join(" ")
}

fn is_invisible(c: Char) -> Bool {
  unicode.is_default_ignorable(c) or (unicode.category(c) is :control | :format and not is_blank(c))
}

// Braille's empty cell is drawn as a space.
fn is_blank(c: Char) -> Bool { c.is_space() or c == '\u{2800}' }
