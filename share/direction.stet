// Some invisible characters turn the text after them backward. They're saved as they were typed, so
// anything that a person typed has to go through this on its way to a screen or a mail.
import unicode

// Arabic and Hebrew still run from right to left without these controls.
pub fn in_typed_order(text: Str) -> Text { unicode.split_where(text, is_control).join("") }

fn is_control(c: Char) -> Bool {
  c is '\u{61c}' | '\u{200e}' | '\u{200f}' | '\u{202a}'..='\u{202e}' | '\u{2066}'..='\u{2069}'
}
