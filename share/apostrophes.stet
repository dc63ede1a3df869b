// Which signs count as an apostrophe when names are found. Three jobs need three different sets,
// and each set has all of the one before it.
import unicode

// For "Don't". That hides a Don, so it takes just the signs that make it one word in words.stet.
pub fn is_plain(c: Char) -> Bool { c is '\'' | '’' | 'ʼ' }

// For a name on a ballot, in which "O`Brien" is one part. Any other symbol divides it into two, so
// that each names its candidate.
pub fn is_typed_in_names(c: Char) -> Bool { is_plain(c) or c is '‘' | '`' | '´' }

// For an ending in a text, so that no way of typing "Sam's" is taken for Sam S.
pub fn is_lookalike(c: Char) -> Bool {
  is_typed_in_names(c) or unicode.category(c) is :modifier_letter | :modifier_symbol
}
