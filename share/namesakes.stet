// Which names may be on one ballot together.
import unicode
import ./name_parts { divides_a_name }
import ./tokenizing { keys_of }

// Whether each name has a part that the other lacks. Beside a plain Sam Lee, nobody would name
// "Sam J. Lee" by writing "Sam Lee".
pub fn can_tell_apart(name: Str, other: Str) -> Bool {
  has_own_part(name, other) and has_own_part(other, name)
}

fn has_own_part(name: Str, other: Str) -> Bool {
  theirs = keys_of_parts(other)
  keys_of_parts(name).any(keys => not keys.is_empty() and not theirs.has(keys))
}

fn keys_of_parts(name: Str) -> List<List<Text>> {
  unicode.split_where(name, divides_a_name).map(keys_of)
}
