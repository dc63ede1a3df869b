// The parts of a candidate's name, and which of them an officer can strike out.
import unicode
import ./apostrophes
import ./tokenizing { keys_of }

// Someone on a ballot. `nicknames` are separated by commas, and `struck` has the parts of their
// name that an officer has struck out.
pub data Nameable { id: Text, name: Text, nicknames: Text = "", struck: List<Text> = [] }

// Every way of naming a candidate: their whole name, each part that isn't an initial or struck out,
// and their nicknames.
pub fn names_of(candidate: Nameable) -> List<Text> {
  // Whatever is struck out, their whole name and their nicknames stay.
  claim result.has(candidate.name)
  claim every nickname in candidate.nicknames.split(',').list() {
    nickname.is_blank() or result.has(nickname.trim())
  }

  claim every part in parts_of(candidate.name) {
    is_initial(part) or is_among(part, candidate.struck) or result.has(part)
  }

  // A part that's struck out is here only if it's one of those too.
  claim every name in result {
    not is_among(name, candidate.struck)
      or name == candidate.name
      or any nickname in candidate.nicknames.split(',').list() { name == nickname.trim() }
  }

  var found: List<Text> = [candidate.name]
  parts = parts_of(candidate.name)
  for at, part in parts {
    invariant found.has(candidate.name) and every i in 0..at {
      is_initial(parts[i]) or is_among(parts[i], candidate.struck) or found.has(parts[i])
    }

    invariant every name in found {
      name == candidate.name or not is_among(name, candidate.struck)
    }

    if not is_initial(part) and not is_among(part, candidate.struck) and not found.has(part) {
      found.push(part)
    }
  }

  nicknames = candidate.nicknames.split(',').list().filter(it => not it.is_blank())
  found + nicknames.map(it => Text(it.trim()))
}

// The parts that an officer can strike out. Of those that read the same, this has just the first.
pub fn strikable_parts(name: Str) -> List<Text> {
  var found = List<Text>()
  for part in parts_of(name) {
    if not is_initial(part) and not is_among(part, found) { found.push(part) }
  }

  found
}

// Striking out "Jr." would do nothing if it left "Jr", which is found in all the same places.
fn is_among(part: Str, parts: [Text]) -> Bool { parts.any(it => keys_of(it) == keys_of(part)) }

// A period may be inside a part or between two, so this has both "A.J." and the Smith of "J.Smith".
fn parts_of(name: Str) -> List<Str> {
  from name

  unicode.split_where(name, c => c != '.' and divides_a_name(c))
    + unicode.split_where(name, divides_a_name)
}

// "O'Brien" is one part. So is "she/her", or every "her" would name someone.
pub fn divides_a_name(c: Char) -> Bool {
  c.is_space()
    or (unicode.is_punctuation_or_symbol(c) and not apostrophes.is_typed_in_names(c) and c != '/')
}

fn is_initial(part: Str) -> Bool {
  unicode.trim_where(part, c => not unicode.is_letter(c)).char_count() <= 1
}
