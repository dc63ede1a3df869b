import ./name_parts { Nameable }
import ./naming { rivals_named }

// The first five can name someone by themselves, and the rest are initials.
const sample_parts: List<Text> = ["Sam", "SAM", "Lée", "(Law)", "O'Lee", "J.", "J", "K"]
const name_glues: List<Text> = [" ", "  ", "-", "\u{200b} ", "."]

type PartNumber = Int where 0 <= it < 8

fn made_up_name(parts: [PartNumber], glue: u8 = 0) -> Text {
  parts.map(part => sample_parts[part]).join(name_glues[glue % name_glues.size])
}

test "of two names that can be told apart, neither hides a part of the other" (
  mine: [PartNumber; 2],
  theirs: [PartNumber; 3],
  glues: (u8, u8),
) {
  author = Nameable { id: "author", name: made_up_name(mine, glues.0) }
  rival = Nameable { id: "rival", name: made_up_name(theirs, glues.1) }
  if not can_tell_apart(author.name, rival.name) { return }
  for first in theirs {
    for second in theirs.filter(part => min(first, part) < 5) {
      expect rivals_named(made_up_name([first, second]), "author", [author, rival]) == ["rival"]
    }
  }
}

test "namesakes can be told apart by an initial each" {
  expect can_tell_apart("Sam J. Lee", each("Sam K. Lee", "Sam Lee (Law)", "Sam Okafor"))
  expect can_tell_apart("王明", each("王小明", "明王"))
}
