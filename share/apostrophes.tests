import ./name_parts { strikable_parts }
import ./naming { is_named_by }

test "a sign hides a Don, holds a name together or starts an ending, by how like an apostrophe it is" {
  (signs, hides, holds, starts_ending) = each(
    ("'’ʼ", true, true, true),
    ("‘`´", false, true, true),
    ("^¨", false, false, true),
    ("\"*", false, false, false),
  )
  for sign in signs.chars {
    expect is_named_by("Don{sign}t wait", "Don Li") != hides
    expect (strikable_parts("Da{sign}Silva").size == 1) == holds
    expect is_named_by("WE{sign}RE HERE", "Re Li") != starts_ending
  }
}
