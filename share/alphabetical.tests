import ./characters { all_of }

test "no invisible character makes a difference, wherever it is" {
  for c in all_of(each("Default_Ignorable_Code_Point", "Format", "Control")) {
    if not c.is_space() { expect key("{c}A{c}nn{c} {c} Young{c}") == "ann young" }
  }
}

test "every kind of space is one space between words, and nothing around them" {
  for c in all_of("White_Space") + ['\u{2800}'] {
    expect key("{c}Ann{c}Young{c}") == "ann young" and key("Ann {c}Young") == "ann young"
  }
}
