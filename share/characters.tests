import unicode

// Every character in one of Unicode's classes.
pub fn all_of(property: Str) -> List<Char> {
  ranges = unicode.property_ranges(property) else panic("Unicode has that property")
  var found = List<Char>()
  for range in ranges.chunks(2) {
    for code in range[0]..=range[1] {
      if Char.of(u32(code)) is some(c) { found.push(c) }  // A surrogate isn't one.
    }
  }

  found
}
