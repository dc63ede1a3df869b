import ../../share/characters { all_of }

const scraps: List<Text> = [
  "Bo",
  "o'",
  "1,",
  "🎉",
  "?!",
  " ",
  "\n",
  "\r\n",
  "\n.",
  "\u{a0}",
  "\u{3000}",
  "\n\u{ad}",
  "\n\u{3164}",
]

fn ink(text: Str) -> List<Char> { text.chars.list().filter(c => not c.is_space()) }

test "a post gets only the room that it paid for, and loses only spaces" (chosen: List<(u8, u8)>) {
  text = chosen.map(((scrap, times)) => scraps[scrap % scraps.size].repeat(times % 30)).join("")
  (drawn, cost) = (paragraphs(text), words.count(text))
  expect drawn.size <= max(cost, 1)
  expect drawn.sum(it => it.char_count()) / 10 <= cost
  expect ink(drawn.join("")) == ink(text)
}

test "nothing that's drawn can change the order of a post's letters" {
  for control in all_of("Bidi_Control") {
    expect paragraphs("{control}o{control}B\n{control}lies{control}") == ["oB", "lies"]
  }

  // These need their invisible characters.
  text = each("👩\u{200d}👧", "می\u{200c}خواهم")
  expect paragraphs(text) == [text]
}
