import ./characters { all_of }

test "ordinary writing is counted as a reader would count it" {
  expect count("") == 0 and count("  \n ") == 0 and count("?!") == 0
  expect count("Yes.") == 1 and count("Absolutely.") == 1
  expect count("  I will cut\nthe  fees — all of them.\n") == 8
  expect count("I don't and won’t pay £1,500.50 at 9:30") == 8
  expect count("Zoë sagt: café") == 3 and count("cafe\u{301} cre\u{300}me") == 2
  expect count("मैं फीस कम करूँगी") == 4
}

test "joining words with something other than a space saves nothing" {
  glue = each("-", "_", ".", ",", "/", "·", "\u{a0}", "\u{200a}", "\u{3164}", "'", "’", "ʼ")
  expect count(["cut", "the", "gym", "fees"].join(glue)) == 4
}

test "an apostrophe joins a contraction, and nothing else" {
  expect count(each("don't", "DON’T", "donʼt", "I'd've", "o'clock", "D'Souza's", "'y'all'")) == 1
  expect count(each("o's", "d'd", "students'", "1990's", "s", "o")) == 1
  expect count(each("we'd'cut", "I'agree", "a'plan", "is'a", "don 't", "o' clock", "don''t")) == 2
  expect count("we'll'cut'the'rent'and'fix'the'gym") == 8
  expect count("cut'the'gym'fees'and'open'the'library") == 8
}

test "a lookalike apostrophe isn't a free space, and nothing makes a real space free" {
  expect count("weʻwillʻcutʻtheʻrentʻandʻfixʻtheʻgym") == 9
  expect count("cut\u{d4e} the\u{d4e} rent") == 3
}

test "a capital that follows a small letter starts a new word" {
  expect count("WeWillCutTheRentAndFixTheGym") == 9 and count("We'llCutRent") == 3
  expect count(each("TikTok", "CaféÉlan", "Cafe\u{301}E\u{301}lan", "МыЗа", "ΝαιΌχι")) == 2
  expect count(each("NUS", "MPs", "O'Brien")) == 1
  expect count("wewillcuttherentandfixthegym") == 2
}

test "words that are run together in other ways, and padding, are charged by their length" {
  slogan = "CutTheGymFeesAndOpenTheLibraryAllNight"
  expect count(slogan) == 10 and count(each(slogan.lower_ascii(), slogan.upper_ascii())) == 3
  expect count("Yes{"!".repeat(97)}") == 10
  expect count("Yes{"\n".repeat(95)}no") == 10
}

test "an emoji, or a character of a script that has no spaces, is a word" {
  expect count("Vote🎉🎉") == 3 and count("👩‍👩‍👧") == 1
  expect count("1️⃣2️⃣‼️") == 3 and count("y\u{fe0f}es") == 1
  expect count("降低学费") == 4 and count("ⓥⓞⓣⓔ") == 4
}

test "an invisible character doesn't split a word" {
  expect count("li\u{ad}brary") == 1 and count("li\u{200b}b") == 1
}

type Word = a | the | fees | library

test "plain words are counted one each" (chosen: List<Word>) {
  expect count(chosen.map(word => Text(word.name)).join(" ")) == chosen.size
}

// Each is one word to a reader, and short enough that its length doesn't come into it.
const short_words: List<Text> = [
  "I", "a", "cut", "Rent", "we'd", "I’ll", "can't", "O'Neil", "Zoë", "£1,500", "9:30", "🎉", "费",
]

type ShortWord = Int where 0 <= it < 13

test "whatever punctuation is put between words, each costs one" (chosen: List<(ShortWord, u8)>) {
  // Between two digits, a comma, a period or a colon makes one number, so those get a space.
  glues: List<Text> = [" ", "\n", "'", "’", "ʼ", "-", "—", "_", "/", "*", "\"", ", ", ". ", ": "]
  text = chosen.map(((word, glue)) => short_words[word] + glues[glue % glues.size]).join("")
  expect count(text) == chosen.size
}

// Each is one word, which starts with a capital and ends with a small letter.
const capitalized_words: List<Text> = [
  "We", "We'll", "I’d", "It's", "O's", "O'Neil", "Y'all", "MPs", "Café", "E\u{301}te\u{301}", "Мы",
  "Όχι", "Այո", "ǅep", "𝐆𝐲𝐦",
]

const unseen_glues: List<Text> = ["", "\u{ad}", "\u{200b}", "\u{200d}", "\u{2060}", "\u{fe0f}"]

test "swapping the spaces between words for their capitals saves nothing" (chosen: List<(u8, u8)>) {
  text = chosen.map(((word, glue)) => {
    capitalized_words[word % capitalized_words.size] + unseen_glues[glue % unseen_glues.size]
  })

  expect count(text.join("")) == chosen.size
}

test "in every alphabet, a word starts at a capital after a small letter, and at no other letter" {
  for small in all_of("Lowercase_Letter") {
    expect count("{small}A") == 2 and count("A{small}{small}") == 1
  }

  for capital in all_of("Uppercase_Letter") + all_of("Titlecase_Letter") {
    expect count("a{capital}") == 2 and count("{capital}{capital}a") == 1
  }
}

test "no accent or invisible character hides a capital from the small letter before it" {
  for c in all_of(each("Mark", "Default_Ignorable_Code_Point")) {
    expect count("cut{c}Fee") == 2 and count("CUT{c}FEE") == count("cut{c}fee")

    // Here a mark stands alone, and the two that are Chinese are then words by themselves.
    expect count("cut\u{200b}{c}Fee") == if c is '\u{16ff0}' | '\u{16ff1}' { 3 } else { 2 }
  }
}

test "in ASCII, only a small letter or a digit can be in the middle of a small word" {
  for code in u8(0)..128 {
    is_in_word = code is 'a'..='z' | '0'..='9'
    expect count("cut{Char(code)}fee") == if is_in_word { 1 } else { 2 }
  }
}

test "no character takes away the space or the punctuation that follows it" {
  set_time_limit(2m)
  for c in all_of("Assigned") { expect count("cut{c} a{c}-fee") >= 3 }
}

test "a sign that Unicode calls a letter, but that's in no alphabet, doesn't join words" {
  for c in all_of("Modifier_Letter").filter(c => unicode.script(c) is :common) {
    // Arabic stretches a word with the first. The others are accents, and part of the t.
    expect (count("cut{c}fee") == 1) == (c is '\u{640}' | '\u{ff9e}' | '\u{ff9f}')
  }

  expect count("コーヒー") == 4
}

test "runs are in order, and inside the text" (text: Text) {
  var last_end = 0
  for run in runs(text, splits_at_capitals: each(false, true)) {
    expect last_end <= run.start < run.end <= text.size
    last_end = run.end
  }

  expect count(text) <= text.char_count()
}
