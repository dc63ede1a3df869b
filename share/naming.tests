import unicode
import ./characters { all_of }
import ./words

const ballot: List<Nameable> = [
  Nameable { id: "priya", name: "Priya Raman", nicknames: "Pri, the Treasurer" },
  Nameable { id: "lee", name: "Sam Lee" },
  Nameable { id: "okafor", name: "Sam Okafor" },
  Nameable { id: "will", name: "Will J. Green" },
  Nameable { id: "zoe", name: "Zoë O'Brien-Díaz" },
  Nameable { id: "don", name: "Don 李明" },
]

pub fn named(text: Str, author_id: Str = "nobody") -> Text {
  rivals_named(text, author_id, ballot).join(" ")
}

test "a rival is named by any part of their name, however it's written" {
  expect named(each("Priya Raman", "ask priya", "RAMAN!", "Priya's plan", "@Priya", "anti-Raman"))
    == "priya"
  expect named(each("Pri\u{200b}ya", "Prïya", "Priya🙄")) == "priya"
  expect named(each("Zoe", "O’Brien", "diaz", "Zoë O'Brien-Díaz's")) == "zoe"
  expect named("我不同意李明的看法") == "don"
}

test "a name is found in fancy letters, or with a rare accent" {
  expect named(each("𝐏𝐫𝐢𝐲𝐚 lies", "ᴾʳⁱʸᵃ lies", "Priya\u{1dc0} lies")) == "priya"
  expect named("𝐖𝐢𝐥𝐥 lies") == "will" and named("I 𝐰𝐢𝐥𝐥") == ""
}

pub fn is_named_by(text: Str, name: Str) -> Bool {
  rivals_named(text, "author", [Nameable { id: "rival", name }]) == ["rival"]
}

test "no style of letter hides a name" {
  for styled in all_of("Cased_Letter") {
    plain = unicode.nfkc("{styled}")
    if plain.chars.all(c => unicode.is_lower(c) or unicode.is_upper(c)) {
      expect is_named_by("Not Ra{styled}an", "Ra{plain}an")
    }
  }
}

test "no mark on a letter hides a name" {
  for mark in all_of("Mark") { expect is_named_by("Not Ra{mark}man{mark}", "Raman") }
}

test "a vowel that's written as a mark still tells two names apart" {
  expect is_named_by("राम नहीं", "राम") and not is_named_by("रोमा नहीं", "राम")
}

test "a nickname names a rival only as a whole" {
  expect named(each("Pri is wrong", "Blame the treasurer")) == "priya"
  expect named("The next treasurer will know") == ""
}

test "a word that only contains a name, or an initial, names nobody" {
  expect named(each("", "The same price for leeks", "Plan J", "Brien")) == ""
}

test "a name that's an everyday word needs its capital, unless it's given in full" {
  expect named("I will make the campus green") == ""
  expect named(each("Will is wrong", "Unlike Green", "will j green", "will j. green")) == "will"
  expect named("Don't wait") == "" and named("Don is late") == "don"
  expect named("Priya'took'it") == "priya"
}

test "a name that's one of the commonest words needs its capital too" {
  (name, text, attack) = each(
    ("Nguyễn Thế Anh", "I will cut the rent", "Thế lies"),
    ("Trần Mỹ Linh", "Read my plan", "Mỹ lies"),
    ("Wei You", "I hear you", "You lies"),
    ("Aung Than", "Less than that", "Than lies"),
    ("Kim Soon-ja", "Very soon", "Soon lies"),
    ("Dean Cole", "Ask the dean", "Dean lies"),
    ("Re-Open Nominations", "We're open", "Vote Open"),
    ("Re-Open Nominations", "WE'RE HERE", "Vote Re"),
  )
  expect not is_named_by(text, name) and is_named_by(attack, name)
}

test "an apostrophe after a name doesn't hide it" {
  expect named(each("Priya't", "Raman’t pay", "Priyaʼs plan")) == "priya"
  expect named(each("Don’t wait", "DON'T", "Donʼt")) == "" and named("Don'took'it") == "don"
}

test "a rival's whole name counts even where it overlaps another" {
  pair = [Nameable { id: "wang", name: "王李" }, Nameable { id: "li", name: "李明" }]
  expect rivals_named("王李明", "wang", pair) == ["li"]
  expect mentions("王李明", pair).map(it => (it.start, it.end)) == [(0, 6), (6, 9)]

  lees = [Nameable { id: "sam", name: "Sam Lee" }, Nameable { id: "lee", name: "Lee J" }]
  expect rivals_named("Vote Sam Lee J is wrong", "sam", lees) == ["lee"]
  expect rivals_named("Vote Sam Lee", "sam", lees) == []
}

test "a shared name names both rivals, and a full name just one" {
  expect named("Sam is wrong") == "lee okafor"
  expect named("Sam Lee is wrong") == "lee"
  expect named("I blame Sam. Okafor is better", author_id: "okafor") == "lee"
}

test "an author can't hide a shared name by going on with their own surname" {
  attack = each("I blame Sam… Okafor is better", "Not Sam — Okafor!", "Not Sam (Okafor is better)")
  expect named(attack, author_id: "okafor") == "lee"
}

test "nothing that ends a sentence, a line or an aside can be inside a full name" {
  class = each("Terminal_Punctuation", "Ps", "Pe", "Dash", "Math_Symbol", "Zl", "Zp")
  for stop in all_of(class) + "…/&\r\n".chars.list() {
    expect named("Not Sam {stop} Okafor is better", author_id: "okafor") == "lee"
  }
}

test "spaces, quotes and stress can be inside a name" {
  for mark in all_of("Zs") + "'\"‘’“”«»´`ʼ*_-‑#@·・".chars.list() {
    expect named("Vote Sam{mark}Okafor", author_id: "okafor") == ""
    expect named("O{mark}Brien") == "zoe"
  }

  expect named(each("the *Treasurer*", "the “Treasurer”", "the \u{200b} Treasurer")) == "priya"
}

// Each has a place for an initial, and is followed by how someone might write it.
const initialed: List<(Text, Text)> = [
  ("Sam ?", "Sam ?"), ("Sam ?.", "give sam ? chance"), ("Sam (?)", "Sam ?"), ("Sam-?", "Sam ?"),
  ("Sam ?", "Sam-?"), ("?. Sam", "Not ? Sam"), ("Sam ?. Lee", "Sam ? Lee"),
  ("Will ?. Green", "will ?. green"), ("Sam ?", "#StopSam ?"),
]

// The first two have these initials, and the third has none.
fn namesakes(pattern: Str, initials: (Str, Str), are_nicknames: Bool) -> List<Nameable> {
  names: List<Text> = [initials.0, initials.1, "Kerr"].map(it => pattern.replace("?", it))
  List.filled_by(3, i => if are_nicknames {
    Nameable { id: "{i}", name: "Rival{i}", nicknames: names[i] }
  } else {
    Nameable { id: "{i}", name: names[i] }
  })
}

test "a capital initial tells namesakes apart, and no small letter does" {
  (are_nicknames, is_listed_small) = (each(false, true), each(false, true))
  for small in "abcdefghijlmnopqrstuvwxyzéжλ".chars {
    capital = unicode.upper("{small}")
    for (pattern, text) in initialed {
      initial = if is_listed_small { "{small}" } else { capital }
      rivals = namesakes(pattern, (initial, "K"), are_nicknames)
      expect rivals_named(text.replace("?", "{small}"), "", rivals) == ["0", "1", "2"]
      expect rivals_named(text.replace("?", capital), "", rivals) == ["0"]
    }
  }
}

test "a name with an ending names just those whom it names without one" {
  (are_nicknames, unseen) = (each(false, true), each("", "\u{200b}"))
  for ending in ["s", "d", "m", "t", "S", "D", "M", "T"] {
    rivals = namesakes("Sam ?", (ending, "K"), are_nicknames)
    for apostrophe in "'‘’`´ʼʻ".chars {
      expect rivals_named("SAM{apostrophe}{unseen}{ending} PLAN", "", rivals)
        == rivals_named("SAM PLAN", "", rivals)
    }
  }
}

test "an ending isn't the initial of a name that follows it" {
  rivals = namesakes("?. Lee", ("S", "M"), are_nicknames: false)
  expect rivals_named(each("It's Lee", "IT'S LEE", "I'M LEE"), "", rivals) == ["0", "1", "2"]
}

test "a small letter leaves a name that's told apart by something else" {
  rivals = [
    Nameable { id: "lee", name: "Sam J. Lee" },
    Nameable { id: "okafor", name: "Sam Okafor" },
    Nameable { id: "mina", name: "Kim Min-a" },
    Nameable { id: "minji", name: "Kim Min-ji" },
    Nameable { id: "pat", name: "Pat O'Brien" },
    Nameable { id: "brien", name: "Brien Sa'd", nicknames: "B.J." },
  ]
  (text, id) = each(
    ("sam j. lee", "lee"),
    ("Kim Min-a", "mina"),
    ("o'brien", "pat"),
    ("sa'd", "brien"),
    ("b.j.", "brien"),
  )
  expect rivals_named(text, "", rivals) == [id]
}

test "an everyday word beside an everyday letter isn't a name with an initial" {
  expect not is_named_by("I want a green campus", "A. Green")
  expect not is_named_by("What will a student get?", "Will A.")
  expect not is_named_by("Don't wait", "Don T.")
  expect is_named_by(each("Give Will a chance", "will A lies"), "Will A.")
  expect is_named_by("will j lies", "Will J.")
}

test "naming yourself gives nobody a reply" {
  expect named("Vote Sam Okafor", author_id: "okafor") == ""
  expect named("Vote Priya, not Lee", author_id: "priya") == "lee"
}

test "a rival who is named several times is listed once" {
  expect named("Lee, Priya, Raman and Pri") == "priya lee"
}

test "a name with no letters in it names nobody" {
  expect rivals_named("Well... no", "", [Nameable { id: "x", name: "...", nicknames: "!,," }]) == []
}

test "a name is found whatever is written around it" (before: Text, after: Text) {
  expect rivals_named("{before} - Raman - {after}", "lee", ballot).has("priya")
}

test "a mention covers just the name" {
  text = "Café? Ask Sam Lee's team."
  expect mentions(text, ballot).map(it => Text(text[it.start..it.end])) == ["Sam Lee"]
}

type Piece = sam | lee | okafor | park | and_so

// The page cuts a text at these places, and would panic if they were out of order.
test "mentions never overlap" (pieces: List<Piece>) {
  text = pieces.map(piece => Text(piece.name)).join(" ")
  var last_end = 0
  for mention in mentions(text, ballot + [Nameable { id: "park", name: "Lee Park Sam" }]) {
    expect last_end <= mention.start < mention.end <= text.size
    last_end = mention.end
  }
}

// This was written without looking at the list of everyday words.
const ordinary_writing = """
  I will cut the rent, and I'm not going to stop until we've done it. You told me that you can't
  pay for your food or your room, so here is my plan. We're going to open the library all night,
  and we'll put on a late bus home from town. If they say no, I'd ask the dean why, and then ask
  again. It's our money, isn't it? They have had more than enough time to do something about this.
  Some of us work long hours, and many never get to see a doctor when they need one. She said that
  her course was too big, and he said his had been the same since last year. How could anyone think
  that these things are fair? There should be a new way for people to make their voice heard, both
  in class and out of it. Give me a chance, because I know what students want and who to call. Very
  soon after the vote, each hall would have its own place to meet, talk, read or just sit down with
  friends. Let them come and tell us which part of life matters most. Nothing good ever came from
  those who only look back, so take a few days, find out where we all stand, and help me win. Yes,
  I may be young, but I am also ready to lead, and I really do mean every word. Thank you.
  """

test "no word of ordinary writing names a candidate who has it in their name, without a capital" {
  text = ordinary_writing.lower_ascii()
  mistaken = words.runs(text)
    .map(run => Text(run.of(text)))
    .filter(word => { is_named_by(text, "{word.upper_ascii()} Raman") })
  expect Set.of(mistaken) == Set()
}

test "the ending of a contraction is never a name, even in capitals" {
  unseen = each("", "\u{200b}")
  for ending in ["re", "ll", "ve"] {
    for apostrophe in "'‘’`´ʼʻ".chars {
      text = "WE{apostrophe}{unseen}{ending.upper_ascii()} HERE"
      expect not is_named_by(text, "{ending} Raman")
    }
  }
}
