import ./name_parts { Nameable }
import ./naming { mentions, named, rivals_named }

test "a name is found in a hashtag or a handle" {
  expect named(each("#StopPriya", "@PriyaRaman", "Priya2027", "NotPriya", "Priyaʻs plan"))
    == "priya"
  expect named("#StopSamLee") == "lee" and named("#VoteSamOkafor", author_id: "okafor") == ""
}

const slogan_words: List<Text> = [
  "Stop", "The", "Treasurer", "Priya", "Sam", "Lee", "Okafor", "Will", "Díaz", "Zoe\u{308}",
  "𝐑𝐚𝐦𝐚𝐧", "Leeds", "Price", "McDon", "MacLee", "2027",
]

test "words with capitals name the same rivals when they're run together" (chosen: List<u8>) {
  slogan = chosen.map(it => slogan_words[it % slogan_words.size])
  expect named("#" + slogan.join(each("", "\u{200b}"))) == named(slogan.join(" "))
}

// Most of these have a capital or a digit inside, or are inside one that does.
const seamed_ballot: List<Nameable> = [
  Nameable { id: "deshawn", name: "DeShawn DiMarco" },
  Nameable { id: "shawn", name: "Shawn Marco", nicknames: "R2D2" },
  Nameable { id: "joann", name: "JoAnn LaRose" },
  Nameable { id: "ann", name: "Ann Rose" },
  Nameable { id: "struck", name: "LeeAnn VanDerBerg", struck: ["LeeAnn"] },
  Nameable { id: "berg", name: "Zoë DéLisle Berg", nicknames: "McBerg" },
  Nameable { id: "goto", name: "Deandre Goto" },
]

const seamed_words: List<Text> = [
  "DeShawn", "DiMarco", "Shawn", "Marco", "JoAnn", "LaRose", "Ann", "Rose", "LeeAnn", "VanDerBerg",
  "Berg", "De\u{301}Lisle", "𝐉𝐨𝐀𝐧𝐧", "Jo\u{ad}Ann", "McBerg", "R2D2", "DeAndre", "Stop", "Go", "To",
  "2027",
]

test "a name with a seam inside names the same rivals when it's run into others" (
  chosen: List<u8>,
) {
  slogan = chosen.map(it => seamed_words[it % seamed_words.size])

  // Nothing would show where R2D2 ends and a number begins.
  joined = slogan.map(word => if word == "2027" { Text("-2027") } else { word }).join("")
  expect rivals_named("#{joined}", "", seamed_ballot)
    == rivals_named(slogan.join(" "), "", seamed_ballot)
}

test "a digit sets off a name with a capital inside" {
  for word in seamed_words.filter(it => it != "R2D2") {
    expect rivals_named("1{word}2", "", seamed_ballot) == rivals_named(word, "", seamed_ballot)
  }
}

test "of two names that share letters in a hashtag, both count" {
  pair = [Nameable { id: "jo", name: "JoAnn Lee" }, Nameable { id: "marie", name: "AnnMarie Wu" }]
  expect rivals_named("#JoAnnMarieLies", "", pair) == ["jo", "marie"]
  expect mentions("#JoAnnMarieLies", pair).map(it => (it.start, it.end)) == [(1, 6), (6, 11)]
}

test "a name isn't split at its own capitals" {
  pair = [
    Nameable { id: "joann", name: "JoAnn McDonald" },
    Nameable { id: "ann", name: "Ann Donald" },
  ]
  expect rivals_named(each("JoAnn", "joann", "jOaNn", "#StopMcDonald"), "", pair) == ["joann"]
}
