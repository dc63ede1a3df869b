import ./characters { all_of }
import ./naming { is_named_by, rivals_named }

test "an emoji or a period in a name on the ballot doesn't hide its parts" {
  expect is_named_by("Priya lies", "Priya🌟 Raman")
  expect is_named_by("Smith lies", "J.Smith")
}

test "any punctuation or symbol divides a name into parts, except an apostrophe or a slash" {
  for mark in all_of(each("Punctuation", "Symbol")) {
    found = names_of(Nameable { id: "rival", name: "Anne{mark}Marie" })
    expect (found.has("Anne") and found.has("Marie")) != "'‘’`´/".contains("{mark}")
  }

  expect is_named_by("A.J. lies", "A.J. Smith")
  expect not is_named_by("Ask her", "Priya Raman (she/her)")
}

// ## Strikes

test "a struck part doesn't name its candidate, however it's written, but still names a namesake" {
  struck = [
    Nameable { id: "alex", name: "Alex Smith Jr. (Law) LAW", struck: ["Jr.", "Law", "Smith"] },
    Nameable { id: "jo", name: "Jo Smith" },
  ]
  expect strikable_parts(struck[0].name) == ["Alex", "Smith", "Jr.", "Law"]
  expect names_of(struck[0]) == [struck[0].name, "Alex"]
  expect rivals_named(each("Jr lies", "Jr. lies", "The Law school", "#StopLaw"), "", struck) == []
  expect rivals_named("Smith lies", "", struck) == ["jo"]
}

test "a direction character doesn't break up a whole name whose parts are all struck out" {
  name = "Re-Open Nominations"
  struck = [Nameable { id: "ron", name, struck: strikable_parts(name) }]
  for control in all_of("Bidi_Control") {
    expect rivals_named("Re{control}-{control}Open {control}Nominations", "", struck) == ["ron"]
  }
}

// These overlap in as many ways as they can.
const rival_names: List<Text> = [
  "Sam Lee", "Sam J. Lee", "sam k", "Lee", "Re-Open Nominations", "J.Smith Jr.", "Pat O'Brien",
  "Brien Lee", "JoAnn Price", "Ann Price", "Will A.", "Nguyễn Thế Anh", "王 李明",
]

const rival_nicknames: List<Text> = ["Sam", "Sam S", "Jo", "Price", "the Lee", "Smith", "Open"]

data Entrant { name: u8, nickname: u8, strikes: u8 }

fn Entrant.nameable(self, id: Str) -> Nameable {
  name = rival_names[@name % rival_names.size]
  parts = strikable_parts(name)
  Nameable {
    id,
    name,
    nicknames: rival_nicknames[@nickname % rival_nicknames.size],
    struck: List
      .filled_by(parts.size, i => i)
      .filter(i => (@strikes >> i) & 1 == 0)
      .map(i => parts[i]),
  }
}

test "no strike stops a whole name, a nickname or another part" (entrants: [Entrant; 3]) {
  drawn = List.filled_by(3, i => entrants[i].nameable("{i}"))
  for rival in drawn {
    spared = strikable_parts(rival.name).filter(part => not rival.struck.has(part))
    for name in [rival.name, rival.nicknames] + spared {
      for text in ["{name} lies", "Not {name}'s plan", "#Stop {unicode.upper(name)}2027"] {
        expect rivals_named(text, "", drawn).has(rival.id)
      }
    }
  }
}
