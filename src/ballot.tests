import tasks
import test_tabs { css }
import unicode
import server/scenarios
import ../share/characters { all_of }
import ./account { joined, signed_in }
import ./campaign { march, opened, prepared, president, terms, wait_until }
import ./elections
import ./main { play }
import ./people { id_of, invited }

with scenarios

test "the ballot is in alphabetical order, and is fixed once the campaign opens" {
  play(() => {
    (race, _) = (prepared(), joined("di"))
    race.officer.send(Server.ballot.remove(race.id, race.bo.id))
    race.officer.send(Server.ballot.add(race.id, id_of(race.officer, "di"), none, "Dizzy"))
    race.open()
    ballot = race.bo.client.send(Server.elections.one(race.id)).ballot
    expect ballot.map(it => it.name) == ["Ann Abara", "Cy Cole", "di"]

    expect race.officer.send(Server.ballot.add(race.id, race.bo.id, none, "")) fails e
      and e.message.contains("now fixed")
    expect race.officer.send(Server.ballot.remove(race.id, race.ann.id)) fails e
      and e.message.contains("now fixed")
  })
}

test "spaces in a name make no difference to its place on the ballot" with test_tabs {
  is_typed_by_officer = each(false, true)
  play(() => {
    officer = signed_in("admin")
    id = officer.send(Server.elections.create(president()))
    for i, name in [" Zed Zulu", "\u{a0}Xi Xu", "Ann  Young", "Ann Abara", "Bo Berg"] {
      _ = joined("runner{i}", full_name: name)
      ballot_name = if is_typed_by_officer { UserName.of(name) } else { none }
      officer.send(Server.ballot.add(id, id_of(officer, "runner{i}"), ballot_name, ""))
    }

    listed = officer.open_tab("/elections/{id}").texts(css(".standings strong"))
    expect listed.map(name => unicode.trim(name))
      == ["Ann Abara", "Ann Young", "Bo Berg", "Xi Xu", "Zed Zulu"]
  })
}

const names_in_order: List<Text> = ["Ann Abara", "ann Young", "Anna Li", "Émile Xu", "Zed Zulu"]

// What someone adds to their name: spaces or invisible characters in front and beside the space,
// and an invisible character after the first letter.
data Padding { front: List<u16>, inside: u16, before_space: List<u16>, after_space: List<u16> }

fn Padding.around(self, name: Str) -> Text {
  invisible =
    all_of("Default_Ignorable_Code_Point").filter(c => unicode.category(c) is not :unassigned)
  kinds: List<List<Char>> = [all_of("White_Space"), invisible, all_of("Control")]
  (first, last) = name.cut(' ')
  initial = unicode.first_graphemes(first, 1)
  [
    drawn_from(kinds, @front), initial, drawn_from([invisible], [@inside]), first[initial.size..],
    drawn_from(kinds, @before_space), " ", drawn_from(kinds, @after_space), last else "",
  ].join("")
}

fn drawn_from(kinds: [List<Char>], picks: [u16]) -> Text {
  picks.first_items(10)
    .map(pick => {
      kind = kinds[pick % kinds.size]
      "{kind[pick / kinds.size % kind.size]}"
    })
    .join("")
}

fn letters_of(names: [Text]) -> List<Text> {
  names.map(name => unicode.split_where(name, c => unicode.script(c) is not :latin).join(""))
}

test "nothing that can't be seen moves a name in any list" (paddings: [Padding; 5], start: u8)
    with test_tabs {
  set_time_limit(2m)
  play(() => {
    officer = signed_in("admin")
    id = officer.send(Server.elections.create(president()))
    for i, padding in paddings {
      _ = joined("runner{i}", full_name: padding.around(names_in_order[(i + start) % 5]))
      officer.send(Server.ballot.add(id, id_of(officer, "runner{i}"), none, ""))
    }

    tab = officer.open_tab("/elections/{id}")
    expect letters_of(tab.texts(css(".standings strong"))) == letters_of(names_in_order)
    tab.click("Candidates")
    tab.click(css("th button", text: "Candidate"))
    expect letters_of(tab.texts(css("tbody strong"))) == letters_of(names_in_order)
    tab.click("People")
    tab.click(css("th button", text: "Name"))
    expect letters_of(tab.texts(css("tbody tr > :first-child")))
      == letters_of(["Admin"] + names_in_order)
  })
}

test "nobody is on the ballot twice, and no two have the same name" {
  play(() => {
    (race, _) = (prepared(), joined("di"))
    expect race.officer.send(Server.ballot.suggest(race.id, "")).map(it => it.name) == ["di"]
    expect race.officer.send(Server.ballot.add(race.id, race.bo.id, none, "")) fails e
      and e.message.contains("already on the ballot")
    adding = Server.ballot.add(race.id, id_of(race.officer, "di"), "bo berg", "")
    expect race.officer.send(adding) fails e and e.message.contains("told apart from Bo Berg")
  })
}

test "a search offers eight students at most, and none who is disabled or on the ballot" {
  play(() => {
    officer = signed_in("admin")
    id = officer.send(Server.elections.create(president()))
    for number in 0..9 { _ = joined("student{number}", full_name: "Pat") }
    searching = Server.ballot.suggest(id, "Pat")
    [disabled, nominated, ..] = officer.send(searching) else panic("there are more than two")
    expect officer.send(searching).size == 8

    officer.send(Server.people.set_disabled(disabled.id, true))
    officer.send(Server.ballot.add(id, nominated.id, none, ""))
    offered = officer.send(searching)
    expect offered.size == 7 and not offered.has(disabled) and not offered.has(nominated)
  })
}

test "a name isn't accepted if writing another candidate's could mean it" {
  play(() => {
    (race, _) = (prepared(), joined("di"))
    name = each("Bo Berg (Law)", "Bo J. Berg", "Bo  Berg", "Bo\u{200b} Berg", "Berg Bo", "Bo")
    adding = Server.ballot.add(race.id, id_of(race.officer, "di"), name, "")
    expect race.officer.send(adding) fails e and e.message.contains("told apart from Bo Berg")
  })
}

test "an officer can't stand, and a candidate is never their election's officer" {
  play(() => {
    (race, (_, olive_id)) = (prepared(), invited("olive", :officer))
    expect race.officer.send(Server.ballot.add(race.id, olive_id, none, "")) fails e
      and e.message.contains("not an officer")

    race.open()
    promoting = Server.people.set_role(race.ann.id, :officer)
    expect race.officer.send(promoting) fails e and e.message.contains("They're a candidate")
    wait_until(march(9) + 1m)
    race.officer.send(promoting)
    expect race.ann.client.send(Server.elections.me(race.id)).part is :candidate
    expect race.ann.client.send(Server.ballot.suggest(race.id, "")) fails e
      and e.message.contains("can't be its officer")
  })
}

test "a candidate isn't made an officer by an invitation, or before the campaign opens" {
  play(() => {
    race = prepared()
    expect race.officer.send(Server.people.set_role(race.ann.id, each(:officer, :admin))) fails e
      and e.message.contains("They're a candidate")
    expect race.officer.post_call(Server.people.invite("Ann", "ann@example.com", :officer)).status()
      == 409
    expect not race.ann.client.send(Server.account.is_officer())
  })
}

test "of putting someone on the ballot and making them an officer at once, only one happens" {
  play(() => {
    (race, _) = (prepared(), joined("di"))
    id = id_of(race.officer, "di")
    statuses = simulate(only: [], () => tasks.map_index(2, i => {
      if i == 0 {
        race.officer.post_call(Server.ballot.add(race.id, id, none, "")).status()
      } else {
        race.officer.post_call(Server.people.set_role(id, :officer)).status()
      }
    }))

    expect statuses == [200, 403] or statuses == [400, 200]
  })
}

test "a candidate can be disabled only once they're off the ballot, or the last reply is due" {
  play(() => {
    race = prepared()
    disabling = Server.people.set_disabled(race.ann.id, true)
    expect race.officer.send(disabling) fails e and e.message.contains("They're a candidate")
    expect race.officer.post_call(Server.people.withdraw(race.ann.id)).status() == 409
    race.officer.send(Server.ballot.remove(race.id, race.bo.id))
    race.officer.send(Server.people.set_disabled(race.bo.id, true))

    race.open()
    wait_until(march(9) - 1m)
    expect race.officer.send(disabling) fails e and e.message.contains("They're a candidate")
    race.officer.send(Server.people.set_disabled(race.ann.id, false))
    wait_until(march(9) + 1m)
    race.officer.send(disabling)
    expect race.ann.client.send(Server.elections.list()) fails e and e.kind is :signed_out
  })
}

test "of putting someone on the ballot and disabling them at once, only one happens" {
  play(() => {
    (race, _) = (prepared(), joined("di"))
    id = id_of(race.officer, "di")
    statuses = simulate(only: [], () => tasks.map_index(2, i => {
      if i == 0 {
        race.officer.post_call(Server.ballot.add(race.id, id, none, "")).status()
      } else {
        race.officer.post_call(Server.people.set_disabled(id, true)).status()
      }
    }))

    expect statuses == [200, 403] or statuses == [400, 200]
  })
}

test "a campaign isn't opened on terms that the officer hasn't seen" {
  play(() => {
    race = prepared()
    seen = terms(race.officer, race.id)
    race.officer.send(Server.ballot.remove(race.id, race.bo.id))
    expect race.officer.send(Server.ballot.open(race.id, seen)) fails e
      and e.code == "changed_elsewhere"
  })
}

test "a campaign isn't opened with no candidates, or after its closing time" {
  play(() => {
    race = prepared()
    empty = race.officer.send(Server.elections.create(president()))
    expect campaign.open(race.officer, empty) fails e and e.message.contains("on the ballot first")
    wait_until(march(8) + 1m)
    expect race.open() fails e and e.message.contains("already passed")
  })
}

test "an officer draws up the ballot and opens the campaign" with test_tabs {
  play(() => {
    (race, _) = (prepared(), joined("di"))
    tab = race.officer.open_tab("/elections/{race.id}/office")
    tab.click("Remove Bo Berg")
    tab.type("Student", "di@")
    tab.click("di (di@example.com)")
    tab.type("Name on the ballot", "Di Dunn")
    tab.type("Nicknames", "Dizzy")
    tab.click("Add to the ballot")
    expect tab.texts(css(".ballot strong")) == ["Ann Abara", "Cy Cole", "Di Dunn"]
    expect tab.is_visible("Counts as naming them: Di Dunn, Di, Dunn, Dizzy")

    tab.type("Words for each candidate", "50")
    tab.click("Save settings")
    tab.click("Open the campaign")
    expect tab.has_text(css("dialog"), "3 candidates will have 50 words each.")
    tab.click("Open it")
    expect tab.is_disabled("Words for each candidate") and not tab.is_visible("Add to the ballot")
    expect tab.has_text(css(".phase"), "Answers close Mar 8, 2027")

    candidate = race.ann.client.open_tab("/elections/{race.id}/office", browser: "phone")
    expect candidate.is_visible("This desk is for the election's officers.")
  })
}
