import test_tabs { css, open_tab }
import server/scenarios { anonymous, checkpoint }
import ./account { join_by_form, joined, signed_in }
import ./ballot
import ./campaign { mail_counts, march, open, opened, prepared, president, wait_until }
import ./main { play }

with scenarios

test "an officer sets up an election, and a student who joins sees it" with test_tabs {
  play(() => {
    student = open_tab("/", browser: "phone")
    join_by_form(student, "sue")
    expect student.has_text(css("main"), "There's no election yet.")
    expect not student.is_visible("New election")

    office = signed_in("admin").open_tab("/")
    office.click("New election")
    office.type("Title", "President")
    office.type("Words for each candidate", "1200")
    office.type("Answers close", "2027-02-08T12:00")
    office.click("Create")
    expect office.is_visible("That closing time has already passed.")
    office.type("Answers close", "2027-03-08T12:00")
    office.click("Create")

    student.reload()
    expect student.texts(css(".elections h2")) == ["President"]
    expect student.has_text(css(".elections"), "1,200 words each")
  })
}

test "a student can't set up an election, and a visitor can't see one" {
  play(() => {
    expect joined("sue").send(Server.elections.create(president())) fails e and e.kind is :forbidden
    expect anonymous().send(Server.elections.list()) fails e and e.kind is :signed_out
  })
}

test "a closing time with a mistyped year is refused" {
  play(() => {
    creating = Server.elections.create(president(closes_at: march(3_000)))
    expect signed_in("admin").send(creating) fails e and e.message.contains("within the next year")
  })
}

test "an allowance is from 1 to 100,000 words" {
  play(() => {
    officer = signed_in("admin")
    creating = officer.new_call(Server.elections.create(president(allowance: 54_321)))
    for (allowance, status) in [(0, 400), (1, 200), (100_000, 200), (100_001, 400)] {
      body = creating.body.replace("54321", "{allowance}")
      expect officer.post("/_calls/elections/create", body).status() == status
    }

    expect officer.send(Server.elections.list()).map(it => it.settings.allowance) == [100_000, 1]
  })
}

test "the allowance can be changed until the campaign opens" {
  play(() => {
    race = prepared()
    race.change(president(allowance: 30))
    race.open()
    expect race.change(president(allowance: 40)) fails e and e.message.contains("is fixed")
  })
}

test "the closing time can be moved until it has passed, and replies go on for a day more" {
  play(() => {
    race = opened()
    expect race.change(president(closes_at: march(0))) fails e and e.message.contains("passed")
    race.change(president(closes_at: march(2)))
    wait_until(march(2) - 1m)
    expect race.officer.send(Server.elections.one(race.id)).phase is :campaigning
    wait_until(march(2))
    expect race.officer.send(Server.elections.one(race.id)).phase is :last_replies
    expect race.change(president()) fails e and e.message.contains("can't be reopened")
    wait_until(march(3))
    expect race.officer.send(Server.elections.one(race.id)).phase is :closed
  })
}

test "the closing time is brought forward only with a day's notice, which each candidate gets" {
  play(() => {
    (race, since, now) = (opened(), checkpoint(), march(1) - 3h)
    expect race.change(Settings { ..president(closes_at: now + 23h), title: "Rushed" }) fails e
      and e.message == "The closing time can be brought forward only to at least 24 hours from now."
    expect race.officer.send(Server.elections.one(race.id)).settings == president()
    expect race.officer.send(Server.record.list(race.id)).size == 1
    expect mail_counts(since) == [0, 0, 0]

    race.change(president(closes_at: now + 25h))
    expect race.officer.send(Server.record.list(race.id)).map(it => it.decision)
      == [:moved_closing(now + 25h), :opened(march(8))]
    expect mail_counts(since) == [1, 1, 1]
  })
}

test "in the last day, the closing time can only be put later, and a new title sends no mail" {
  play(() => {
    race = opened()
    now = march(8) - 2h
    wait_until(now)
    since = checkpoint()
    expect race.change(president(closes_at: now + 1h)) fails e and e.message.contains("24 hours")
    race.change(president(closes_at: now + 3h))
    expect mail_counts(since) == [1, 1, 1]
    race.change(Settings { ..president(closes_at: now + 3h), title: "Chair" })
    expect mail_counts(since) == [1, 1, 1]
  })
}

test "the officer's desk says why a closing time is too soon, and still saves a title"
    with test_tabs {
  play(() => {
    race = opened()
    race.change(president(closes_at: march(8) + 30s))  // The field doesn't show seconds.
    wait_until(march(8) - 2h)
    (since, tab) = (checkpoint(), race.officer.open_tab("/elections/{race.id}/office"))
    tab.type("Title", "Chair")
    tab.click("Save settings")
    expect tab.texts(css("h1")) == ["Chair"]
    tab.type("Answers close", "2027-03-08T11:00")
    tab.click("Save settings")
    expect tab.has_text(css("main"), "only to at least 24 hours from now.")
    expect tab.has_text(css(".phase"), "12:00 PM") and mail_counts(since) == [0, 0, 0]
  })
}

test "an election can be discarded until it opens" with test_tabs {
  play(() => {
    race = opened()
    expect race.officer.send(Server.elections.discard(race.id)) fails e and e.kind is :forbidden

    mistake = race.officer.send(Server.elections.create(Settings { ..president(), title: "Oops" }))
    tab = race.officer.open_tab("/elections/{mistake}/office")
    tab.click("Discard this election")
    tab.click("Discard")
    expect tab.address() == "/" and tab.texts(css(".elections h2")) == ["President"]
  })
}

test "anyone can try how words and names are counted" with test_tabs {
  play(() => {
    tab = joined("sue").open_tab("/")
    tab.click("How it works")
    expect tab.texts(css("output .badge")) == ["8 words", "Free reply for Maya Chen"]
    tab.type(css("textarea"), "Well-meaning Will")
    expect tab.texts(css("output .badge")) == ["3 words", "Free reply for Will Okoro"]
  })
}

test "the newest election is listed first, unless it has closed" {
  play(() => {
    race = prepared()
    titles: List<Title> = ["Welfare", "Sports"]
    for title in titles {
      _ = race.officer.send(Server.elections.create(Settings { ..president(), title }))
    }

    last = race.officer.send(Server.elections.create(Settings {
      ..president(closes_at: march(2)),
      title: "Brief",
    }))

    race.officer.send(Server.ballot.add(last, race.ann.id, none, ""))
    open(race.officer, last)
    wait_until(march(4))
    expect race.officer.send(Server.elections.list()).map(it => Text(it.settings.title))
      == ["Sports", "Welfare", "President", "Brief"]
  })
}
