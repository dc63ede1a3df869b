import test_tabs { css, open_tab }
import server/scenarios { anonymous }
import ./account { join_by_form, joined, signed_in }
import ./main { play }

with scenarios

// Scenes start on March 1, 2027, just after 09:00 UTC.
pub fn march(day: Int) -> Moment { Moment.from_seconds(1_803_902_400) + 24h * (day - 1) }

pub fn president(allowance: Allowance = 20, closes_at: Moment = march(8)) -> Settings {
  Settings { title: "President", about: "", allowance, closes_at }
}

test "an officer sets up an election, and a student who joins sees it" with test_tabs {
  play(() => {
    student = open_tab("/", browser: "phone")
    join_by_form(student, "sue")
    expect student.has_text(css("main"), "There's no election yet.")
    expect not student.is_visible("New election")

    office = signed_in("admin").open_tab("/")
    office.click("New election")
    office.type("Title", "President")
    office.type("Words for each candidate", "1200")
    office.type("Answers close", "2027-02-08T12:00")
    office.click("Create")
    expect office.is_visible("That closing time has already passed.")
    office.type("Answers close", "2027-03-08T12:00")
    office.click("Create")

    student.reload()
    expect student.texts(css(".elections h2")) == ["President"]
    expect student.has_text(css(".elections"), "1,200 words each")
  })
}

test "a student can't set up an election, and a visitor can't see one" {
  play(() => {
    expect joined("sue").send(Server.elections.create(president())) fails e and e.kind is :forbidden
    expect anonymous().send(Server.elections.list()) fails e and e.kind is :signed_out
  })
}

test "a closing time with a mistyped year is refused" {
  play(() => {
    creating = Server.elections.create(president(closes_at: march(3_000)))
    expect signed_in("admin").send(creating) fails e and e.message.contains("within the next year")
  })
}
