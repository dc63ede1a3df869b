// Follows the example in README.md step by step, in one browser. Change the two together.
import test_tabs { BrowserTab, css, open_tab }
import server/scenarios { checkpoint }
import ./account { join_by_form, sign_in_by_form }
import ./campaign { mails_to }
import ./main { play }

fn switch_to(tab: BrowserTab, name: Str) {
  tab.click("Sign out")
  sign_in_by_form(tab, name, "a-password")
}

test "the example goes from joining to an answer, its free reply and the words left"
    with scenarios, test_tabs {
  play(() => {
    tab = open_tab("/")
    join_by_form(tab, "ann", full_name: "Ann Abara")
    tab.click("Sign out")
    join_by_form(tab, "bo", full_name: "Bo Berg")

    switch_to(tab, "admin")
    tab.click("New election")
    tab.type("Title", "President")
    tab.type("Words for each candidate", "100")
    tab.type("Answers close", "2027-03-08T12:00")
    tab.click("Create")
    for (search, student) in [
      ("Ann", "Ann Abara (ann@example.com)"),
      ("Bo", "Bo Berg (bo@example.com)"),
    ] {
      tab.type("Student", search)
      tab.click(student)
      tab.click("Add to the ballot")
    }

    tab.click("Open the campaign")
    tab.click("Open it")
    tab.click("Questions")
    tab.type("Your question", "What will you do about rent?")
    tab.click("Ask")

    switch_to(tab, "ann")
    since = checkpoint()
    tab.click("President")
    tab.click("What will you do about rent?")
    tab.type("Your answer", "I will freeze the rent, unlike Bo.")
    expect tab.is_visible("This names Bo Berg, who gets a free reply of up to 7 words.")
    tab.click("Post answer")
    tab.click("Spend them")
    expect mails_to(["bo"], since) == [1]

    switch_to(tab, "bo")
    tab.click("President")
    tab.click("What will you do about rent?")
    tab.type("Your free reply", "I would freeze it too.")
    tab.click("Post reply")
    tab.click("Use it")

    expect tab.texts(css(".answer .words"))
      == ["I will freeze the rent, unlike Bo.", "I would freeze it too."]
    expect tab.is_visible("Free reply · 5 of 7")
    expect tab.texts(css(".standings .left")) == ["93 left", "100 left"]
    expect tab.texts(css(".standings small"))
      == ["1 answered · 0 skipped", "0 answered · 1 skipped"]
  })
}
