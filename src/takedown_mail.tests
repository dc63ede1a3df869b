import server/scenarios { checkpoint, kill, last_as_reply, start }
import ./campaign { Abuse, abused, mail_counts, march, opened, wait_until }
import ./main { play }
import ./people
import ./takedowns

with scenarios

test "an author is mailed why their answer was taken down, even if the server stops first" {
  play(() => {
    Abuse { race, rent, attack, .. } = abused()
    since = checkpoint()
    scenarios.set_peer("smtp", :down)
    race.take_down(:answer(attack))
    kill()
    scenarios.set_peer("smtp", :ok)
    start([])
    expect mail_counts(since) == [1, 0, 0]
    text = last_as_reply(since.outgoing_calls("MAIL ann@example.com")).body
    expect text.contains("has taken down your answer")
      and text.contains("Gives a home address")
      and text.contains("https://app.example{race.thread_path(rent)}")
      and not text.contains("Elm House")
  })
}

test "a reply's author is mailed when it's taken down and put back, whatever the reason says" {
  play(() => {
    Abuse { race, attack, .. } = abused()
    race.bo.reply(attack, "Ann is a liar")
    since = checkpoint()
    reason: Text = each("A\r\n.\r\nBcc: x@example.com", "A\u{0}\r\u{1b}", "会長🎉".repeat(100))
    race.officer.send(Server.takedowns.take_down(:reply(attack, race.bo.id), reason))
    expect mail_counts(since) == [0, 1, 0]
    race.put_back(:reply(attack, race.bo.id))
    expect mail_counts(since) == [0, 2, 0]
    text = last_as_reply(since.outgoing_calls("MAIL bo@example.com")).body
    expect text.contains("has put back your free reply") and text.contains("It was a mistake")
  })
}

test "a disabled author isn't mailed, though the ruling goes on the record" {
  play(() => {
    race = opened(allowance: 100)
    attack = race.ann.answer(race.ask(), "Some people lie")
    wait_until(march(10))
    since = checkpoint()
    race.officer.send(Server.people.set_disabled(race.ann.id, true))
    race.take_down(:answer(attack))
    expect race.takedowns() == ["down: Gives a home address"] and mail_counts(since) == [0, 0, 0]

    race.officer.send(Server.people.set_disabled(race.ann.id, false))
    race.put_back(:answer(attack))
    expect mail_counts(since) == [1, 0, 0]
    expect last_as_reply(since.outgoing_calls("MAIL ann@example.com")).contains("has put back")
  })
}
