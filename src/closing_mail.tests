import server/scenarios { checkpoint, kill, last_as_reply, start }
import ./campaign { mail_counts, march, opened, prepared, president }
import ./elections { Settings }
import ./main { play }

with scenarios

test "each candidate is mailed the new closing time, even if the server stops first" {
  play(() => {
    (race, since) = (opened(), checkpoint())
    scenarios.set_peer("smtp", :down)
    race.change(president(closes_at: march(5) - 175m))
    kill()
    scenarios.set_peer("smtp", :ok)
    start([])
    expect mail_counts(since) == [1, 1, 1]
    for name in ["ann", "bo", "cy"] {
      text = last_as_reply(since.outgoing_calls("MAIL {name}@example.com")).body
      expect text.contains("Answers in President now close on 2027-03-05 at 09:05 UTC.")
        and text.contains("An officer moved that on 2027-03-01 at 09:00 UTC.")
        and text.contains("https://app.example/elections/{race.id}")
    }
  })
}

test "no title keeps the mail from being sent" {
  play(() => {
    (race, since) = (opened(), checkpoint())
    title: Text = each("A\r\n.\r\nBcc: x@example.com", "A\u{0}\r\u{1b}", "会長🎉".repeat(26))
    race.change(Settings { ..president(closes_at: march(5)), title })
    expect mail_counts(since) == [1, 1, 1]
  })
}

test "until the campaign opens, its closing time moves freely and nobody is mailed" {
  play(() => {
    (race, since) = (prepared(), checkpoint())
    race.change(president(closes_at: march(1)))
    expect mail_counts(since) == [0, 0, 0]
  })
}
