import server/scenarios { checkpoint, last_as_reply, wait }
import ./campaign { opened }
import ./main { play }

test "a rival is mailed a link when they're named or granted a reply, and not by a reply"
    with scenarios {
  play(() => {
    race = opened()
    (rent, since) = (race.ask(), checkpoint())
    attack = race.ann.answer(rent, "Bo and others lie")
    race.bo.reply(attack, "Ann and Cy do")
    wait(1m)
    expect since.outgoing_calls("MAIL ann@example.com").is_empty()
      and since.outgoing_calls("MAIL cy@example.com").is_empty()
    expect since.outgoing_calls("MAIL bo@example.com").size == 1
    text = last_as_reply(since.outgoing_calls("MAIL bo@example.com")).body
    expect text.contains("up to 4 words")
      and text.contains("https://app.example{race.thread_path(rent)}")

    race.grant(attack, race.cy.id)
    wait(1m)
    expect since.outgoing_calls("MAIL cy@example.com").size == 1
  })
}
