// Opens data that was saved before the commonest words needed a capital, or a part of a name could
// be struck out. A scene on that version wrote the files in before_strikes/.
//
// President is open, and its ballot is " Zed Zulu", Ada Diaz with U+202E at the end, Ann Abara and
// Nguyễn Thế Anh, in that order. Sue asked "Why is Bo live on stage?", with U+202E before "live".
// Ann answered "I will cut the rent", which gave Thế Anh a reply. Welfare hasn't opened, and its
// ballot is " Zed Zulu", Ann Abara and Nguyễn Thế Anh.
import test_tabs { css }
import server/scenarios { kill, start }
import ./account { signed_in }
import ./answers
import ./campaign { filler }
import ./elections
import ./main { play }
import ./questions { Filter }
import ./replies
import ./threads
import ./upgrading { upgraded }

with scenarios

const files = embed "before_strikes/"

test "nothing is struck out on an older ballot" {
  play(() => {
    [president, welfare] = upgraded(files) else panic("there are two")
    expect (president.ballot + welfare.ballot).map(it => it.struck.size) == List.filled(7, 0)
  })
}

test "a reply that a common word once gave can still be used, and that word gives no more" {
  play(() => {
    (id, sue, anh) = (upgraded(files)[0].id, signed_in("sue"), signed_in("anh"))
    first = sue.send(Server.questions.list(id, Filter {})).questions[0].id
    answer = sue.send(Server.threads.one(id, first)).answers[0]
    expect answer.post.text == "I will cut the rent" and answer.post.words == 5
    expect anh.send(Server.replies.post(answer.id, filler(6))) fails e
      and e.message.contains("had only 5")
    anh.send(Server.replies.post(answer.id, filler(5)))

    second = sue.send(Server.questions.ask(id, "Rent?", true))
    _ = signed_in("ann").send(Server.answers.post(second, "I will cut the rent"))
    expect sue.send(Server.threads.one(id, second)).answers[0].rights.is_empty()
  })
}

test "a question and a name that were saved with direction characters read forward" with test_tabs {
  play(() => {
    id = upgraded(files)[0].id
    tab = signed_in("sue").open_tab("/elections/{id}")
    expect tab.texts(css(".question h3")) == ["Why is Bo live on stage?"]
    expect tab.texts(css(".skippers")) == ["Skipped by Zed Zulu, Ada Diaz, and Nguyễn Thế Anh"]
  })
}

test "an older ballot keeps its order if it's open, and is put in order if it isn't" {
  play(() => {
    [president, welfare] = upgraded(files) else panic("there are two")
    expect president.standings.map(it => it.name)
      == [" Zed Zulu", "Ada Diaz\u{202e}", "Ann Abara", "Nguyễn Thế Anh"]
    expect welfare.standings.map(it => it.name) == ["Ann Abara", "Nguyễn Thế Anh", " Zed Zulu"]

    officer = signed_in("admin")
    campaign.open(officer, welfare.id)
    kill()
    start(["DATA=old"])
    expect officer.send(Server.elections.one(welfare.id)).ballot == welfare.ballot
    expect officer.send(Server.elections.one(president.id)).ballot == president.ballot
  })
}
