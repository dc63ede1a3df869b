// Opens data that was saved before posts could be reported or taken down. A scene on that version
// wrote the files in before_reports/, on the morning of March 1.
//
// It began as `abused` does. Then Bo replied "Ann is a liar", Cy appealed, Ann deleted her answer,
// and Cy answered "Build more halls".
import server/scenarios { checkpoint }
import ./account { signed_in }
import ./appeals
import ./campaign { mails_to, slur }
import ./main { play }
import ./reports { report }
import ./rows { PostId }
import ./upgrading { resumed, upgraded }

with scenarios

const files = embed "before_reports/"

test "it opens with everyone's words, and sends no mail about the appeal that was waiting" {
  play(() => {
    since = checkpoint()
    race = resumed(upgraded(files)[0])
    expect race.standings() == ["Ann 91 0 1", "Bo 100 0 1", "Cy 97 1 0"]
    expect race.officer.send(Server.appeals.waiting(race.id))[0].answer.deleted_text == slur
    expect mails_to(["admin", "olive"], since) == [0, 0]
  })
}

test "an old reply can be reported, taken down and put back, and an old deleted answer can't" {
  play(() => {
    (race, sue) = (resumed(upgraded(files)[0]), signed_in("sue"))
    attack = race.officer.send(Server.appeals.waiting(race.id))[0].answer.id
    (reply, rent) = (PostId.reply(attack, race.bo.id), race.questions()[0].id)
    report(sue, :post(reply), "Rude")
    expect race.desk() == ["Ann is a liar sue: Rude"]
    race.take_down(reply)
    expect race.rights(rent) == ["Bo: taken down"]
    race.put_back(reply)
    expect race.rights(rent) == ["Bo: Ann is a liar"]

    expect report(sue, :post(:answer(attack))) fails e and e.message.contains("has left the page")
    expect race.take_down(:answer(attack)) fails e and e.message.contains("already left the page")
    expect race.put_back(:answer(attack)) fails e and e.message.contains("has deleted it")
    expect race.standings() == ["Ann 91 0 1", "Bo 100 0 1", "Cy 97 1 0"]
  })
}
