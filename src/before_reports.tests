// Opens data that was saved before posts could be reported or taken down. A scene on that version
// wrote the files in before_reports/, on the morning of March 1.
//
// It began as `abused` does. Then Bo replied "Ann is a liar", Cy appealed, Ann deleted her answer,
// and Cy answered "Build more halls".
import server/scenarios { checkpoint, start, write_file }
import ./account { signed_in }
import ./appeals
import ./campaign { Campaign, Runner, mails_to, march, slur, wait_until }
import ./elections
import ./main { play }
import ./people { id_of }
import ./reports { report }
import ./rows { PostId }

with scenarios

const files = embed "before_reports/"

// Returns the election, and the id of Ann's answer.
fn upgraded() -> (Campaign, Text) {
  wait_until(march(2))
  for (name, contents) in files { write_file("old/{name}", contents) }
  start(["DATA=old"])
  officer = signed_in("admin")
  runners = [("ann", "Ann Abara"), ("bo", "Bo Berg"), ("cy", "Cy Cole")].map(
    ((login, name)) => Runner { client: signed_in(login), id: id_of(officer, login), name }
  )
  [ann, bo, cy] = runners else panic("there are three")
  id = officer.send(Server.elections.list())[0].id
  (Campaign { id, officer, ann, bo, cy }, officer.send(Server.appeals.waiting(id))[0].answer.id)
}

test "it opens with everyone's words, and sends no mail about the appeal that was waiting" {
  play(() => {
    since = checkpoint()
    (race, _) = upgraded()
    expect race.standings() == ["Ann 91 0 1", "Bo 100 0 1", "Cy 97 1 0"]
    expect race.officer.send(Server.appeals.waiting(race.id))[0].answer.deleted_text == slur
    expect mails_to(["admin", "olive"], since) == [0, 0]
  })
}

test "an old reply can be reported, taken down and put back, and an old deleted answer can't" {
  play(() => {
    ((race, attack), sue) = (upgraded(), signed_in("sue"))
    (reply, rent) = (PostId.reply(attack, race.bo.id), race.questions()[0].id)
    report(sue, :post(reply), "Rude")
    expect race.desk() == ["Ann is a liar sue: Rude"]
    race.take_down(reply)
    expect race.rights(rent) == ["Bo: taken down"]
    race.put_back(reply)
    expect race.rights(rent) == ["Bo: Ann is a liar"]

    expect report(sue, :post(:answer(attack))) fails e and e.message.contains("has left the page")
    expect race.take_down(:answer(attack)) fails e and e.message.contains("already left the page")
    expect race.put_back(:answer(attack)) fails e and e.message.contains("has deleted it")
    expect race.standings() == ["Ann 91 0 1", "Bo 100 0 1", "Cy 97 1 0"]
  })
}
