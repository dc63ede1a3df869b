// Opens data that was saved before capitals split words, grants had a day, or tries were limited.
// A scene on that version wrote the files in before_capitals/, and stopped on March 3 at 11:59.
//
// In President, which closes on the 8th, Ann answered "Rent?" with "WeWillCutTheRentAndFixTheGym",
// and Bo was granted a reply. She answered "Gym?" with "Bo" and deleted it, five times. In Welfare,
// which closed on the 2nd, she asked "Buses?", Cy answered, and Bo was granted a reply at 11:58.
import server/scenarios
import ./answers
import ./campaign { Campaign, filler, march }
import ./main { play }
import ./threads { ShownAnswer }
import ./upgrading { resumed, upgraded }

with scenarios

const files = embed "before_capitals/"
const restarted_at = march(3) + 1m

fn first_answer(race: Campaign) -> ShownAnswer {
  race.officer.send(Server.threads.one(race.id, race.questions()[0].id)).answers[0]
}

test "an old answer keeps its price, which limits a reply and isn't refunded" {
  play(() => {
    race = resumed(upgraded(files, at: restarted_at)[0])
    slogan = first_answer(race)
    expect slogan.post.text == "WeWillCutTheRentAndFixTheGym" and slogan.post.words == 2
    expect race.standings() == ["Ann 93 1 1", "Bo 100 0 2", "Cy 100 0 2"]
    expect race.bo.reply(slogan.id, filler(3)) fails e and e.message.contains("had only 2")
    race.bo.reply(slogan.id, filler(2))
    race.ann.client.send(Server.answers.delete(slogan.id))
    expect race.standings()[0] == "Ann 93 0 2"
  })
}

test "five old answers to a question all stay with their replies, and a sixth is refused" {
  play(() => {
    race = resumed(upgraded(files, at: restarted_at)[0])
    gym = race.questions()[1].id
    expect race.rights(gym) == List.filled(5, Text("Bo: unused"))
    expect race.ann.answer(gym, "Bo") fails e and e.message.contains("which is the most")
  })
}

test "an old grant keeps its deadline, and a candidate's old question stays" {
  play(() => {
    welfare = resumed(upgraded(files, at: restarted_at)[1])
    expect welfare.questions().map(it => (it.text, it.asker)) == [("Buses?", "ann")]
    hint = first_answer(welfare)
    expect hint.rights.map(it => (it.due_at, it.may_still_come)) == [(march(3), false)]
    expect welfare.bo.reply(hint.id, "No") fails e and e.message == "Free replies have closed."
  })
}
