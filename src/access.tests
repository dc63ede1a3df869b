import server/access_test { Customer }
import server/scenarios { Reply, TestClient, anonymous }
import server/two_worlds
import ./account { joined, signed_in }
import ./answers
import ./appeals
import ./campaign { nominate, opened, president }
import ./elections
import ./main { play }
import ./people { invited }
import ./questions

// This fails if a user can see or change what's another's, or use what's only for staff. It finds
// each export by itself. Whatever the forum is meant to share is listed here.
test "each route keeps users apart" with scenarios {
  set_time_limit(5m)
  access_test.run(play, set_up_users, [
    :shared("/_calls/account/join"),
    :shared("/_calls/reset/*"),
    :shared_reply("/_calls/elections/list"),
    :shared("/_calls/elections/one"),
    :shared("/_calls/elections/me"),
    :shared("/_calls/threads/one"),
    :shared("/_calls/profiles/one"),
    :shared("/_calls/record/list"),
    :shared_input("/_calls/appeals/waiting", "election_id"),  // Every election is public.
    :shared("/_calls/questions/list"),
    :shared("/_calls/questions/ask"),
    :shared("/_calls/questions/set_backed"),
  ])
}

// The test above lets a `:shared` route send anything. This one plays a scene twice, changing only
// a secret, and fails if any route then sends an outsider something different.
test "only staff can tell what a member's email address is" with scenarios {
  set_time_limit(5m)
  two_worlds.run(play, worlds => {
    (admin, (bo, _)) = (signed_in("admin"), invited("bo"))
    _ = worlds.secretly_either(
      owner: admin,
      outsiders: [bo, anonymous()],
      () => admin.post_call(Server.people.invite("Ann", "ann@example.com", :student)),
      () => admin.post_call(Server.people.invite("Ann", "amy@example.com", :student)),
    )
  })
}

test "nobody can tell who asked an unsigned question, or who backed it" with scenarios {
  set_time_limit(5m)
  two_worlds.run(play, worlds => {
    (race, sue, tom) = (opened(), joined("sue"), joined("tom"))
    _ = worlds.secretly_either(
      owner: sue,
      outsiders: [copy race.officer, copy race.ann.client],
      () => ask_and_back(sue, race.id),
      () => ask_and_back(tom, race.id),
    )
  })
}

fn ask_and_back(student: TestClient, election_id: Str) -> Reply {
  id = student.send(Server.questions.ask(election_id, "Rent?", false))
  student.post_call(Server.questions.set_backed(id, true))
}

test "a voter or an unnamed rival can't tell what a deleted answer said" with scenarios {
  set_time_limit(5m)
  two_worlds.run(play, worlds => {
    (race, sue) = (opened(), joined("sue"))
    (ann, rent) = (race.ann, race.ask())
    _ = worlds.secretly_either(
      owner: ann.client,
      outsiders: [sue, copy race.cy.client],
      () => ann.client.post_call(Server.answers.delete(ann.answer(rent, "Bo stole the mugs"))),
      () => ann.client.post_call(Server.answers.delete(ann.answer(rent, "Bo broke the urn"))),
    )
  })
}

test "only the officers can tell that a rival has appealed" with scenarios {
  set_time_limit(5m)
  two_worlds.run(play, worlds => {
    (race, sue) = (opened(), joined("sue"))
    attack = race.ann.answer(race.ask(), "Some people lie")
    _ = worlds.secretly(
      owner: race.bo.client,
      outsiders: [sue, copy race.ann.client, copy race.cy.client],
      () => race.bo.client.post_call(Server.appeals.make(attack, "She means me")),
    )
  })
}

// List what a lower role may use after `except`, so that a route that's added later is refused too.
const only_for_admins = """
  /_calls/people/* except /_calls/people/list /_calls/people/invite /_calls/people/withdraw
  /_calls/people/set_disabled
  """

// This is called for each of two users, on one server. If the test can't make an export work, it
// prints a line to add here, and a release waits for that.
fn set_up_users(name: Str) -> Customer {
  (user, signed_out, admin) = (joined(name), joined("old-{name}"), signed_in("admin"))
  expect signed_out.post("/_calls/sign_out", "").status() == 204
  ((clerk, _), (leaver, leaver_id)) =
    (invited("clerk-{name}", :officer), invited("left-{name}", :officer))
  election_id = admin.send(Server.elections.create(president()))
  runner = nominate(admin, election_id, "runner-{name}", "Runner")
  rival = nominate(admin, election_id, "rival-{name}", "Rival")
  campaign.open(admin, election_id)
  asked = List.filled_by(3, _ => user.send(Server.questions.ask(election_id, "Why?", true)))
  hints = asked.map(id => runner.answer(id, "Because"))
  rival.client.send(Server.appeals.make(hints[0], "That's me, says {name}"))
  attacks = asked[..2].map(id => rival.answer(id, "Runner is wrong"))
  runner.reply(attacks[0], "No")
  Customer {
    people: [rival.client, runner.client, user],
    staff: [copy admin, copy clerk],  // They may see every user's data.
    staff_only: [
      "/_calls/people/*", "/_calls/ballot/*", "/_calls/elections/create",
      "/_calls/elections/change", "/_calls/elections/discard", "/_calls/questions/remove",
      "/_calls/replies/grant", "/_calls/appeals/decline",
    ],
    refused: [(signed_out, "/_calls/account/my_name"), (clerk, only_for_admins)],
    leavers: [(leaver, admin.new_call(Server.people.set_disabled(leaver_id, true)))],
  }
}
