import server/access_test { Customer }
import server/request_search
import server/scenarios { Reply, TestClient, anonymous, checkpoint }
import server/two_worlds
import ./account { joined, mailed_code, signed_in }
import ./answers
import ./appeals
import ./ballot
import ./campaign { Campaign, nominate, opened, president, terms }
import ./elections
import ./main { play }
import ./people { id_of, invited }
import ./questions
import ./reset
import ./roles { Role }
import ./rows { Subject }
import ./takedowns
import ./reports
import ./profiles
import ./threads

// This fails if a user can see or change what's another's, or use what's only for staff. It finds
// each export by itself. Whatever the forum is meant to share is listed here.
test "each route keeps users apart" with scenarios {
  set_time_limit(5m)
  access_test.run(play, set_up_users, [
    :shared("/_calls/account/join"),
    :shared("/_calls/reset/*"),
    :shared_reply("/_calls/elections/list"),
    :shared("/_calls/elections/one"),
    :shared("/_calls/elections/me"),
    :shared("/_calls/threads/one"),
    :shared("/_calls/profiles/one"),
    :shared("/_calls/record/list"),
    :shared_input("/_calls/appeals/waiting", "election_id"),  // Every election is public.
    :shared_input("/_calls/desk/entries", "election_id"),
    :shared_input("/_calls/desk/count", "election_id"),
    :shared("/_calls/questions/list"),
    :shared("/_calls/questions/ask"),
    :shared("/_calls/questions/set_backed"),
    :shared("/_calls/reports/make"),
  ])
}

// The test above lets a `:shared` route send anything. This one plays a scene twice, changing only
// a secret, and fails if any route then sends an outsider something different.
test "only staff can tell what a member's email address is" with scenarios {
  set_time_limit(5m)
  two_worlds.run(play, worlds => {
    (admin, (bo, bo_id)) = (signed_in("admin"), invited("bo"))
    election_id = admin.send(Server.elections.create(president()))
    admin.send(Server.ballot.add(election_id, bo_id, none, ""))
    _ = worlds.secretly_either(
      owner: admin,
      outsiders: [copy bo, anonymous()],
      () => admin.post_call(Server.people.invite("Ann", "ann@example.com", :student)),
      () => admin.post_call(Server.people.invite("Ann", "amy@example.com", :student)),
    )
    opening = Server.ballot.open(election_id, terms(admin, election_id))
    for outsider in [bo, anonymous()] {
      _ = outsider.post_call(opening)
      _ = outsider.post_call(Server.profiles.one(election_id, bo_id))
      _ = outsider.post_call(Server.ballot.suggest(election_id, "ann@"))
    }
  })
}

test "nobody can tell who asked an unsigned question, or who backed it" with scenarios {
  set_time_limit(5m)
  is_reworded = each(false, true)
  two_worlds.run(play, worlds => {
    (race, sue, tom) = (opened(), joined("sue"), joined("tom"))
    _ = worlds.secretly_either(
      owner: sue,
      outsiders: [copy race.officer, copy race.ann.client],
      () => ask_and_back(sue, race.id, is_reworded),
      () => ask_and_back(tom, race.id, is_reworded),
    )
    race.officer.send(Server.people.invite("sue", "gone@example.com", :student))
    withdrawing = Server.people.withdraw(id_of(race.officer, "gone"))
    expect race.ann.client.post_call(withdrawing).status() == 403
    race.officer.send(withdrawing)
    use_a_link(race.officer, [copy race.officer, copy race.ann.client])
  })
}

// two_worlds can't make up a mailed code, so the outsiders try a real one. It works for the first.
fn use_a_link(officer: TestClient, outsiders: [TestClient]) {
  since = checkpoint()
  officer.send(Server.people.invite("sue", "new@example.com", :student))
  setting = Server.reset.set_password(mailed_code("new", since), "a-password")
  for i, outsider in outsiders {
    expect (outsider.post_call(setting).status() == 200) == (i == 0)
  }
}

fn ask_and_back(student: TestClient, election_id: Str, is_reworded: Bool) -> Reply {
  id = student.send(Server.questions.ask(election_id, "Rent?", false))
  if is_reworded { student.send(Server.questions.reword(id, "Rents?")) }
  student.post_call(Server.questions.set_backed(id, true))
}

test "a voter or an unnamed rival can't tell what a deleted answer said" with scenarios {
  set_time_limit(5m)
  two_worlds.run(play, worlds => {
    (race, sue) = (opened(), joined("sue"))
    (ann, rent) = (race.ann, race.ask())
    _ = worlds.secretly_either(
      owner: ann.client,
      outsiders: [copy sue, copy race.cy.client],
      () => ann.client.post_call(Server.answers.delete(ann.answer(rent, "Bo stole the mugs"))),
      () => ann.client.post_call(Server.answers.delete(ann.answer(rent, "Bo broke the urn"))),
    )
    use_a_link(race.officer, [sue, copy race.cy.client])
  })
}

test "only the officers can tell that a rival has appealed" with scenarios {
  set_time_limit(5m)
  two_worlds.run(play, worlds => {
    (race, sue) = (opened(), joined("sue"))
    attack = race.ann.answer(race.ask(), "Some people lie")
    _ = worlds.secretly(
      owner: race.bo.client,
      outsiders: [copy sue, copy race.ann.client, copy race.cy.client],
      () => race.bo.client.post_call(Server.appeals.make(attack, "She means me")),
    )
    use_a_link(race.officer, [sue, copy race.ann.client, copy race.cy.client])
  })
}

test "a voter or an unnamed rival can't tell what a taken-down answer or reply said"
    with scenarios {
  set_time_limit(5m)
  two_worlds.run(play, worlds => {
    (race, sue) = (opened(), joined("sue"))
    rent = race.ask()
    _ = worlds.secretly_either(
      owner: race.bo.client,
      outsiders: [copy sue, copy race.cy.client],
      () => post_and_take_down(race, rent, "Bo stole the mugs", "Ann did"),
      () => post_and_take_down(race, rent, "Bo broke the urn", "Not so"),
    )
    use_a_link(race.officer, [sue, copy race.cy.client])
  })
}

fn post_and_take_down(race: Campaign, question_id: Str, answer: Str, reply: Str) -> Reply {
  attack = race.ann.answer(question_id, answer)
  race.bo.reply(attack, reply)
  race.take_down(:answer(attack))
  race.officer.post_call(Server.takedowns.take_down(:reply(attack, race.bo.id), "Rude"))
}

test "only the officers can tell that someone has reported a post" with scenarios {
  set_time_limit(5m)
  two_worlds.run(play, worlds => {
    (race, sue, tom) = (opened(), joined("sue"), joined("tom"))
    rent = tom.send(Server.questions.ask(race.id, "Rent?", true))
    attack = race.ann.answer(rent, "Some people lie")
    _ = worlds.secretly(owner: sue, outsiders: [copy tom, copy race.ann.client], () => {
      sue.send(Server.reports.make(:question(rent), "Spam"))
      race.dismiss()
      sue.post_call(Server.reports.make(:post(:answer(attack)), "Rude"))
    })

    for outsider in [copy tom, copy race.ann.client] {
      _ = outsider.send(Server.threads.one(race.id, rent))
      _ = outsider.send(Server.profiles.one(race.id, race.ann.id))
      _ = outsider.post_call(Server.ballot.suggest(race.id, "sue"))
    }

    use_a_link(race.officer, [tom, copy race.ann.client])
  })
}

// List what a lower role may use after `except`, so that a route that's added later is refused too.
const only_for_admins = """
  /_calls/people/* except /_calls/people/list /_calls/people/invite /_calls/people/withdraw
  /_calls/people/set_disabled
  """

// This is called for each of two users, on one server. If the test can't make an export work, it
// prints a line to add here, and a release waits for that.
fn set_up_users(name: Str) -> Customer {
  (user, signed_out, admin) = (joined(name), joined("old-{name}"), signed_in("admin"))
  expect signed_out.post("/_calls/sign_out", "").status() == 204
  ((clerk, _), (leaver, leaver_id)) =
    (invited("clerk-{name}", :officer), invited("left-{name}", :officer))
  (_, riser_id) = invited("riser-{name}")
  for role in [Role.officer, :admin, :student] {
    admin.send(Server.people.set_role(riser_id, role))
  }

  election_id = admin.send(Server.elections.create(president()))
  runner = nominate(admin, election_id, "runner-{name}", "Runner")
  rival = nominate(admin, election_id, "rival-{name}", "Rival")
  campaign.open(admin, election_id)
  asked = List.filled_by(3, _ => user.send(Server.questions.ask(election_id, "Why?", true)))
  hints = asked.map(id => runner.answer(id, "Because"))
  rival.client.send(Server.appeals.make(hints[0], "That's me, says {name}"))
  attacks = asked[..2].map(id => rival.answer(id, "Runner is wrong"))
  runner.reply(attacks[0], "No")
  unanswered = List.filled_by(2, _ => user.send(Server.questions.ask(election_id, "Hw?", true)))
  user.send(Server.questions.reword(unanswered[0], "How?"))
  admin.send(Server.takedowns.take_down(:reply(attacks[0], runner.id), "Rude"))
  admin.send(Server.takedowns.put_back(:reply(attacks[0], runner.id), "Fair"))
  admin.send(Server.takedowns.take_down(:answer(hints[1]), "Rude"))
  for subject in [
    Subject.question(asked[0]),
    :post(:answer(hints[0])),
    :post(:reply(attacks[0], runner.id)),
  ] {
    user.send(Server.reports.make(subject, "That's abuse, says {name}"))
  }

  // A strike needs a ballot that stays unopened.
  next_id = admin.send(Server.elections.create(president()))
  admin.send(Server.ballot.add(next_id, rival.id, "Rival", ""))
  admin.send(Server.ballot.set_struck(next_id, rival.id, "Rival", true))

  Customer {
    people: [rival.client, runner.client, user],
    staff: [copy admin, copy clerk],  // They may see every user's data.
    staff_only: [
      "/_calls/people/*", "/_calls/ballot/*", "/_calls/elections/create",
      "/_calls/elections/change", "/_calls/elections/discard", "/_calls/questions/remove",
      "/_calls/replies/grant", "/_calls/appeals/decline", "/_calls/takedowns/*",
      "/_calls/desk/dismiss",
    ],
    refused: [(signed_out, "/_calls/account/my_name"), (clerk, only_for_admins)],
    leavers: [(leaver, admin.new_call(Server.people.set_disabled(leaver_id, true)))],
  }
}

// The rules are proved, so this is for the one that's only guarded, and for panics.
test "no request breaks a rule or gets a 500" (seed: request_search.Seed) with scenarios {
  set_time_limit(5m)

  // These are sent too, but are always refused, since the search has no open invitation or link.
  never_saved: [Str] = ["POST /_calls/people/withdraw", "POST /_calls/reset/set_password"]
  request_search.run(play, seed, set_up_users, except: never_saved)
}
