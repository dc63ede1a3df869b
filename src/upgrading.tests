// What the tests of older data share. Each folder before_…/ has the files that a scene saved on the
// last version before that change.
import server/scenarios { start, write_file }
import ./account { signed_in }
import ./campaign { Campaign, Runner, march, wait_until }
import ./elections { Overview }
import ./people { id_of }

// Starts this version on an older one's files, and returns the elections as they're listed.
pub fn upgraded(files: [(Str, [u8])], at: Moment = march(2)) -> List<Overview> {
  wait_until(at)
  for (name, contents) in files { write_file("old/{name}", contents) }
  start(["DATA=old"])
  signed_in("admin").send(Server.elections.list())
}

// Signs in the officer and the candidates of an older election that began as `prepared` does.
pub fn resumed(election: Overview) -> Campaign {
  officer = signed_in("admin")
  Campaign {
    id: election.id,
    officer,
    ann: Runner { client: signed_in("ann"), id: id_of(officer, "ann"), name: "Ann Abara" },
    bo: Runner { client: signed_in("bo"), id: id_of(officer, "bo"), name: "Bo Berg" },
    cy: Runner { client: signed_in("cy"), id: id_of(officer, "cy"), name: "Cy Cole" },
  }
}
