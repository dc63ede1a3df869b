// These tests break each rule in `State.rules` on purpose. The mutations never do, so nothing else
// would notice if a rule were weakened or removed.

const noon = Moment.from_seconds(1_800_000_000)

fn sample_state() -> State {
  var sample = State {}
  sample.elections.insert("president", new_election())
  sample
}

fn new_election() -> Election {
  Election { title: "President", about: "", allowance: 10, closes_at: noon + 1h }
}

// Returns the name of the first rule that this edit of the sample breaks, or "" if it breaks none.
// Olive is the only officer.
fn broken_by(user_id: Str, make_edit: fn(edit State)) -> Text {
  role: Role = if user_id == "olive" { :officer } else { :student }
  before = sample_state()
  var after = copy before, tx = saved_state.fake_tx(user_id, noon, role.rank())
  make_edit(edit after)
  saved_state.run_rules(before, after, edit tx)
  if tx.broken_rule is some(rule) { "{rule.text()}" } else { "" }
}

test "only an officer can set someone else's name" {
  expect broken_by(each("ann", "olive"), db => db.names.put("ann", "Ann")) == ""
  expect broken_by("bo", db => db.names.put("ann", "Ann")).contains("someone else's name")
}

test "only an officer runs an election" {
  expect broken_by("olive", db => db.elections.put("next", new_election())) == ""
  expect broken_by("sue", db => db.elections.put("next", new_election()))
    .contains("only an officer")
}
