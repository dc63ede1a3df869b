// Setting up an election, and listing those that there are.
import calls { Edit }
import server/backend { Now, Staff, Tx, User }
import ../share/direction { in_typed_order }
import ../share/name_parts { Nameable }
import ./access
import ./closing_mail
import ./record
import ./replies
import ./rows { About, Allowance, Election, Title }
import ./standings { Standing }
import ./state { State }

// What an officer chooses about an election.
pub data Settings { title: Title, about: About, allowance: Allowance, closes_at: Moment }

pub type Phase = rows.Phase
pub type Part = access.Part

pub data Overview {
  key id: Text,
  settings: Settings,
  phase: Phase,
  replies_close_at: Moment,
  ballot: List<Nameable>,
  standings: List<Standing>,
}

// The page puts other texts in their typed order. These fill a form, which has to send back just
// what it was given. A title of nothing but direction characters would be left blank.
fn Settings.new(election: Election) -> Settings {
  Election { title, about, allowance, closes_at, .. } = election
  Settings {
    title: Title.of(in_typed_order(title)) else "Untitled",
    about: in_typed_order(about),
    allowance,
    closes_at,
  }
}

fn overview(db: State, now: Moment, id: Str) -> Overview {
  claim succeeds == (db.elections.row(id) is not none)
  claim if succeeds { result.id == id and is_true(result, db) }

  election = access.election(db, id)
  Overview {
    id,
    settings: Settings(election),
    phase: election.phase(now),
    replies_close_at: election.closes_at + rows.time_to_reply,
    ballot: election.nameables(),
    standings: standings.of(db, id, election),
  }
}

// Whether the figures that a voter sees are those that are saved.
spec fn is_true(shown: Overview, db: State) -> Bool {
  db.elections.row(shown.id) is some(election)
    and shown.settings.allowance == election.allowance
    and shown.ballot == election.nameables()
    and standings.are_true(shown.standings, db, shown.id, election)
}

// Those that have closed come last, and otherwise the newest is first.
export query list(_: User, db: State, now: Now) -> List<Overview> {
  claim succeeds and every shown in result { is_true(shown, db) }

  newest_first = db.elections.all().reversed().keys().map(id => overview(db, now, id))
  newest_first.sorted_by(it => it.phase is :closed)
}

export query one(_: User, db: State, now: Now, id: Text) -> Overview {
  claim succeeds == (db.elections.row(id) is not none)
  claim if succeeds { result.id == id and is_true(result, db) }

  overview(db, now, id)
}

// `replies_due` has the deadline of each free reply that they can still use, soonest first.
pub data Me { id: Text, part: Part, is_barred_from_asking: Bool, replies_due: List<Moment> }

export query me(user: User, db: State, now: Now, election_id: Text) -> Me {
  election = access.election(db, election_id)
  rights = replies.outstanding(db, election_id, election, user.id, now)
  Me {
    id: user.id,
    part: access.part_of(db, user, election_id),
    is_barred_from_asking: access.is_barred_from_asking(db, user, now),
    replies_due: rights.map(right => right.due_at(election)).sorted(),
  }
}

export mutation create(_: Staff, edit db: State, edit tx: Tx, settings: Settings) -> Text {
  Settings { title, about, allowance, closes_at } = settings
  check_closing_time(closes_at, tx.now)
  id = tx.new_id()
  db.elections.insert(id, Election { title, about, allowance, closes_at })
  id
}

export mutation change(
  _: Staff,
  edit db: State,
  edit tx: Tx,
  id: Text,
  settings: Edit<Settings>,
) -> Settings {
  saved = access.election_to_run(db, tx.user_id, id)
  Settings { title, about, allowance, closes_at } = settings.over(Settings(saved))
  if saved.has_opened and allowance != saved.allowance {
    fail calls.forbidden("The campaign has opened, so the allowance is fixed.")
  }

  changed = Election { ..saved, title, about, allowance, closes_at }
  if closes_at != saved.closes_at {
    if saved.has_opened and saved.closes_at <= tx.now {
      fail calls.forbidden("Answers have closed, and can't be reopened.")
    }

    check_closing_time(closes_at, tx.now)
    if saved.has_opened {
      check_notice(saved.closes_at, closes_at, tx.now)
      record.add(edit db, edit tx, id, :moved_closing(closes_at))
      closing_mail.queue(edit tx, id, changed)
    }
  }

  db.elections.put(id, changed)
  Settings(changed)
}

// For one that was set up by mistake. Nothing else refers to an election until it opens.
export mutation discard(_: Staff, edit db: State, edit tx: Tx, id: Text) {
  _ = access.election_to_prepare(db, tx.user_id, id)
  db.elections.remove(id)
}

// A time that's further off is almost surely a mistyped year.
const longest_campaign = 24h * 366

fn check_closing_time(closes_at: Moment, now: Moment) {
  if closes_at <= now {
    fail calls.invalid("That closing time has already passed.", field: "closes_at")
  }

  if closes_at > now + longest_campaign {
    fail calls.invalid("Choose a closing time within the next year.", field: "closes_at")
  }
}

// A candidate who is saving their words needs time to spend them.
const least_notice = 24h

fn check_notice(was: Moment, closes_at: Moment, now: Moment) {
  if closes_at < was and closes_at < now + least_notice {
    fail calls.invalid(
      "The closing time can be brought forward only to at least 24 hours from now.",
      field: "closes_at",
    )
  }
}
