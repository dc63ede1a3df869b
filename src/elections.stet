// Setting up an election, and listing those that there are.
import calls
import server/backend { Staff, Tx, User }
import ./rows { About, Allowance, Election, Title }
import ./state { State }

// What an officer chooses about an election.
pub data Settings { title: Title, about: About, allowance: Allowance, closes_at: Moment }

pub data Overview { key id: Text, settings: Settings }

fn Settings.new(election: Election) -> Settings {
  Election { title, about, allowance, closes_at, .. } = election
  Settings { title, about, allowance, closes_at }
}

// The newest is first.
export query list(_: User, db: State) -> List<Overview> {
  db.elections.all()
    .reversed()
    .map(row => Overview { id: row.key(), settings: Settings(row.value()) })
}

export mutation create(_: Staff, edit db: State, edit tx: Tx, settings: Settings) -> Text {
  Settings { title, about, allowance, closes_at } = settings
  check_closing_time(closes_at, tx.now)
  id = tx.new_id()
  db.elections.insert(id, Election { title, about, allowance, closes_at })
  id
}

// A time that's further off is almost surely a mistyped year.
const longest_campaign = 24h * 366

fn check_closing_time(closes_at: Moment, now: Moment) {
  if closes_at <= now {
    fail calls.invalid("That closing time has already passed.", field: "closes_at")
  }

  if closes_at > now + longest_campaign {
    fail calls.invalid("Choose a closing time within the next year.", field: "closes_at")
  }
}
