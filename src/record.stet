// The public record of what the officers have done in an election.
import server/backend { Tx, User }
import ./account
import ./rows { Ruling }
import ./state { State }

pub type Decision = rows.Decision

pub fn add(edit db: State, edit tx: Tx, election_id: Str, decision: Decision) {
  ruling = Ruling { officer_id: tx.user_id, made_at: tx.now, decision }
  db.rulings.insert((election_id, tx.new_id()), ruling)
}

pub data ShownRuling { key id: Text, officer: Text, made_at: Moment, decision: Decision }

// The newest is first.
export query list(_: User, db: State, election_id: Text) -> List<ShownRuling> {
  db.rulings.all().under(election_id).reversed().map(row => {
    Ruling { officer_id, made_at, decision } = row.value()
    ShownRuling { id: row.key().1, officer: account.name_of(db, officer_id), made_at, decision }
  })
}
