// What each of the rules in state.stet means. They look only at the rows that a change has touched,
// so they stay cheap as the tables grow. In `all_changes`, a row is none before it's added and
// after it's removed.
import ./roles { Role }
import ./state { State }

// One transaction: the data before and after it, and who made it when.
pub data Change { before: read State, after: read State, user_id: Text, role: Int, now: Moment }

fn Change.is_by_officer(self) -> Bool { @role >= Role.officer.rank() }

pub fn Change.keeps_names(self) -> Bool {
  @is_by_officer() or @after.names.all_changes(@before.names, (id, _, _) => id == @user_id)
}

// ## Elections

pub fn Change.leaves_elections_to_officers(self) -> Bool {
  @after.elections.all_changes(@before.elections, (_, _, _) => @is_by_officer())
}
