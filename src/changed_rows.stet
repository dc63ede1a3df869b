// Questions that the rules ask about one table, as it was before a change and as it is after. Each
// reads only the rows that the change touched.
import server/store { InMemory, Indexes, SavedKey, Table }

pub fn is_unchanged<K: SavedKey, V: Copy + Owned + Equal, By: Indexes<K, V>>(
  before: Table<K, V, InMemory, By>,
  after: Table<K, V, InMemory, By>,
) -> Bool {
  after.all_changes(before, (_, _, _) => false)
}

// Whether `rule` is true of each row that was added.
pub fn all_new_rows<K: SavedKey, V: Copy + Owned + Equal, By: Indexes<K, V>>(
  before: Table<K, V, InMemory, By>,
  after: Table<K, V, InMemory, By>,
  rule: fn(K, V) -> Bool,
) -> Bool {
  after.all_changes(before, (key, old_row, new_row) => {
    if old_row is not none { return true }
    row = new_row else return true
    rule(key, row)
  })
}

// Whether `is_wanted` is true of some row that was added.
pub fn any_new_row<K: SavedKey, V: Copy + Owned + Equal, By: Indexes<K, V>>(
  before: Table<K, V, InMemory, By>,
  after: Table<K, V, InMemory, By>,
  is_wanted: fn(K, V) -> Bool,
) -> Bool {
  not all_new_rows(before, after, (key, row) => not is_wanted(key, row))
}
