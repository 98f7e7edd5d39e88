// Reads the rows of a stored table that pass a test, without holding the others.
import server/store

// The rows about one engineer or one report that `keep` is true of.
pub fn rows_under<V: Copy + Owned>(
  table: store.Table<(Text, Text), V>,
  owner: Str,
  keep: pure fn(V) -> Bool,
) -> List<((Text, Text), V)> {
  spec kept = table.entries().filter(row => keep(row.1))
  claim identical(result, kept.filter(row => row.0.0 == owner))

  rows = kept_rows(table.all().under(owner), keep)
  prove every row in rows { row.0.0 == owner }
  prove kept.strictly_sorted((a, b) => a.0 < b.0)
  proof same_members_sorted(rows, kept.filter(row => row.0.0 == owner), (a, b) => a.0 < b.0)
  rows
}

// The same, without their keys.
pub fn values_under<V: Copy + Owned>(
  table: store.Table<(Text, Text), V>,
  owner: Str,
  keep: pure fn(V) -> Bool,
) -> List<V> {
  spec kept = table.entries().filter(row => keep(row.1))
  claim identical(result, kept.filter(row => row.0.0 == owner).map(row => row.1))

  rows_under(table, owner, keep).map(row => row.1)
}

// The rows of a walk that `keep` is true of. It holds no others, so that a question about the past
// takes the same memory however much has been recorded since.
pub fn kept_rows<K: store.SavedKey, V: Copy + Owned>(
  take walk: store.Iter<K, V>,
  keep: pure fn(V) -> Bool,
) -> List<(K, V)> {
  proved require identical(walk.plan, store.WalkPlan { rows: walk.rows_left(), is_exact: true })

  spec rows = (old walk).rows_left()
  claim result.strictly_sorted((a, b) => a.0 < b.0)
  claim every (key, value) in result { identical(rows.get(key), some(value)) and keep(value) }
  claim every key: K {
    if rows.get(key) is some(value) and keep(value) {
      any row in result { row.0 == key }
    }
  }

  var kept = List<(K, V)>()
  for row in take walk {
    invariant every done in kept {
      every key: K {
        if _rest.rows_left().get(key) is not none { done.0 < key }
      }
    }

    invariant every key: K {
      if rows.get(key) is some(value) and keep(value) and _rest.rows_left().get(key) is none {
        any done in kept { done.0 == key }
      }
    }

    value = row.value()
    if keep(value) { kept.push((row.key(), value)) }
  }

  kept
}
