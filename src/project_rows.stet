// The rows that a table keeps under one project. The claims let a proof compare what a query reads
// with what's saved, however many rows there are.
import server/store

pub type Rows<K: store.SavedKey, V: Copy + Owned, By: store.Indexes<(Text, K), V>> =
  store.Table<(Text, K), V, store.InMemory, By>

// Each row with its key, in the order of those keys.
pub spec fn saved_under<K: store.SavedKey, V: Copy + Owned, By: store.Indexes<(Text, K), V>>(
  table: Rows<K, V, By>,
  id: Str,
) -> [((Text, K), V)] {
  opaque

  claim every (key, row) in result { key.0 == id and identical(table.row(key), some(row)) }
  claim every key: K {
    if table.row((id, key)) is not none {
      any entry in result { entry.0 == (id, key) }
    }
  }

  claim result.strictly_sorted((a, b) => a.0 < b.0)

  table.entries().filter(((key, _)) => key.0 == id)
}

pub fn under<K: store.SavedKey, V: Copy + Owned, By: store.Indexes<(Text, K), V>>(
  table: Rows<K, V, By>,
  id: Str,
) -> List<((Text, K), V)> {
  claim identical(result, saved_under(table, id))

  rows = table.all().under(id).to_list()
  prove rows.strictly_sorted((a, b) => a.0 < b.0)
  spec saved = saved_under(table, id)
  prove every row in rows { row.0.0 == id and table.row((id, row.0.1)) is not none }
  prove every row in rows {
    any other in saved { other.0 == row.0 }
  }

  prove every row in rows {
    any other in saved { identical(other, row) }
  }

  prove every row in saved {
    any other in rows { other.0 == row.0 }
  }

  prove every row in saved {
    any other in rows { identical(other, row) }
  }

  proof same_members_sorted(rows, saved, (a, b) => a.0 < b.0)
  rows
}

// Whether two tables have the same rows under this project, and so the same number of them.
pub spec fn agree<K: store.SavedKey, V: Copy + Owned, By: store.Indexes<(Text, K), V>>(
  a: Rows<K, V, By>,
  b: Rows<K, V, By>,
  id: Str,
) -> Bool {
  every key: K { identical(a.row((id, key)), b.row((id, key))) }
    and a.count_in(:under(id)) == b.count_in(:under(id))
}

pub proof fn lists_agree<K: store.SavedKey, V: Copy + Owned, By: store.Indexes<(Text, K), V>>(
  a: Rows<K, V, By>,
  b: Rows<K, V, By>,
  id: Str,
) {
  require agree(a, b, id)
  claim identical(saved_under(a, id), saved_under(b, id))

  (in_a, in_b) = (saved_under(a, id), saved_under(b, id))
  prove every row in in_a { row.0.0 == id and b.row((id, row.0.1)) is not none }
  prove every row in in_a {
    any other in in_b { other.0 == row.0 }
  }

  prove every row in in_a {
    any other in in_b { identical(other, row) }
  }

  prove every row in in_b { row.0.0 == id and a.row((id, row.0.1)) is not none }
  prove every row in in_b {
    any other in in_a { other.0 == row.0 }
  }

  prove every row in in_b {
    any other in in_a { identical(other, row) }
  }

  same_members_sorted(in_a, in_b, (x, y) => x.0 < y.0)
}
