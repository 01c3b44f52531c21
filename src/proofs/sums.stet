// A table's own `sum` can't see the rows' keys. This lemma is for a sum that can.

pub proof fn sum_after_put<K: Key, V: Copy + Owned>(
  before: SpecMap<K, V>,
  after: SpecMap<K, V>,
  key: K,
  amount: fn(MapEntry<K, V>) -> Int,
) {
  require every other: K {
    other == key or identical(after.get(other), before.get(other))
  }

  claim after.entry_list().sum(amount) - amount_at(after, key, amount)
    == before.entry_list().sum(amount) - amount_at(before, key, amount)

  same_rows_same_sum(before.without(key), after.without(key), amount)
}

pub spec fn amount_at<K: Key, V: Copy + Owned>(
  rows: SpecMap<K, V>,
  key: K,
  amount: fn(MapEntry<K, V>) -> Int,
) -> Int {
  if rows.get(key) is some(value) { amount(MapEntry { key, value }) } else { 0 }
}

proof fn same_rows_same_sum<K: Key, V: Copy + Owned>(
  one: SpecMap<K, V>,
  other: SpecMap<K, V>,
  amount: fn(MapEntry<K, V>) -> Int,
) {
  require every key: K { identical(one.get(key), other.get(key)) }
  claim one.entry_list().sum(amount) == other.entry_list().sum(amount)
  decreases one.size()

  if one.entry_list().first() is some(row) {
    same_rows_same_sum(one.without(row.key), other.without(row.key), amount)
  }
}
