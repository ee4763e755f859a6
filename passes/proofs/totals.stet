// Lemmas for totals.stet.

part of totals

proof fn total_by_indexes<K: Key + Copy>(keys: [K?], amounts: [Int], key: K) {
  claim amount_at(amounts, indexes_of(keys, key)) == total_for(keys, amounts, key)

  if keys.size > 0 { total_by_indexes(keys[..keys.size - 1], amounts, key) }
}
