// Lemmas for reasons.stet.

part of reasons

// What `reason_for` makes of a key's cluster is what `miss_for` makes of all the keys.
proof fn reasons_are_true<K: Key + Copy>(
  keys: Keys<K>,
  key: K,
  same_key: Cluster,
  had: HadCandidates,
  apart_indexes: apart.Indexes,
) {
  require had.left.size == keys.left.size and had.right.size == keys.right.size
  require keys.has_members(key, same_key)
  claim every left in same_key.left {
    as_outcome(
      reason_for(same_key.right, had.left[left], right => apart_indexes.has((left, right)))
    ) == left_miss(keys, had, apart_indexes, left)
  }

  claim every right in same_key.right {
    as_outcome(
      reason_for(same_key.left, had.right[right], left => apart_indexes.has((left, right)))
    ) == right_miss(keys, had, apart_indexes, right)
  }
}
