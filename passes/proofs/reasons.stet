// Lemmas for reasons.stet.

part of reasons

// What `reason_for` makes of a key's cluster is what `miss_for` makes of all the keys.
proof fn reasons_are_true<K: Key + Copy>(
  keys: Keys<K>,
  key: K,
  same_key: Cluster,
  contenders: Contenders,
  apart_indexes: apart.Indexes,
) {
  require contenders.left.size == keys.left.size and contenders.right.size == keys.right.size
  require keys.has_members(key, same_key)
  claim every left in same_key.left {
    as_outcome(
      reason_for(same_key.right, contenders.left[left], right => apart_indexes.has((left, right)))
    ) == left_miss(keys, contenders, apart_indexes, left)
  }

  claim every right in same_key.right {
    as_outcome(
      reason_for(same_key.left, contenders.right[right], left => apart_indexes.has((left, right)))
    ) == right_miss(keys, contenders, apart_indexes, right)
  }
}
