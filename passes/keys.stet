// Finds the items that share a key.
//
// A pass never sees an item. It knows each by its index in its side's leftovers.

part proofs/keys

// Some items from each side.
pub data Cluster { left: List<Size> = [], right: List<Size> = [] }

pub fn Cluster.has_both_sides(self) -> Bool { not @left.is_empty() and not @right.is_empty() }

pub fn Cluster.is_within(self, left_count: Size, right_count: Size) -> Bool {
  @left.all(index => index < left_count) and @right.all(index => index < right_count)
}

// The key of each item on each side, and the items that have each key.
pub type Keys<K: Key + Copy> {
  pub readonly left: List<K?>,
  pub readonly right: List<K?>,
  pub readonly clusters: Map<K, Cluster>,
} where clusters.all((_, cluster) => cluster.is_within(left.size, right.size))

pub fn Keys.new(take left: List<K?>, take right: List<K?>) -> Keys<K> {
  claim identical(result.left, old left) and identical(result.right, old right)
  claim result.is_sound()

  clusters = cluster_by_key(left, right)
  Keys { left, right, clusters }
}

// Returns the items that have each key. An item that has no key is left out.
pub fn cluster_by_key<K: Key + Copy>(left_keys: [K?], right_keys: [K?]) -> Map<K, Cluster> {
  claim every key: K {
    result.has(key) == (left_keys.has(key) or right_keys.has(key))
  }

  claim every key, cluster in result {
    cluster.left == indexes_of(left_keys, key) and cluster.right == indexes_of(right_keys, key)
  }

  var clusters = Map<K, Cluster>()
  for index, maybe_key in left_keys {
    invariant every key: K { clusters.has(key) == left_keys[..index].has(key) }
    invariant every key, cluster in clusters {
      cluster.left == indexes_of(left_keys[..index], key) and cluster.right.size == 0
    }

    if maybe_key is some(key) { clusters.get_or_insert(key, Cluster {}).left.push(index) }
  }

  for index, maybe_key in right_keys {
    invariant every key: K {
      clusters.has(key) == (left_keys.has(key) or right_keys[..index].has(key))
    }

    invariant every key, cluster in clusters {
      cluster.left == indexes_of(left_keys, key)
        and cluster.right == indexes_of(right_keys[..index], key)
    }

    if maybe_key is some(key) { clusters.get_or_insert(key, Cluster {}).right.push(index) }
  }

  clusters
}

// The claims above are written in terms of these definitions.

// Whether the clusters are those of the two lists.
pub spec fn Keys.is_sound(self) -> Bool {
  (every key: K { @clusters.has(key) == (@left.has(key) or @right.has(key)) })
    and every key, cluster in @clusters {
      cluster.left == indexes_of(@left, key) and cluster.right == indexes_of(@right, key)
    }
}

// Whether a cluster has just the items that have a key.
pub spec fn Keys.has_members(self, key: K, cluster: Cluster) -> Bool {
  (every index: Size {
    cluster.left.has(index) == (index < @left.size and @left[index] == key)
  })
    and every index: Size {
      cluster.right.has(index) == (index < @right.size and @right[index] == key)
    }
}

pub spec fn has_no_repeats(cluster: Cluster) -> Bool {
  every index: Size {
    cluster.left.count_of(index) <= 1 and cluster.right.count_of(index) <= 1
  }
}

pub spec fn Cluster.has_both(self, left: Size, right: Size) -> Bool {
  @left.has(left) and @right.has(right)
}

pub spec fn Cluster.has_either(self, left: Size, right: Size) -> Bool {
  @left.has(left) or @right.has(right)
}

// The indexes of the items that have a key, in order.
pub spec fn indexes_of<K: Key + Copy>(keys: [K?], key: K) -> [Int] {
  claim every index: Int {
    result.has(index) == (0 <= index < keys.size and keys[index] == key)
  }

  claim every index in result { 0 <= index < keys.size and keys[index] == key }
  claim every index: Int { result.count_of(index) <= 1 }
  claim result.size <= keys.size
  claim (result.size > 0) == keys.has(key)

  if keys.size == 0 { return [] }
  last = keys.size - 1
  if keys[last] == key {
    indexes_of(keys[..last], key) + [last]
  } else {
    indexes_of(keys[..last], key)
  }
}
