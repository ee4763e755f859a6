// Finds the items that share a key.
//
// A pass never sees an item. It knows each by its index in its side's leftovers.

// Some items from each side.
pub data Cluster { left: List<Size> = [], right: List<Size> = [] }

pub fn Cluster.has_both_sides(self) -> Bool { not @left.is_empty() and not @right.is_empty() }

// Returns a cluster for each key. An item that has no key is in none of them.
pub fn cluster_by_key<K: Key + Copy>(left_keys: [K?], right_keys: [K?]) -> List<Cluster> {
  var clusters = Map<K, Cluster>()
  for index, maybe_key in left_keys {
    if maybe_key is some(key) { clusters.get_or_insert(key, Cluster {}).left.push(index) }
  }

  for index, maybe_key in right_keys {
    if maybe_key is some(key) { clusters.get_or_insert(key, Cluster {}).right.push(index) }
  }

  clusters.values()
}
