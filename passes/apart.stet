// What the pairs that a reviewer has kept apart mean to a pass.

import ./keys { cluster_by_key }
import ./verdicts { Verdicts }

// Each has the index of a left item, and that of a right one.
pub type Pairs = Set<(Size, Size)>

// Returns the keys that the two items of some pair share.
pub fn shared_keys<K: Key + Copy>(pairs: Pairs, left_keys: [K?], right_keys: [K?]) -> Set<K> {
  var shared = Set<K>()
  for (left, right) in pairs {
    if left_keys[left] is some(key) and right_keys[right] == key { shared.add(key) }
  }

  shared
}

// A pair pass calls an item vetoed if it has counterparts but no candidate. This corrects that for
// each item that's kept apart from all of its counterparts.
pub fn correct_reasons<K: Key + Copy>(
  edit verdicts: Verdicts,
  pairs: Pairs,
  left_keys: [K?],
  right_keys: [K?],
) {
  if pairs.is_empty() { return }
  clusters = cluster_by_key(left_keys, right_keys)
  verdicts.call_kept_apart(
    left => left_keys[left] is some(key)
      and clusters[key].right.all(right => pairs.has((left, right))),
    right => right_keys[right] is some(key)
      and clusters[key].left.all(left => pairs.has((left, right))),
  )
}
