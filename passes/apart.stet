// What the pairs that a reviewer has kept apart mean to a pass.

import ./keys { cluster_by_key }
import ./verdicts { Verdicts }

// The left and right indexes of each two leftovers that are kept apart. They count among the
// leftovers, and aren't positions in the input.
pub type Indexes = Set<(Int, Int)>

pub fn are_within(apart_indexes: Indexes, left_size: Size, right_size: Size) -> Bool {
  apart_indexes.all(pair => 0 <= pair.0 < left_size and 0 <= pair.1 < right_size)
}

// Returns the keys that the two items of some pair share.
pub fn shared_keys<K: Key + Copy>(
  apart_indexes: Indexes,
  left_keys: [K?],
  right_keys: [K?],
) -> Set<K> {
  require are_within(apart_indexes, left_keys.size, right_keys.size)
  claim never panics
  claim every key: K {
    result.has(key) == is_shared(apart_indexes, left_keys, right_keys, key)
  }

  var shared = Set<K>()
  for (left, right) in apart_indexes {
    invariant every key: K {
      shared.has(key) == any i in 0..left_keys.size {
        any j in 0..right_keys.size {
          apart_indexes.has((i, j))
            and not _rest.has((i, j))
            and left_keys[i] == key
            and right_keys[j] == key
        }
      }
    }

    if left_keys[left] is some(key) and right_keys[right] == key { shared.add(key) }
  }

  shared
}

// A pair pass calls an item vetoed if it has counterparts but no candidate. This corrects that for
// each item that's kept apart from all of its counterparts.
pub fn correct_reasons<K: Key + Copy>(
  edit verdicts: Verdicts,
  apart_indexes: Indexes,
  left_keys: [K?],
  right_keys: [K?],
) {
  require verdicts.left.size == left_keys.size and verdicts.right.size == right_keys.size
  claim if (old verdicts).is_sound() { verdicts.is_sound() }
  claim verdicts.left.size == left_keys.size and verdicts.right.size == right_keys.size
  claim every left: Size, right: Size {
    verdicts.matches(left, right) == (old verdicts).matches(left, right)
      and verdicts.holds(left, right) == (old verdicts).holds(left, right)
  }

  claim every left, verdict in verdicts.left {
    verdict == (old verdicts).left[left].corrected(
      :kept_apart,
      all_with_key_pass(right_keys, left_keys[left], right => apart_indexes.has((left, right))),
    )
  }

  claim every right, verdict in verdicts.right {
    verdict == (old verdicts).right[right].corrected(
      :kept_apart,
      all_with_key_pass(left_keys, right_keys[right], left => apart_indexes.has((left, right))),
    )
  }

  if apart_indexes.is_empty() { return }
  clusters = cluster_by_key(left_keys, right_keys)
  prove every left, maybe_key in left_keys {
    if maybe_key is some(key) {
      clusters.has(key)
        and is_apart_from_all(clusters[key].right, right => apart_indexes.has((left, right)))
          == all_with_key_pass(right_keys, maybe_key, right => apart_indexes.has((left, right)))
    }
  }

  prove every right, maybe_key in right_keys {
    if maybe_key is some(key) {
      clusters.has(key)
        and is_apart_from_all(clusters[key].left, left => apart_indexes.has((left, right)))
          == all_with_key_pass(left_keys, maybe_key, left => apart_indexes.has((left, right)))
    }
  }

  verdicts.correct_vetoed(
    :kept_apart,
    left => left_keys[left] is some(key)
      and is_apart_from_all(clusters[key].right, right => apart_indexes.has((left, right))),
    right => right_keys[right] is some(key)
      and is_apart_from_all(clusters[key].left, left => apart_indexes.has((left, right))),
  )
}

// It stops at the first counterpart that isn't kept apart, so a loose key doesn't make it slow.
fn is_apart_from_all(counterparts: [Size], is_apart: pure fn(Size) -> Bool uses nothing) -> Bool {
  not counterparts.is_empty() and counterparts.all(is_apart)
}

// The claims above are written in terms of these definitions.

// Whether both items of some pair have a key.
pub spec fn is_shared<K: Key + Copy>(
  apart_indexes: Indexes,
  left_keys: [K?],
  right_keys: [K?],
  key: K,
) -> Bool {
  any i in 0..left_keys.size {
    any j in 0..right_keys.size {
      apart_indexes.has((i, j)) and left_keys[i] == key and right_keys[j] == key
    }
  }
}

// Whether some items have a key, and all of their indexes pass a test.
pub spec fn all_with_key_pass<K: Key + Copy>(keys: [K?], key: K?, test: fn(Size) -> Bool) -> Bool {
  key is not none and keys.has(key) and every index, other in keys { other != key or test(index) }
}
