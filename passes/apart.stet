// What the pairs that a reviewer has kept apart mean to a pass.

// The left and right indexes of each two leftovers that are kept apart. They count among the
// leftovers, and aren't positions in the input.
pub type Indexes = Set<(Int, Int)>

pub fn are_within(apart_indexes: Indexes, left_size: Size, right_size: Size) -> Bool {
  apart_indexes.all(pair => 0 <= pair.0 < left_size and 0 <= pair.1 < right_size)
}

// Returns the keys that the two items of some pair share.
pub fn shared_keys<K: Key + Copy>(
  apart_indexes: Indexes,
  left_keys: [K?],
  right_keys: [K?],
) -> Set<K> {
  require are_within(apart_indexes, left_keys.size, right_keys.size)
  claim never panics
  claim every key: K {
    result.has(key) == is_shared(apart_indexes, left_keys, right_keys, key)
  }

  var shared = Set<K>()
  for (left, right) in apart_indexes {
    invariant every key: K {
      shared.has(key) == any i in 0..left_keys.size {
        any j in 0..right_keys.size {
          apart_indexes.has((i, j))
            and not _rest.has((i, j))
            and left_keys[i] == key
            and right_keys[j] == key
        }
      }
    }

    if left_keys[left] is some(key) and right_keys[right] == key { shared.add(key) }
  }

  shared
}

// The claims above are written in terms of these definitions.

// Whether both items of some pair have a key.
pub spec fn is_shared<K: Key + Copy>(
  apart_indexes: Indexes,
  left_keys: [K?],
  right_keys: [K?],
  key: K,
) -> Bool {
  any i in 0..left_keys.size {
    any j in 0..right_keys.size {
      apart_indexes.has((i, j)) and left_keys[i] == key and right_keys[j] == key
    }
  }
}
