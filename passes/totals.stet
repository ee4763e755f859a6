// The pass that matches whole groups by their totals.

import ./keys { cluster_by_key, indexes_of }
import ./verdicts { Totals, Verdicts }

// The key and the amount of each item on one side.
pub data Side<K: Key + Copy> { keys: List<K?>, amounts: List<Int> } where keys.size == amounts.size

// `is_allowed` takes a group's left and right indexes, and is only asked if their totals agree.
pub fn decide<K: Key + Copy>(
  left: Side<K>,
  right: Side<K>,
  is_allowed: pure fn([Size], [Size]) -> Bool uses nothing,
) -> Verdicts {
  claim every i: Size, j: Size {
    if result.matches(i, j) { balanced_key(left, right, i, j) is not none }
  }

  claim every i: Size, j: Size {
    if balanced_key(left, right, i, j) is some(key) {
      result.matches(i, j) == is_allowed(indexes_of(left.keys, key), indexes_of(right.keys, key))
    }
  }

  var verdicts = Verdicts.new(left.keys.size, right.keys.size)
  clusters = cluster_by_key(left.keys, right.keys)
  for key, same_key in clusters {
    // Only balanced keys have been matched, and those that are done were matched unless vetoed.
    invariant every i: Size, j: Size {
      if verdicts.matches(i, j) { balanced_key(left, right, i, j) is not none }
    }

    invariant every i: Size, j: Size {
      if balanced_key(left, right, i, j) is some(done) and not _rest.has(done) {
        verdicts.matches(i, j)
          == is_allowed(indexes_of(left.keys, done), indexes_of(right.keys, done))
      }
    }

    prove every i: Size {
      same_key.left.has(i) == (i < left.keys.size and left.keys[i] == key)
    }

    prove every j: Size {
      same_key.right.has(j) == (j < right.keys.size and right.keys[j] == key)
    }

    totals = Totals { left: total(left, same_key.left), right: total(right, same_key.right) }

    // Adding up the cluster's left side gives the total for its key.
    proof total_by_indexes(left.keys, left.amounts, key)

    // The same goes for the right.
    proof total_by_indexes(right.keys, right.amounts, key)

    if not same_key.has_both_sides() {
      verdicts.miss(same_key, :no_counterpart)
    } else if totals.left != totals.right {
      verdicts.miss(same_key, :totals_differ(totals))
    } else if not is_allowed(same_key.left, same_key.right) {
      verdicts.miss(same_key, :vetoed)
    } else {
      verdicts.add_group(same_key, :matched)
    }
  }

  verdicts
}

// No list of Ints can overflow an i128. With an Int, whether a sum overflowed would depend on the
// order of the items.
fn total<K: Key + Copy>(side: Side<K>, indexes: [Size]) -> i128 {
  claim result == amount_at(side.amounts, indexes)

  indexes.sum(index => i128(side.amounts[index]))
}

// The claims above are written in terms of these definitions.

// The key that two items share, if its totals agree.
pub spec fn balanced_key<K: Key + Copy>(left: Side<K>, right: Side<K>, i: Size, j: Size) -> K? {
  key = try (try left.keys.get(i))
  if j >= right.keys.size or right.keys[j] != key { return none }
  if total_for(left.keys, left.amounts, key) == total_for(right.keys, right.amounts, key) {
    key
  } else {
    none
  }
}

// The exact sum of the amounts of the items that have a key.
pub spec fn total_for<K: Key + Copy>(keys: [K?], amounts: [Int], key: K) -> Int {
  if keys.size == 0 { return 0 }
  last = keys.size - 1
  total_for(keys[..last], amounts, key)
    + if keys[last] == key { amounts.get(last) else 0 } else { 0 }
}

spec fn amount_at(amounts: [Int], indexes: [Int]) -> Int {
  indexes.sum(index => amounts.get(index) else 0)
}

proof fn total_by_indexes<K: Key + Copy>(keys: [K?], amounts: [Int], key: K) {
  claim amount_at(amounts, indexes_of(keys, key)) == total_for(keys, amounts, key)

  if keys.size > 0 { total_by_indexes(keys[..keys.size - 1], amounts, key) }
}
