// The pass that matches whole groups by their totals.

part proofs/totals

import ./apart { is_shared, shared_keys }
import ./keys { cluster_by_key, indexes_of }
import ./verdicts { Outcome, Totals, Verdicts }

// The key and the amount of each item on one side. An amount only counts if its item has a key.
pub data Side<K: Key + Copy> { keys: List<K?>, amounts: List<Int> } where keys.size == amounts.size

// `is_allowed` takes a group's left and right indexes, and is only asked if their totals agree and
// no two of them are kept apart.
pub fn decide<K: Key + Copy>(
  left: Side<K>,
  right: Side<K>,
  apart_indexes: apart.Indexes,
  is_allowed: pure fn([Size], [Size]) -> Bool uses nothing,
) -> Verdicts {
  claim result.is_complete()
  claim result.left.size == left.keys.size and result.right.size == right.keys.size
  claim every i, verdict in result.left {
    verdict.outcome() == outcome_for(left.keys[i], left, right, apart_indexes, is_allowed)
  }

  claim every j, verdict in result.right {
    verdict.outcome() == outcome_for(right.keys[j], left, right, apart_indexes, is_allowed)
  }

  claim every i in 0..left.keys.size {
    every j in 0..right.keys.size {
      result.matches(i, j) == (left.keys[i] == right.keys[j] and result.left[i] is :joins(_))
    }
  }

  claim result.is_sound() and not result.groups.has(:ambiguous)

  var verdicts = Verdicts.new(left.keys, right.keys)
  clusters = cluster_by_key(left.keys, right.keys)
  apart_keys = shared_keys(apart_indexes, left.keys, right.keys)
  for key, same_key in clusters {
    invariant verdicts.has_each_group()
    invariant verdicts.is_sound() and not verdicts.groups.has(:ambiguous)

    // The items whose key is done, and is on both sides, have their verdicts.
    invariant verdicts.left.size == left.keys.size and verdicts.right.size == right.keys.size
    invariant every i, verdict in verdicts.left {
      if left.keys[i] is some(its) and (_rest.has(its) or not is_on_both_sides(its, left, right)) {
        verdict == :undecided
      } else {
        verdict != :undecided
          and verdict.outcome() == outcome_for(left.keys[i], left, right, apart_indexes, is_allowed)
      }
    }

    invariant every j, verdict in verdicts.right {
      if right.keys[j] is some(its) and (_rest.has(its) or not is_on_both_sides(its, left, right)) {
        verdict == :undecided
      } else {
        verdict != :undecided
          and verdict.outcome()
            == outcome_for(right.keys[j], left, right, apart_indexes, is_allowed)
      }
    }

    invariant every i in 0..left.keys.size {
      every j in 0..right.keys.size {
        verdicts.matches(i, j) == (left.keys[i] == right.keys[j] and verdicts.left[i] is :joins(_))
      }
    }

    prove every i: Size {
      same_key.left.has(i) == (i < left.keys.size and left.keys[i] == key)
    }

    prove every j: Size {
      same_key.right.has(j) == (j < right.keys.size and right.keys[j] == key)
    }

    if not same_key.has_both_sides() { continue }
    totals = Totals { left: total(left, same_key.left), right: total(right, same_key.right) }

    // Adding up the cluster's left side gives the total for its key.
    proof total_by_indexes(left.keys, left.amounts, key)

    // The same goes for the right.
    proof total_by_indexes(right.keys, right.amounts, key)

    prove verdicts.is_undecided(same_key)
    if totals.left != totals.right {
      verdicts.miss(same_key, :totals_differ(totals))
    } else if apart_keys.has(key) {
      verdicts.miss(same_key, :kept_apart)
    } else if not is_allowed(same_key.left, same_key.right) {
      verdicts.miss(same_key, :vetoed)
    } else {
      verdicts.add_group(same_key, :matched)
    }
  }

  // The loop has decided every key that's on both sides.
  verdicts.miss_the_rest(:no_counterpart)
  verdicts
}

// No list of Ints can overflow an i128. With an Int, whether a sum overflowed would depend on the
// order of the items.
fn total<K: Key + Copy>(side: Side<K>, indexes: [Size]) -> i128 {
  claim result == amount_at(side.amounts, indexes)

  indexes.sum(index => i128(side.amounts[index]))
}

// The claims above are written in terms of these definitions.

// What becomes of an item, given its key.
pub spec fn outcome_for<K: Key + Copy>(
  maybe_key: K?,
  left: Side<K>,
  right: Side<K>,
  apart_indexes: apart.Indexes,
  is_allowed: fn([Size], [Size]) -> Bool,
) -> Outcome {
  key = maybe_key else return :no_key
  if not is_on_both_sides(key, left, right) { return :no_counterpart }
  totals = (total_for(left.keys, left.amounts, key), total_for(right.keys, right.amounts, key))
  if totals.0 != totals.1 { return :totals_differ(totals) }
  if is_shared(apart_indexes, left.keys, right.keys, key) { return :kept_apart }
  if is_allowed(indexes_of(left.keys, key), indexes_of(right.keys, key)) {
    :grouped
  } else {
    :vetoed
  }
}

spec fn is_on_both_sides<K: Key + Copy>(key: K, left: Side<K>, right: Side<K>) -> Bool {
  left.keys.has(key) and right.keys.has(key)
}

// The exact sum of the amounts of the items that have a key.
pub spec fn total_for<K: Key + Copy>(keys: [K?], amounts: [Int], key: K) -> Int {
  if keys.size == 0 { return 0 }
  last = keys.size - 1
  total_for(keys[..last], amounts, key)
    + if keys[last] == key { amounts.get(last) else 0 } else { 0 }
}

spec fn amount_at(amounts: [Int], indexes: [Int]) -> Int {
  indexes.sum(index => amounts.get(index) else 0)
}
