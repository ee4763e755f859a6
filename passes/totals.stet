// The pass that matches whole groups by their totals.

import ./keys { Cluster, cluster_by_key }
import ./verdicts { Totals, Verdicts }

// An amount is only asked for if both sides have the item's key, and `is_allowed` only if the
// totals agree.
pub fn decide<K: Key + Copy>(
  left_keys: [K?],
  right_keys: [K?],
  left_amount: pure fn(Size) -> Int uses nothing,
  right_amount: pure fn(Size) -> Int uses nothing,
  is_allowed: pure fn(Cluster) -> Bool uses nothing,
) -> Verdicts {
  var verdicts = Verdicts.new(left_keys.size, right_keys.size)
  for same_key in cluster_by_key(left_keys, right_keys) {
    if not same_key.has_both_sides() {
      verdicts.miss(same_key, :no_counterpart)
      continue
    }

    left = total(same_key.left, left_amount)
    right = total(same_key.right, right_amount)
    if left != right {
      verdicts.miss(same_key, :totals_differ(Totals { left, right }))
    } else if not is_allowed(same_key) {
      verdicts.miss(same_key, :vetoed)
    } else {
      verdicts.add_group(same_key, :matched)
    }
  }

  verdicts
}

// No list of Ints can overflow an i128. With an Int, whether a sum overflowed would depend on the
// order of the items.
pub fn total<T>(items: [T], amount: pure fn(T) -> Int uses nothing) -> i128 {
  items.sum(item => i128(amount(item)))
}
