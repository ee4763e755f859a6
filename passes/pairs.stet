// The pass that pairs single items.

import ./keys { cluster_by_key }
import ./verdicts { Verdicts }

pub fn decide<K: Key + Copy>(left_keys: [K?], right_keys: [K?]) -> Verdicts {
  var verdicts = Verdicts.new(left_keys.size, right_keys.size)
  for same_key in cluster_by_key(left_keys, right_keys) {
    if not same_key.has_both_sides() {
      verdicts.miss(same_key, :no_counterpart)
    } else if same_key.left.size == 1 and same_key.right.size == 1 {
      verdicts.add_group(same_key, :matched)
    } else {
      verdicts.add_group(same_key, :ambiguous)
    }
  }

  verdicts
}
