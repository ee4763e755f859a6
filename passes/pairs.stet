// The pass that pairs single items.

part proofs/pairs

import ./closest {
  are_candidates, are_measured, follows_the_rule, has_lost_every_left, has_lost_every_right,
  matches_winners,
}
import ./distances
import ./keys { Keys }
import ./links
import ./verdicts { Verdicts }

// Both functions take a left and a right index. `distance` returns none if the pass has none.
pub fn decide<K: Key + Copy>(
  keys: Keys<K>,
  is_allowed: pure fn(Size, Size) -> Bool uses nothing,
  distance: pure fn(Size, Size) -> Int? uses nothing,
) -> Verdicts {
  spec applies = keys.is_sound()

  claim if applies { result.is_sound() }
  claim result.left.size == keys.left.size and result.right.size == keys.right.size
  claim if applies {
    follows_the_rule(result, (x, y) => are_candidates(keys, x, y, is_allowed), distance)
  }

  // With no distance, it matches what a plain pass does.
  claim if applies {
    if every left: Size, right: Size {
      not are_candidates(keys, left, right, is_allowed) or distance(left, right) is none
    } {
      every left: Size, right: Size {
        result.matches(left, right) == links.is_clear_pair(keys, left, right, is_allowed)
      }
    }
  }

  // An item that isn't beaten is grouped or missed just as it would be with no distance.
  claim if applies {
    every left, verdict in result.left {
      plain_outcome =
        links.outcome_for(keys.left[left], keys.right, right => is_allowed(left, right))
      verdict.outcome() == plain_outcome.or_beaten(verdict == :missed(:beaten))
    }
  }

  claim if applies {
    every right, verdict in result.right {
      plain_outcome =
        links.outcome_for(keys.right[right], keys.left, left => is_allowed(left, right))
      verdict.outcome() == plain_outcome.or_beaten(verdict == :missed(:beaten))
    }
  }

  plain = links.group(keys, is_allowed)
  proof plain_verdicts_may_do(plain, keys, is_allowed, distance)
  if plain.groups.has(:ambiguous) and distances.is_given(plain, keys, is_allowed, distance) {
    return closest.group(plain, keys, is_allowed, distance)
  }

  plain
}
