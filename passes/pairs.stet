// The pass that pairs single items. It groups the candidates, lets a distance settle what it can,
// and then gives a reason to each item that's in no group.

part proofs/pairs

import ./apart
import ./closest { are_candidates, follows_the_rule }
import ./distances
import ./keys { Keys }
import ./links
import ./reasons
import ./verdicts { Verdicts }

// Both functions take a left and a right index. `is_allowed` has to refuse the items that are kept
// apart, and `distance` returns none if the pass has no distance.
pub fn decide<K: Key + Copy>(
  keys: Keys<K>,
  apart_indexes: apart.Indexes,
  is_allowed: pure fn(Size, Size) -> Bool uses nothing,
  distance: pure fn(Size, Size) -> Int? uses nothing,
) -> Verdicts {
  spec applies = keys.is_sound()

  claim result.left.size == keys.left.size and result.right.size == keys.right.size
  claim if applies { result.is_sound() and result.has_decided_all() }
  claim if applies {
    follows_the_rule(result, (x, y) => are_candidates(keys, x, y, is_allowed), distance)
  }

  claim if applies {
    is_plain_without_distance(result, keys, is_allowed, distance)
  }

  claim if applies { has_true_reasons(result, keys, apart_indexes, is_allowed) }

  var verdicts = links.group(keys, is_allowed)
  var contenders = reasons.no_contenders(keys.left.size, keys.right.size)
  proof if applies { plain_verdicts_may_do(verdicts, keys, is_allowed, distance) }

  if verdicts.groups.has(:ambiguous) and distances.is_given(verdicts, keys, is_allowed, distance) {
    contenders = reasons.contenders_in(verdicts)
    verdicts = closest.group(keys, is_allowed, distance) else distances.report_failure()
  }

  spec grouped = verdicts
  proof if applies { only_candidates_join(grouped, keys, is_allowed, distance) }
  reasons.give(edit verdicts, keys, contenders, apart_indexes)
  proof if applies {
    reasons_change_no_group(
      grouped,
      verdicts,
      (x, y) => are_candidates(keys, x, y, is_allowed),
      distance,
    )
  }

  verdicts
}

// The claims above are written in terms of these definitions, and those in closest.stet.

// Whether, if there's no distance, the matches are the items that are each other's only candidate.
pub spec fn is_plain_without_distance<K: Key + Copy>(
  verdicts: Verdicts,
  keys: Keys<K>,
  is_allowed: fn(Size, Size) -> Bool,
  distance: fn(Size, Size) -> Int?,
) -> Bool {
  opaque
  (any left: Size, right: Size {
    are_candidates(keys, left, right, is_allowed) and distance(left, right) is not none
  })
    or every left: Size, right: Size {
      verdicts.matches(left, right) == links.is_clear_pair(keys, left, right, is_allowed)
    }
}

// Whether each item has a candidate and is in a group, or else has the right reason.
pub spec fn has_true_reasons<K: Key + Copy>(
  verdicts: Verdicts,
  keys: Keys<K>,
  apart_indexes: apart.Indexes,
  is_allowed: fn(Size, Size) -> Bool,
) -> Bool {
  opaque
  verdicts.left.size == keys.left.size
    and verdicts.right.size == keys.right.size
    and (every left, verdict in verdicts.left {
      had = left_has_candidate(keys, left, is_allowed)
      if verdict is :joins(_) {
        had
      } else {
        verdict.outcome() == reasons.miss_for(
          keys.left[left],
          keys.right,
          had,
          right => apart_indexes.has((left, right)),
        )
      }
    })
    and every right, verdict in verdicts.right {
      had = right_has_candidate(keys, right, is_allowed)
      if verdict is :joins(_) {
        had
      } else {
        verdict.outcome() == reasons.miss_for(
          keys.right[right],
          keys.left,
          had,
          left => apart_indexes.has((left, right)),
        )
      }
    }
}

pub spec fn left_has_candidate<K: Key + Copy>(
  keys: Keys<K>,
  left: Size,
  is_allowed: fn(Size, Size) -> Bool,
) -> Bool {
  any right in 0..keys.right.size { are_candidates(keys, left, right, is_allowed) }
}

pub spec fn right_has_candidate<K: Key + Copy>(
  keys: Keys<K>,
  right: Size,
  is_allowed: fn(Size, Size) -> Bool,
) -> Bool {
  any left in 0..keys.left.size { are_candidates(keys, left, right, is_allowed) }
}
