// Lemmas for pairs.stet.

part of pairs

// A plain pass already follows the rule if it holds nothing, or there's no distance.
proof fn plain_verdicts_may_do<K: Key + Copy>(
  plain: Verdicts,
  keys: Keys<K>,
  is_allowed: fn(Size, Size) -> Bool,
  distance: fn(Size, Size) -> Int?,
) {
  require plain.is_sound()
  require plain.left.size == keys.left.size and plain.right.size == keys.right.size
  require every left: Size, right: Size {
    plain.matches(left, right) == links.is_clear_pair(keys, left, right, is_allowed)
  }

  require every left: Size, right: Size {
    if are_candidates(keys, left, right, is_allowed) {
      plain.matches(left, right) or plain.holds(left, right)
    }
  }

  require every left, verdict in plain.left {
    verdict != :missed(:beaten)
      and if verdict is :joins(_) {
        any right in 0..keys.right.size { are_candidates(keys, left, right, is_allowed) }
      }
  }

  require every right, verdict in plain.right {
    verdict != :missed(:beaten)
      and if verdict is :joins(_) {
        any left in 0..keys.left.size { are_candidates(keys, left, right, is_allowed) }
      }
  }

  claim if not plain.groups.has(:ambiguous)
      or not are_measured((x, y) => are_candidates(keys, x, y, is_allowed), distance) {
    follows_the_rule(plain, (x, y) => are_candidates(keys, x, y, is_allowed), distance)
  }

  prove plain.groups.has(:ambiguous)
    or matches_winners(plain, (x, y) => are_candidates(keys, x, y, is_allowed), distance)
  prove every left: Size, right: Size {
    if are_candidates(keys, left, right, is_allowed) {
      not has_lost_every_right(
        plain,
        left,
        (x, y) => are_candidates(keys, x, y, is_allowed),
        distance,
      )
        and not has_lost_every_left(
          plain,
          right,
          (x, y) => are_candidates(keys, x, y, is_allowed),
          distance,
        )
    }
  }
}
