// Lemmas for pairs.stet.

part of pairs

// A plain pass already follows the rule if it holds nothing, or there's no distance.
proof fn plain_verdicts_may_do<K: Key + Copy>(
  plain: Verdicts,
  keys: Keys<K>,
  is_allowed: fn(Size, Size) -> Bool,
  distance: fn(Size, Size) -> Int?,
) {
  require plain.is_sound()
  require plain.left.size == keys.left.size and plain.right.size == keys.right.size
  require every left: Size, right: Size {
    plain.matches(left, right) == links.is_clear_pair(keys, left, right, is_allowed)
  }

  require every left: Size, right: Size {
    if are_candidates(keys, left, right, is_allowed) {
      plain.matches(left, right) or plain.holds(left, right)
    }
  }

  require every left, verdict in plain.left {
    (verdict is :joins(_)) == left_has_candidate(keys, left, is_allowed)
  }

  require every right, verdict in plain.right {
    (verdict is :joins(_)) == right_has_candidate(keys, right, is_allowed)
  }

  claim if not plain.groups.has(:ambiguous)
      or not closest.are_measured((x, y) => are_candidates(keys, x, y, is_allowed), distance) {
    follows_the_rule(plain, (x, y) => are_candidates(keys, x, y, is_allowed), distance)
  }

  prove plain.groups.has(:ambiguous)
    or closest.matches_winners(plain, (x, y) => are_candidates(keys, x, y, is_allowed), distance)
  prove every left: Size, right: Size {
    if are_candidates(keys, left, right, is_allowed) {
      not closest.has_lost_every_right(
        plain,
        left,
        (x, y) => are_candidates(keys, x, y, is_allowed),
        distance,
      )
        and not closest.has_lost_every_left(
          plain,
          right,
          (x, y) => are_candidates(keys, x, y, is_allowed),
          distance,
        )
    }
  }
}

proof fn only_candidates_join<K: Key + Copy>(
  verdicts: Verdicts,
  keys: Keys<K>,
  is_allowed: fn(Size, Size) -> Bool,
  distance: fn(Size, Size) -> Int?,
) {
  require verdicts.left.size == keys.left.size and verdicts.right.size == keys.right.size
  require follows_the_rule(verdicts, (x, y) => are_candidates(keys, x, y, is_allowed), distance)
  claim every left, verdict in verdicts.left {
    if verdict is :joins(_) { left_has_candidate(keys, left, is_allowed) }
  }

  claim every right, verdict in verdicts.right {
    if verdict is :joins(_) { right_has_candidate(keys, right, is_allowed) }
  }

  prove closest.leaves_out_the_losers(
    verdicts,
    (x, y) => are_candidates(keys, x, y, is_allowed),
    distance,
  )
}

// Whatever is true of the groups stays so once the other items have their reasons.
proof fn reasons_change_no_group(
  before: Verdicts,
  after: Verdicts,
  may_pair: fn(Size, Size) -> Bool,
  distance: fn(Size, Size) -> Int?,
) {
  require after.has_groups_of(before)
  require before.is_sound() and follows_the_rule(before, may_pair, distance)
  claim after.is_sound() and after.has_each_group()
  claim follows_the_rule(after, may_pair, distance)
  claim every left: Size, right: Size { after.matches(left, right) == before.matches(left, right) }

  prove every left: Size, right: Size {
    after.matches(left, right) == before.matches(left, right)
      and after.holds(left, right) == before.holds(left, right)
  }

  prove every left: Size, right: Size {
    closest.has_closer_right(after, left, right, distance)
        == closest.has_closer_right(before, left, right, distance)
      and closest.has_closer_left(after, left, right, distance)
        == closest.has_closer_left(before, left, right, distance)
  }

  prove every left: Size, right: Size {
    closest.wins(after, left, right, may_pair, distance)
      == closest.wins(before, left, right, may_pair, distance)
  }

  prove every at: Size {
    closest.has_lost_every_right(after, at, may_pair, distance)
        == closest.has_lost_every_right(before, at, may_pair, distance)
      and closest.has_lost_every_left(after, at, may_pair, distance)
        == closest.has_lost_every_left(before, at, may_pair, distance)
  }

  prove closest.ends_fairly(before, may_pair, distance)
    and closest.leaves_out_the_losers(before, may_pair, distance)
  prove closest.matches_winners(after, may_pair, distance)
    == closest.matches_winners(before, may_pair, distance)
}
