// Lemmas for the proof that the closest candidates win.

part of closest

// A plain pass over just the links matches the pairs that won, and groups every item that isn't
// free.
proof fn links_part_the_winners<K: Key + Copy>(
  standings: Standings,
  keys: Keys<K>,
  is_allowed: fn(Size, Size) -> Bool,
  distance: fn(Size, Size) -> Int?,
) {
  require standings.left.size == keys.left.size and standings.right.size == keys.right.size
  require settles_the_candidates(
    standings,
    (x, y) => are_candidates(keys, x, y, is_allowed),
    distance,
  )
  claim every left: Size, right: Size {
    standings.pairs(left, right) == links.is_clear_pair(
      keys,
      left,
      right,
      (x, y) => standings.links(x, y) and is_allowed(x, y),
    )
  }

  claim every left, standing in standings.left {
    linked = links.outcome_for(
      keys.left[left],
      keys.right,
      right => standings.links(left, right) and is_allowed(left, right),
    )
    (linked == :grouped) == (standing != :free)
  }

  claim every right, standing in standings.right {
    linked = links.outcome_for(
      keys.right[right],
      keys.left,
      left => standings.links(left, right) and is_allowed(left, right),
    )
    (linked == :grouped) == (standing != :free)
  }

  candidates_are_seen(standings, (x, y) => are_candidates(keys, x, y, is_allowed), distance)

  prove every left, standing in standings.left {
    (standing != :free) == any right in 0..keys.right.size {
      are_candidates(keys, left, right, is_allowed) and standings.links(left, right)
    }
  }

  prove every right, standing in standings.right {
    (standing != :free) == any left in 0..keys.left.size {
      are_candidates(keys, left, right, is_allowed) and standings.links(left, right)
    }
  }
}

// This spells out `settles_the_candidates`, for the lemmas that need to look inside it.
proof fn candidates_are_seen(
  standings: Standings,
  may_pair: fn(Size, Size) -> Bool,
  distance: fn(Size, Size) -> Int?,
) {
  require settles_the_candidates(standings, may_pair, distance)
  claim standings.is_sound()
  claim every left: Size, right: Size {
    if may_pair(left, right) {
      distance(left, right) is some(its) and standings.seen.has(Pair { left, right, distance: its })
    }
  }

  claim every pair in standings.seen {
    may_pair(pair.left, pair.right) and distance(pair.left, pair.right) == pair.distance
  }
}

proof fn standings_follow_the_rule(
  verdicts: Verdicts,
  standings: Standings,
  may_pair: fn(Size, Size) -> Bool,
  distance: fn(Size, Size) -> Int?,
) {
  require settles_the_candidates(standings, may_pair, distance)
    and verdicts_follow(verdicts, standings, may_pair)
  require verdicts.left.size == standings.left.size and verdicts.right.size == standings.right.size
  require every left, verdict in verdicts.left {
    (verdict is :joins(_)) == (standings.left[left] != :free)
  }

  require every right, verdict in verdicts.right {
    (verdict is :joins(_)) == (standings.right[right] != :free)
  }

  claim follows_the_rule(verdicts, may_pair, distance)

  candidates_are_seen(standings, may_pair, distance)
  prove every pair in standings.seen {
    has_closer_right(verdicts, pair.left, pair.right, distance)
      == standings.left[pair.left].beats(pair.distance)
  }

  prove every pair in standings.seen {
    has_closer_left(verdicts, pair.left, pair.right, distance)
      == standings.right[pair.right].beats(pair.distance)
  }

  prove every left: Size, right: Size {
    if verdicts.matches(left, right) { wins(verdicts, left, right, may_pair, distance) }
  }

  prove every pair in standings.seen {
    if wins(verdicts, pair.left, pair.right, may_pair, distance) {
      verdicts.matches(pair.left, pair.right)
    }
  }

  prove every left, standing in standings.left {
    (standing == :free) == has_lost_every_right(verdicts, left, may_pair, distance)
  }

  prove every right, standing in standings.right {
    (standing == :free) == has_lost_every_left(verdicts, right, may_pair, distance)
  }
}
