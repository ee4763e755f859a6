// Lets the closest candidates win, in a pair pass that has a distance.

part proofs/closest

import ./keys { Cluster, Keys, has_no_repeats }
import ./links
import ./standings { Pair, Standings }
import ./verdicts { Verdicts }

// Matches the winners, holds the ties and leaves the other items undecided. Both functions take a
// left and a right index, and `distance` is asked about every two candidates. If it has no answer
// for two of them, the result is none.
pub fn group<K: Key + Copy>(
  keys: Keys<K>,
  is_allowed: pure fn(Size, Size) -> Bool uses nothing,
  distance: pure fn(Size, Size) -> Int? uses nothing,
) -> Verdicts? {
  claim if result is some(found) {
    found.left.size == keys.left.size and found.right.size == keys.right.size
  }

  claim if keys.is_sound() {
    (result is not none) == are_measured((x, y) => are_candidates(keys, x, y, is_allowed), distance)
  }

  claim if keys.is_sound() and result is some(found) {
    found.is_sound()
      and found.awaits_reasons(keys)
      and follows_the_rule(found, (x, y) => are_candidates(keys, x, y, is_allowed), distance)
  }

  standings = try pair_off(keys, is_allowed, distance)

  // A winning pair now has no rival, and those that are held still have theirs.
  verdicts =
    links.group(keys, (left, right) => standings.links(left, right) and is_allowed(left, right))

  proof if keys.is_sound() {
    links_part_the_winners(standings, keys, is_allowed, distance)
    prove every left: Size, right: Size {
      if are_candidates(keys, left, right, is_allowed) and standings.holds(left, right) {
        standings.links(left, right)
          and verdicts.left[left] == verdicts.right[right]
          and verdicts.left[left] is :joins(_)
          and not verdicts.matches(left, right)
      }
    }

    // So the group that they're both in is an ambiguous one.
    prove verdicts.has_each_group() and every left: Size, right: Size {
      if are_candidates(keys, left, right, is_allowed) and standings.holds(left, right) {
        verdicts.holds(left, right)
      }
    }

    prove every left, verdict in verdicts.left {
      (verdict is :joins(_)) == (standings.left[left] != :free)
    }

    prove every right, verdict in verdicts.right {
      (verdict is :joins(_)) == (standings.right[right] != :free)
    }

    prove verdicts_follow(verdicts, standings, (x, y) => are_candidates(keys, x, y, is_allowed))
    standings_follow_the_rule(
      verdicts,
      standings,
      (x, y) => are_candidates(keys, x, y, is_allowed),
      distance,
    )
  }

  verdicts
}

// It works through one key at a time, so that it only has to keep that key's pairs.
fn pair_off<K: Key + Copy>(
  keys: Keys<K>,
  is_allowed: pure fn(Size, Size) -> Bool uses nothing,
  distance: pure fn(Size, Size) -> Int? uses nothing,
) -> Standings? {
  spec applies = keys.is_sound()

  claim if applies {
    (result is not none) == are_measured((x, y) => are_candidates(keys, x, y, is_allowed), distance)
  }

  claim if applies and result is some(found) {
    found.left.size == keys.left.size
      and found.right.size == keys.right.size
      and settles_the_candidates(found, (x, y) => are_candidates(keys, x, y, is_allowed), distance)
  }

  var standings = Standings.new(keys.left.size, keys.right.size)
  for key, same_key in keys.clusters {
    invariant standings.left.size == keys.left.size and standings.right.size == keys.right.size
    invariant standings.pairs_exist()
    invariant if applies { standings.is_sound() }
    invariant if applies {
      every pair: Pair {
        standings.seen.has(pair)
          == (are_candidates(keys, pair.left, pair.right, is_allowed)
            and distance(pair.left, pair.right) == pair.distance
            and keys.left[pair.left] is some(its)
            and not _rest.has(its))
      }
    }

    invariant if applies {
      every left: Size, right: Size {
        if are_candidates(keys, left, right, is_allowed)
            and keys.left[left] is some(its)
            and not _rest.has(its) {
          is_an_int(distance(left, right))
        }
      }
    }

    proof if applies { keys.members_have_the_key(key, same_key) }
    candidates = try list_candidates(same_key, is_allowed, distance)
    proof if applies {
      prove every pair in candidates {
        keys.left.get(pair.left) == some(some(key))
          and keys.right.get(pair.right) == some(some(key))
      }

      prove every pair in standings.seen {
        keys.left.get(pair.left) != some(some(key))
          and keys.right.get(pair.right) != some(some(key))
      }
    }

    standings.settle(candidates)
  }

  standings
}

fn list_candidates(
  same_key: Cluster,
  is_allowed: pure fn(Size, Size) -> Bool uses nothing,
  distance: pure fn(Size, Size) -> Int? uses nothing,
) -> List<Pair>? {
  claim (result is none) == any left in same_key.left {
    any right in same_key.right { is_allowed(left, right) and distance(left, right) is none }
  }

  claim if result is not none {
    every left in same_key.left {
      every right in same_key.right {
        if is_allowed(left, right) { is_an_int(distance(left, right)) }
      }
    }
  }

  claim if result is some(found) {
    every pair: Pair {
      found.has(pair)
        == (same_key.has_both(pair.left, pair.right) and is_measured(pair, is_allowed, distance))
    }
  }

  claim if result is some(found) and has_no_repeats(same_key) { found.all_distinct(pair => pair) }

  var candidates = List<Pair>()
  for i, left in same_key.left {
    invariant if has_no_repeats(same_key) { candidates.all_distinct(pair => pair) }
    invariant every pair: Pair {
      candidates.has(pair)
        == (same_key.left[..i].has(pair.left)
          and same_key.right.has(pair.right)
          and is_measured(pair, is_allowed, distance))
    }

    for j, right in same_key.right {
      invariant if has_no_repeats(same_key) { candidates.all_distinct(pair => pair) }
      invariant every pair: Pair {
        candidates.has(pair)
          == (((same_key.left[..i].has(pair.left) and same_key.right.has(pair.right))
              or (pair.left == left and same_key.right[..j].has(pair.right)))
            and is_measured(pair, is_allowed, distance))
      }

      if is_allowed(left, right) {
        candidates.push(Pair { left, right, distance: try distance(left, right) })
      }
    }
  }

  candidates
}

// The claims above are written in terms of these definitions. `may_pair` says whether the items at
// two indexes are candidates.

pub inline spec fn are_candidates<K: Key + Copy>(
  keys: Keys<K>,
  left: Size,
  right: Size,
  is_allowed: fn(Size, Size) -> Bool,
) -> Bool {
  left < keys.left.size
    and right < keys.right.size
    and keys.left[left] is not none
    and keys.left[left] == keys.right[right]
    and is_allowed(left, right)
}

inline spec fn is_measured(
  pair: Pair,
  is_allowed: fn(Size, Size) -> Bool,
  distance: fn(Size, Size) -> Int?,
) -> Bool {
  is_allowed(pair.left, pair.right) and distance(pair.left, pair.right) == pair.distance
}

// A proof's numbers have no limit, so it only knows this of a distance that has really been
// returned.
spec fn is_an_int(distance: Int?) -> Bool {
  distance is some(its) and Int.min_value() <= its <= Int.max_value()
}

spec fn is_less(a: Int?, b: Int?) -> Bool { a is some(x) and b is some(y) and x < y }

// Whether `left` is matched with an item that's closer to it than `right` is.
pub spec fn has_closer_right(
  verdicts: Verdicts,
  left: Size,
  right: Size,
  distance: fn(Size, Size) -> Int?,
) -> Bool {
  any other: Size {
    verdicts.matches(left, other) and is_less(distance(left, other), distance(left, right))
  }
}

// The same, of `right`.
pub spec fn has_closer_left(
  verdicts: Verdicts,
  left: Size,
  right: Size,
  distance: fn(Size, Size) -> Int?,
) -> Bool {
  any other: Size {
    verdicts.matches(other, right) and is_less(distance(other, right), distance(left, right))
  }
}

// Whether each of the candidates of `left` is matched with a closer item.
pub spec fn has_lost_every_right(
  verdicts: Verdicts,
  left: Size,
  may_pair: fn(Size, Size) -> Bool,
  distance: fn(Size, Size) -> Int?,
) -> Bool {
  every right: Size {
    not may_pair(left, right) or has_closer_left(verdicts, left, right, distance)
  }
}

// The same, of `right`.
pub spec fn has_lost_every_left(
  verdicts: Verdicts,
  right: Size,
  may_pair: fn(Size, Size) -> Bool,
  distance: fn(Size, Size) -> Int?,
) -> Bool {
  every left: Size {
    not may_pair(left, right) or has_closer_right(verdicts, left, right, distance)
  }
}

// Whether every two candidates have a distance.
pub spec fn are_measured(
  may_pair: fn(Size, Size) -> Bool,
  distance: fn(Size, Size) -> Int?,
) -> Bool {
  every left: Size, right: Size {
    not may_pair(left, right) or distance(left, right) is not none
  }
}

pub spec fn follows_the_rule(
  verdicts: Verdicts,
  may_pair: fn(Size, Size) -> Bool,
  distance: fn(Size, Size) -> Int?,
) -> Bool {
  opaque
  ends_fairly(verdicts, may_pair, distance)
    and (not are_measured(may_pair, distance) or matches_winners(verdicts, may_pair, distance))
    and leaves_out_the_losers(verdicts, may_pair, distance)
}

// Whether the items that are in no group are just those that have no candidate, or lost them all.
pub spec fn leaves_out_the_losers(
  verdicts: Verdicts,
  may_pair: fn(Size, Size) -> Bool,
  distance: fn(Size, Size) -> Int?,
) -> Bool {
  (every left, verdict in verdicts.left {
    (verdict is not :joins(_)) == has_lost_every_right(verdicts, left, may_pair, distance)
  })
    and every right, verdict in verdicts.right {
      (verdict is not :joins(_)) == has_lost_every_left(verdicts, right, may_pair, distance)
    }
}

// Whether only candidates are matched, and any two that aren't are held together or have lost one
// of their items to a closer pair.
pub spec fn ends_fairly(
  verdicts: Verdicts,
  may_pair: fn(Size, Size) -> Bool,
  distance: fn(Size, Size) -> Int?,
) -> Bool {
  every left: Size, right: Size {
    if may_pair(left, right) {
      verdicts.matches(left, right)
        or verdicts.holds(left, right)
        or has_closer_right(verdicts, left, right, distance)
        or has_closer_left(verdicts, left, right, distance)
    } else {
      not verdicts.matches(left, right)
    }
  }
}

// Whether two candidates are matched just if each of their others is farther or has a closer match.
pub spec fn matches_winners(
  verdicts: Verdicts,
  may_pair: fn(Size, Size) -> Bool,
  distance: fn(Size, Size) -> Int?,
) -> Bool {
  every left: Size, right: Size {
    verdicts.matches(left, right) == wins(verdicts, left, right, may_pair, distance)
  }
}

pub spec fn wins(
  verdicts: Verdicts,
  left: Size,
  right: Size,
  may_pair: fn(Size, Size) -> Bool,
  distance: fn(Size, Size) -> Int?,
) -> Bool {
  may_pair(left, right)
    and (every rival: Size {
      if rival != left and may_pair(rival, right) {
        is_less(distance(left, right), distance(rival, right))
          or has_closer_right(verdicts, rival, right, distance)
      }
    })
    and every rival: Size {
      if rival != right and may_pair(left, rival) {
        is_less(distance(left, right), distance(left, rival))
          or has_closer_left(verdicts, left, rival, distance)
      }
    }
}

// Whether the standings come from just these candidates and distances.
spec fn settles_the_candidates(
  standings: Standings,
  may_pair: fn(Size, Size) -> Bool,
  distance: fn(Size, Size) -> Int?,
) -> Bool {
  opaque
  standings.is_sound()
    and (every left: Size, right: Size {
      not may_pair(left, right) or is_an_int(distance(left, right))
    })
    and every pair: Pair {
      standings.seen.has(pair)
        == (may_pair(pair.left, pair.right) and distance(pair.left, pair.right) == pair.distance)
    }
}

// Whether the verdicts match and hold what the standings do.
spec fn verdicts_follow(
  verdicts: Verdicts,
  standings: Standings,
  may_pair: fn(Size, Size) -> Bool,
) -> Bool {
  every left: Size, right: Size {
    verdicts.matches(left, right) == standings.pairs(left, right)
      and if may_pair(left, right) and standings.holds(left, right) { verdicts.holds(left, right) }
  }
}
