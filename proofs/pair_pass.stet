// Lemmas for match_pairs. They turn what passes/pairs.stet claims of indexes into the rules about
// rows.

part of reconcile

// The whole proof of match_pairs. The lemmas below are its parts.
proof fn pair_pass_keeps_its_rules<L: Owned, R: Owned, K: Key + Copy>(
  before: Reconciliation<L, R>,
  after: Reconciliation<L, R>,
  pass: Str,
  decided: Verdicts,
  keys: Keys<K>,
  apart_indexes: apart.Indexes,
  left_key: fn(L) -> K?,
  right_key: fn(R) -> K?,
  veto: pure fn(L, R) -> Bool uses nothing,
  distance: pure fn(L, R) -> Int fails NoDistance uses nothing,
) {
  spec lefts = before.left_leftovers
  spec rights = before.right_leftovers

  // This is what pairs.decide was given.
  require before.is_valid()
  require keys.left.size == lefts.size and every i, a in lefts { keys.left[i] == left_key(a.item) }
  require keys.right.size == rights.size
    and every j, b in rights { keys.right[j] == right_key(b.item) }
  require every i, a in lefts {
    every j, b in rights {
      apart_indexes.has((i, j)) == before.has_kept_apart(a.position, b.position)
    }
  }

  // This is what it claims.
  require decided.left.size == lefts.size and decided.right.size == rights.size
  require pairs.has_true_reasons(
    decided,
    keys,
    apart_indexes,
    (i, j) => before.rules_out(apart_indexes, veto, i, j) == false,
  )
  require pairs.is_plain_without_distance(
    decided,
    keys,
    (i, j) => before.rules_out(apart_indexes, veto, i, j) == false,
    (i, j) => before.distance_between(distance, i, j),
  )
  require closest.follows_the_rule(
    decided,
    (x, y) => closest.are_candidates(
      keys,
      x,
      y,
      (i, j) => before.rules_out(apart_indexes, veto, i, j) == false,
    ),
    (i, j) => before.distance_between(distance, i, j),
  )

  // And this is what `apply` claims.
  require identical(after.apart_positions, before.apart_positions)
  require after.has_matched_as(before, decided) and after.has_grouped_as(before, decided)
  require are_dealt(pass, lefts, after.left_leftovers, decided.left)
  require are_dealt(pass, rights, after.right_leftovers, decided.right)

  spec has_no_distance = every a in lefts {
    every b in rights { measure(distance, a.item, b.item) is none }
  }

  claim if before.matches_none_kept_apart() { after.matches_none_kept_apart() }
  claim after.has_matched_only_leftovers(before)
  claim if has_no_distance {
    after.has_matched_clear_pairs(before, left_key, right_key, veto)
  }

  claim if before.has_distances(
    (x, y) => before.are_candidates(x, y, left_key, right_key, veto),
    (x, y) => measure(distance, x, y),
  ) {
    after.has_matched_winners(
      before,
      (x, y) => before.are_candidates(x, y, left_key, right_key, veto),
      (x, y) => measure(distance, x, y),
    )
  }

  claim after.has_settled_candidates(
    before,
    (x, y) => before.are_candidates(x, y, left_key, right_key, veto),
    (x, y) => measure(distance, x, y),
  )
  claim are_left_by(pass, lefts, after.left_leftovers, a => {
    after.left_outcome(before, a, left_key, right_key, veto, distance)
  })

  claim are_left_by(pass, rights, after.right_leftovers, b => {
    after.right_outcome(before, b, left_key, right_key, veto, distance)
  })

  prove every i, a in lefts {
    every j, b in rights {
      (before.rules_out(apart_indexes, veto, i, j) == false)
        == (not before.has_kept_apart(a.position, b.position)
          and answer(veto, a.item, b.item) == false)
    }
  }

  only_leftovers_match(before, after, decided)
  if has_no_distance {
    prove every i in 0..lefts.size {
      every j in 0..rights.size { before.distance_between(distance, i, j) is none }
    }

    prove every i: Size, j: Size {
      decided.matches(i, j) == links.is_clear_pair(
        keys,
        i,
        j,
        (x, y) => before.rules_out(apart_indexes, veto, x, y) == false,
      )
    }

    clear_pairs_by_index(
      before,
      decided,
      keys,
      (i, j) => before.rules_out(apart_indexes, veto, i, j) == false,
      left_key,
      right_key,
      veto,
    )
    clear_pairs_match(before, after, decided, keys, left_key, right_key, veto)
  }

  distances_by_index(
    before,
    after,
    decided,
    keys,
    (i, j) => before.rules_out(apart_indexes, veto, i, j) == false,
    (i, j) => before.distance_between(distance, i, j),
    (x, y) => before.are_candidates(x, y, left_key, right_key, veto),
    (x, y) => measure(distance, x, y),
  )

  apart_rows_stay_unmatched(before, after)
  left_rows_get_their_reasons(
    before,
    after,
    pass,
    decided,
    keys,
    apart_indexes,
    (i, j) => before.rules_out(apart_indexes, veto, i, j) == false,
    left_key,
    right_key,
    veto,
    distance,
  )

  right_rows_get_their_reasons(
    before,
    after,
    pass,
    decided,
    keys,
    apart_indexes,
    (i, j) => before.rules_out(apart_indexes, veto, i, j) == false,
    left_key,
    right_key,
    veto,
    distance,
  )
}

// The reason that a pair pass works out from indexes is the one that its rule gives the row.
proof fn outcome_by_index<T: Owned, K: Key + Copy>(
  key: K?,
  others: [Leftover<T>],
  key_of: fn(T) -> K?,
  is_kept_apart: fn(Size) -> Bool,
  is_vetoed: fn(T) -> Bool,
  other_keys: [K?],
  had_candidate: Bool,
  is_listed: fn(Size) -> Bool,
) {
  require other_keys.size == others.size and others.size <= 1 << 48
  require every at, other in others { other_keys[at] == key_of(other.item) }
  require every at, other in others { is_listed(at) == is_kept_apart(other.position) }
  require had_candidate
    == (key is not none and any at, other in others {
      other_keys[at] == key and not is_kept_apart(other.position) and not is_vetoed(other.item)
    })

  spec outcome = pair_outcome(key, others, key_of, is_kept_apart, is_vetoed)

  claim had_candidate == (outcome == :grouped)
  claim reasons.miss_for(key, other_keys, had_candidate, is_listed) == outcome.or_beaten(true)

  prove other_keys.has(key) == has_any(others, other => key_of(other.item) == key)
  prove (every at, each in other_keys { each != key or is_listed(at) })
    != has_any(others, other => key_of(other.item) == key and not is_kept_apart(other.position))
}

// Each left verdict is the one that the rule gives its row.
proof fn left_rows_get_their_reasons<L: Owned, R: Owned, K: Key + Copy>(
  before: Reconciliation<L, R>,
  after: Reconciliation<L, R>,
  pass: Str,
  decided: Verdicts,
  keys: Keys<K>,
  apart_indexes: apart.Indexes,
  is_allowed: fn(Size, Size) -> Bool,
  left_key: fn(L) -> K?,
  right_key: fn(R) -> K?,
  veto: pure fn(L, R) -> Bool uses nothing,
  distance: pure fn(L, R) -> Int fails NoDistance uses nothing,
) {
  spec lefts = before.left_leftovers
  spec rights = before.right_leftovers

  require keys.left.size == lefts.size and every i, a in lefts { keys.left[i] == left_key(a.item) }
  require keys.right.size == rights.size
    and every j, b in rights { keys.right[j] == right_key(b.item) }
  require decided.left.size == lefts.size and decided.right.size == rights.size
  require pairs.has_true_reasons(decided, keys, apart_indexes, is_allowed)
  require every i, a in lefts {
    every j, b in rights {
      apart_indexes.has((i, j)) == before.has_kept_apart(a.position, b.position)
        and is_allowed(i, j)
          == (not before.has_kept_apart(a.position, b.position)
            and answer(veto, a.item, b.item) == false)
    }
  }

  require every i, a in lefts {
    (decided.left[i] is not :joins(_)) == after.has_lost_every_right(
      before,
      a.row(),
      (x, y) => before.are_candidates(x, y, left_key, right_key, veto),
      (x, y) => measure(distance, x, y),
    )
  }

  require are_dealt(pass, lefts, after.left_leftovers, decided.left)

  claim are_left_by(pass, lefts, after.left_leftovers, a => {
    after.left_outcome(before, a, left_key, right_key, veto, distance)
  })

  prove every i, a in lefts {
    decided.left[i].outcome()
      == pair_outcome(
        left_key(a.item),
        rights,
        right_key,
        at => before.has_kept_apart(a.position, at),
        b => answer(veto, a.item, b) != false,
      ).or_beaten(decided.left[i] is not :joins(_))
  } by {
    outcome_by_index(
      keys.left[i],
      rights,
      right_key,
      at => before.has_kept_apart(a.position, at),
      b => answer(veto, a.item, b) != false,
      keys.right,
      pairs.left_has_candidate(keys, i, is_allowed),
      j => apart_indexes.has((i, j)),
    )
  }

  dealt_by_rule(pass, lefts, after.left_leftovers, decided.left, a => {
    after.left_outcome(before, a, left_key, right_key, veto, distance)
  })
}

// The same goes for the right. In one lemma, the two need a long search.
proof fn right_rows_get_their_reasons<L: Owned, R: Owned, K: Key + Copy>(
  before: Reconciliation<L, R>,
  after: Reconciliation<L, R>,
  pass: Str,
  decided: Verdicts,
  keys: Keys<K>,
  apart_indexes: apart.Indexes,
  is_allowed: fn(Size, Size) -> Bool,
  left_key: fn(L) -> K?,
  right_key: fn(R) -> K?,
  veto: pure fn(L, R) -> Bool uses nothing,
  distance: pure fn(L, R) -> Int fails NoDistance uses nothing,
) {
  spec lefts = before.left_leftovers
  spec rights = before.right_leftovers

  require keys.left.size == lefts.size and every i, a in lefts { keys.left[i] == left_key(a.item) }
  require keys.right.size == rights.size
    and every j, b in rights { keys.right[j] == right_key(b.item) }
  require decided.left.size == lefts.size and decided.right.size == rights.size
  require pairs.has_true_reasons(decided, keys, apart_indexes, is_allowed)
  require every i, a in lefts {
    every j, b in rights {
      apart_indexes.has((i, j)) == before.has_kept_apart(a.position, b.position)
        and is_allowed(i, j)
          == (not before.has_kept_apart(a.position, b.position)
            and answer(veto, a.item, b.item) == false)
    }
  }

  require every j, b in rights {
    (decided.right[j] is not :joins(_)) == after.has_lost_every_left(
      before,
      b.row(),
      (x, y) => before.are_candidates(x, y, left_key, right_key, veto),
      (x, y) => measure(distance, x, y),
    )
  }

  require are_dealt(pass, rights, after.right_leftovers, decided.right)

  claim are_left_by(pass, rights, after.right_leftovers, b => {
    after.right_outcome(before, b, left_key, right_key, veto, distance)
  })

  prove every j, b in rights {
    decided.right[j].outcome()
      == pair_outcome(
        right_key(b.item),
        lefts,
        left_key,
        at => before.has_kept_apart(at, b.position),
        a => answer(veto, a, b.item) != false,
      ).or_beaten(decided.right[j] is not :joins(_))
  } by {
    outcome_by_index(
      keys.right[j],
      lefts,
      left_key,
      at => before.has_kept_apart(at, b.position),
      a => answer(veto, a, b.item) != false,
      keys.left,
      pairs.right_has_candidate(keys, j, is_allowed),
      i => apart_indexes.has((i, j)),
    )
  }

  dealt_by_rule(pass, rights, after.right_leftovers, decided.right, b => {
    after.right_outcome(before, b, left_key, right_key, veto, distance)
  })
}

proof fn only_leftovers_match<L: Owned, R: Owned>(
  before: Reconciliation<L, R>,
  after: Reconciliation<L, R>,
  decided: Verdicts,
) {
  require after.has_matched_as(before, decided)
  claim after.has_matched_only_leftovers(before)
}

proof fn apart_rows_stay_unmatched<L: Owned, R: Owned>(
  before: Reconciliation<L, R>,
  after: Reconciliation<L, R>,
) {
  require identical(after.apart_positions, before.apart_positions)
  require after.has_matched_only_leftovers(before)
  require every a in before.left_leftovers {
    every b in before.right_leftovers {
      not (before.has_kept_apart(a.position, b.position) and after.has_matched(a.row(), b.row()))
    }
  }

  claim if before.matches_none_kept_apart() { after.matches_none_kept_apart() }
}

proof fn clear_pairs_by_index<L: Owned, R: Owned, K: Key + Copy>(
  before: Reconciliation<L, R>,
  decided: Verdicts,
  keys: Keys<K>,
  is_allowed: fn(Size, Size) -> Bool,
  left_key: fn(L) -> K?,
  right_key: fn(R) -> K?,
  veto: pure fn(L, R) -> Bool uses nothing,
) {
  spec lefts = before.left_leftovers
  spec rights = before.right_leftovers

  require keys.left.size == lefts.size and every i, a in lefts { keys.left[i] == left_key(a.item) }
  require keys.right.size == rights.size
    and every j, b in rights { keys.right[j] == right_key(b.item) }
  require every i, a in lefts {
    every j, b in rights {
      is_allowed(i, j)
        == (not before.has_kept_apart(a.position, b.position)
          and answer(veto, a.item, b.item) == false)
    }
  }

  require every i: Size, j: Size {
    decided.matches(i, j) == links.is_clear_pair(keys, i, j, is_allowed)
  }

  claim every i in 0..lefts.size {
    every j in 0..rights.size {
      decided.matches(i, j) == before.is_clear_pair(i, j, (x, y) => {
        left_key(x) is not none and left_key(x) == right_key(y) and answer(veto, x, y) == false
      })
    }
  }

  // Without this half, the next step needs a long search.
  prove every i in 0..lefts.size {
    every j in 0..rights.size {
      if before.is_clear_pair(i, j, (x, y) => {
        left_key(x) is not none and left_key(x) == right_key(y) and answer(veto, x, y) == false
      }) {
        links.is_clear_pair(keys, i, j, is_allowed)
      }
    }
  }
}

proof fn clear_pairs_match<L: Owned, R: Owned, K: Key + Copy>(
  before: Reconciliation<L, R>,
  after: Reconciliation<L, R>,
  decided: Verdicts,
  keys: Keys<K>,
  left_key: fn(L) -> K?,
  right_key: fn(R) -> K?,
  veto: pure fn(L, R) -> Bool uses nothing,
) {
  spec lefts = before.left_leftovers
  spec rights = before.right_leftovers

  // The keys show that the key functions return.
  require keys.left.size == lefts.size and every i, a in lefts { keys.left[i] == left_key(a.item) }
  require keys.right.size == rights.size
    and every j, b in rights { keys.right[j] == right_key(b.item) }
  require after.has_matched_as(before, decided)
  require every i in 0..lefts.size {
    every j in 0..rights.size {
      decided.matches(i, j) == before.is_clear_pair(i, j, (x, y) => {
        left_key(x) is not none and left_key(x) == right_key(y) and answer(veto, x, y) == false
      })
    }
  }

  claim after.has_matched_clear_pairs(before, left_key, right_key, veto)
}

// Two leftovers weren't matched before a pass, so they are after it just if it matched them.
proof fn matches_by_index<L: Owned, R: Owned>(
  before: Reconciliation<L, R>,
  after: Reconciliation<L, R>,
  decided: Verdicts,
) {
  require before.is_valid() and after.has_matched_as(before, decided)
  claim every i, a in before.left_leftovers {
    every j, b in before.right_leftovers {
      after.has_matched(a.row(), b.row()) == decided.matches(i, j)
    }
  }

  prove every a in before.left_leftovers {
    times_left_over(before.left_leftovers, a.row()) > 0
      and before.times_on_left(a.row()) == 1
      and times_among_left(before.matches, a.row()) == 0
  }

  prove every a in before.left_leftovers {
    every b in before.right_leftovers { not before.has_matched(a.row(), b.row()) }
  }
}

// The leftovers at two indexes win just if the indexes do.
proof fn wins_by_index<L: Owned, R: Owned>(
  before: Reconciliation<L, R>,
  after: Reconciliation<L, R>,
  decided: Verdicts,
  i: Int,
  j: Int,
  may_pair: fn(Size, Size) -> Bool,
  distance_at: fn(Size, Size) -> Int?,
  are_candidates: fn(Row<L>, Row<R>) -> Bool,
  distance: fn(L, R) -> Int?,
) {
  spec lefts = before.left_leftovers
  spec rights = before.right_leftovers

  require are_in_order(lefts) and are_in_order(rights)
  require 0 <= i < lefts.size and 0 <= j < rights.size
  require every at: Size {
    may_pair(at, j) == (at < lefts.size and are_candidates(lefts[at].row(), rights[j].row()))
      and may_pair(i, at) == (at < rights.size and are_candidates(lefts[i].row(), rights[at].row()))
  }

  require every at, rival in lefts {
    distance_at(at, j) == distance(rival.item, rights[j].item)
      and closest.has_closer_right(decided, at, j, distance_at)
        == after.has_closer_right(before, rival.row(), rights[j].item, distance)
  }

  require every at, rival in rights {
    distance_at(i, at) == distance(lefts[i].item, rival.item)
      and closest.has_closer_left(decided, i, at, distance_at)
        == after.has_closer_left(before, lefts[i].item, rival.row(), distance)
  }

  claim after.wins(before, lefts[i].row(), rights[j].row(), are_candidates, distance)
    == closest.wins(decided, i, j, may_pair, distance_at)

  prove every at, rival in lefts { (rival.position == lefts[i].position) == (at == i) }
  prove every at, rival in rights { (rival.position == rights[j].position) == (at == j) }
}

// What a pair pass works out from indexes is what its rules about a distance say of the rows. The
// last two parameters say of rows what the three before them say of indexes.
proof fn distances_by_index<L: Owned, R: Owned, K: Key + Copy>(
  before: Reconciliation<L, R>,
  after: Reconciliation<L, R>,
  decided: Verdicts,
  keys: Keys<K>,
  is_allowed: fn(Size, Size) -> Bool,
  distance_at: fn(Size, Size) -> Int?,
  are_candidates: fn(Row<L>, Row<R>) -> Bool,
  distance: fn(L, R) -> Int?,
) {
  spec lefts = before.left_leftovers
  spec rights = before.right_leftovers

  require before.is_valid()
  require decided.left.size == lefts.size and decided.right.size == rights.size
  require keys.left.size == lefts.size and keys.right.size == rights.size
  require closest.follows_the_rule(
    decided,
    (x, y) => closest.are_candidates(keys, x, y, is_allowed),
    distance_at,
  )
  require after.has_matched_as(before, decided)
  require every i, a in lefts {
    every j, b in rights {
      if decided.holds(i, j) { after.has_held(a.row(), b.row()) }
    }
  }

  require every i, a in lefts {
    every j, b in rights {
      closest.are_candidates(keys, i, j, is_allowed) == are_candidates(a.row(), b.row())
    }
  }

  require every i, a in lefts {
    every j, b in rights { distance_at(i, j) == distance(a.item, b.item) }
  }

  claim after.has_settled_candidates(before, are_candidates, distance)
  claim if before.has_distances(are_candidates, distance) {
    after.has_matched_winners(before, are_candidates, distance)
  }

  claim every i, a in lefts {
    (decided.left[i] is not :joins(_))
      == after.has_lost_every_right(before, a.row(), are_candidates, distance)
  }

  claim every j, b in rights {
    (decided.right[j] is not :joins(_))
      == after.has_lost_every_left(before, b.row(), are_candidates, distance)
  }

  matches_by_index(before, after, decided)
  prove every i, a in lefts {
    every j, b in rights {
      after.has_closer_right(before, a.row(), b.item, distance)
        == closest.has_closer_right(decided, i, j, distance_at)
    }
  }

  prove every i, a in lefts {
    every j, b in rights {
      after.has_closer_left(before, a.item, b.row(), distance)
        == closest.has_closer_left(decided, i, j, distance_at)
    }
  }

  prove every i, a in lefts {
    every j, b in rights {
      after.wins(before, a.row(), b.row(), are_candidates, distance) == closest.wins(
        decided,
        i,
        j,
        (x, y) => closest.are_candidates(keys, x, y, is_allowed),
        distance_at,
      )
    }
  } by {
    wins_by_index(
      before,
      after,
      decided,
      i,
      j,
      (x, y) => closest.are_candidates(keys, x, y, is_allowed),
      distance_at,
      are_candidates,
      distance,
    )
  }

  prove closest.ends_fairly(
    decided,
    (x, y) => closest.are_candidates(keys, x, y, is_allowed),
    distance_at,
  )
  prove every i in 0..lefts.size {
    every j in 0..rights.size {
      if closest.are_candidates(keys, i, j, is_allowed) {
        decided.matches(i, j)
          or decided.holds(i, j)
          or closest.has_closer_right(decided, i, j, distance_at)
          or closest.has_closer_left(decided, i, j, distance_at)
      } else {
        not decided.matches(i, j)
      }
    }
  }

  prove every i, a in lefts {
    every j, b in rights {
      are_candidates(a.row(), b.row()) or not decided.matches(i, j)
    }
  }

  prove closest.leaves_out_the_losers(
    decided,
    (x, y) => closest.are_candidates(keys, x, y, is_allowed),
    distance_at,
  )
  prove every i, a in lefts {
    after.has_lost_every_right(before, a.row(), are_candidates, distance)
      == closest.has_lost_every_right(
        decided,
        i,
        (x, y) => closest.are_candidates(keys, x, y, is_allowed),
        distance_at,
      )
  }

  prove every j, b in rights {
    after.has_lost_every_left(before, b.row(), are_candidates, distance)
      == closest.has_lost_every_left(
        decided,
        j,
        (x, y) => closest.are_candidates(keys, x, y, is_allowed),
        distance_at,
      )
  }

  prove if before.has_distances(are_candidates, distance) {
    closest.are_measured((x, y) => closest.are_candidates(keys, x, y, is_allowed), distance_at)
  }

  prove if before.has_distances(are_candidates, distance) {
    every i in 0..lefts.size {
      every j in 0..rights.size {
        decided.matches(i, j) == closest.wins(
          decided,
          i,
          j,
          (x, y) => closest.are_candidates(keys, x, y, is_allowed),
          distance_at,
        )
      }
    }
  }
}
