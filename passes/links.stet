// Groups the items that a chain of candidates links. A group of just two is a match, and any other
// is ambiguous. An item that has a key but no candidate is left undecided.

part proofs/links

import ./keys { Cluster, Keys, has_no_repeats, indexes_of }
import ./verdicts { Outcome, Verdicts }

// `is_allowed` takes a left and a right index, and is only asked about items whose keys are equal.
pub fn group<K: Key + Copy>(
  keys: Keys<K>,
  is_allowed: pure fn(Size, Size) -> Bool uses nothing,
) -> Verdicts {
  spec applies = keys.is_sound()

  claim if applies {
    every left: Size, right: Size {
      result.matches(left, right) == is_clear_pair(keys, left, right, is_allowed)
    }
  }

  claim if applies { result.is_sound() }
  claim result.left.size == keys.left.size and result.right.size == keys.right.size
  claim if applies {
    every left, verdict in result.left {
      verdict.outcome()
        == outcome_for(keys.left[left], keys.right, right => is_allowed(left, right))
    }
  }

  claim if applies {
    every right, verdict in result.right {
      verdict.outcome()
        == outcome_for(keys.right[right], keys.left, left => is_allowed(left, right))
    }
  }

  // Two candidates get the same verdict, so they're in the same group.
  claim if applies {
    every left, key in keys.left {
      every right in 0..keys.right.size {
        if key is not none and keys.right[right] == key and is_allowed(left, right) {
          result.left[left] == result.right[right]
        }
      }
    }
  }

  var verdicts = Verdicts.new(keys.left, keys.right)
  for key, same_key in keys.clusters {
    invariant if applies { verdicts.is_sound() }
    invariant if applies {
      every left: Size, right: Size {
        verdicts.matches(left, right)
          == (is_clear_pair(keys, left, right, is_allowed)
            and keys.left[left] is some(common)
            and not _rest.has(common))
      }
    }

    // The items whose key isn't done yet are still undecided.
    invariant verdicts.left.size == keys.left.size and verdicts.right.size == keys.right.size
    invariant if applies {
      every left, verdict in verdicts.left {
        verdict.outcome()
          == if keys.left[left] is some(its) and _rest.has(its) {
            :undecided
          } else {
            outcome_for(keys.left[left], keys.right, right => is_allowed(left, right))
          }
      }
    }

    invariant if applies {
      every right, verdict in verdicts.right {
        verdict.outcome()
          == if keys.right[right] is some(its) and _rest.has(its) {
            :undecided
          } else {
            outcome_for(keys.right[right], keys.left, left => is_allowed(left, right))
          }
      }
    }

    invariant if applies {
      every left, maybe_key in keys.left {
        every right in 0..keys.right.size {
          if maybe_key is not none and keys.right[right] == maybe_key and is_allowed(left, right) {
            verdicts.left[left] == verdicts.right[right]
          }
        }
      }
    }

    proof if applies {
      keys.members_have_the_key(key, same_key)
      prove every left: Size, right: Size {
        is_alone(same_key, left, right, is_allowed)
          == (is_clear_pair(keys, left, right, is_allowed) and keys.left[left] == key)
      }

      prove verdicts.is_undecided(same_key)
    }

    spec before = verdicts
    if same_key.has_both_sides() { group_key(edit verdicts, same_key, is_allowed) }

    // Without these three steps, the last invariant needs a long search.
    proof if applies {
      prove every left in same_key.left {
        every right in same_key.right {
          if is_allowed(left, right) { verdicts.left[left] == verdicts.right[right] }
        }
      }

      prove every left in 0..keys.left.size {
        keys.left[left] == key or verdicts.left[left] == before.left[left]
      }

      prove every right in 0..keys.right.size {
        keys.right[right] == key or verdicts.right[right] == before.right[right]
      }
    }
  }

  verdicts
}

// Groups the items that share one key. The veto may split them into several sets of rivals.
fn group_key(
  edit verdicts: Verdicts,
  same_key: Cluster,
  is_allowed: pure fn(Size, Size) -> Bool uses nothing,
) {
  require same_key.is_within(verdicts.left.size, verdicts.right.size)

  spec applies =
    has_no_repeats(same_key) and (old verdicts).is_sound() and (old verdicts).is_undecided(same_key)

  claim if applies { verdicts.is_sound() }
  claim if applies {
    every left: Size, right: Size {
      if same_key.has_either(left, right) {
        verdicts.matches(left, right) == is_alone(same_key, left, right, is_allowed)
      } else {
        verdicts.matches(left, right) == (old verdicts).matches(left, right)
      }
    }
  }

  claim verdicts.left.size == old verdicts.left.size
    and verdicts.right.size == old verdicts.right.size
  claim if applies {
    every left, verdict in verdicts.left {
      if same_key.left.has(left) {
        verdict.outcome() == outcome_among(same_key.right, right => is_allowed(left, right))
      } else {
        verdict == (old verdicts).left[left]
      }
    }
  }

  claim if applies {
    every right, verdict in verdicts.right {
      if same_key.right.has(right) {
        verdict.outcome() == outcome_among(same_key.left, left => is_allowed(left, right))
      } else {
        verdict == (old verdicts).right[right]
      }
    }
  }

  claim if applies {
    every left in same_key.left {
      every right in same_key.right {
        if is_allowed(left, right) { verdicts.left.get(left) == verdicts.right.get(right) }
      }
    }
  }

  // Most keys have one item a side, and those need no lists to search through.
  if same_key.left.size == 1 and same_key.right.size == 1 {
    if is_allowed(same_key.left[0], same_key.right[0]) { verdicts.add_group(same_key, :matched) }
    return
  }

  var waiting = copy same_key
  while not waiting.left.is_empty() {
    decreases waiting.left.size
    invariant waiting.is_within(verdicts.left.size, verdicts.right.size)

    // No item that is waiting has a candidate that isn't, and all the others have been dealt with.
    invariant if applies {
      has_no_repeats(waiting) and is_closed_part(waiting, same_key, is_allowed)
    }

    invariant if applies {
      every left: Size, right: Size {
        verdicts.matches(left, right)
          == if (same_key.left.has(left) and not waiting.left.has(left))
              or (same_key.right.has(right) and not waiting.right.has(right)) {
                is_alone(same_key, left, right, is_allowed)
              } else {
                (old verdicts).matches(left, right)
              }
      }
    }

    invariant verdicts.left.size == old verdicts.left.size
      and verdicts.right.size == old verdicts.right.size
    invariant if applies {
      every left, verdict in verdicts.left {
        if same_key.left.has(left) and not waiting.left.has(left) {
          verdict.outcome() == outcome_among(same_key.right, right => is_allowed(left, right))
        } else {
          verdict == (old verdicts).left[left]
        }
      }
    }

    invariant if applies {
      every right, verdict in verdicts.right {
        if same_key.right.has(right) and not waiting.right.has(right) {
          verdict.outcome() == outcome_among(same_key.left, left => is_allowed(left, right))
        } else {
          verdict == (old verdicts).right[right]
        }
      }
    }

    invariant if applies {
      every left in same_key.left {
        every right in same_key.right {
          if is_allowed(left, right) and not waiting.left.has(left) {
            verdicts.left.get(left) == verdicts.right.get(right)
          }
        }
      }
    }

    invariant if applies { verdicts.is_sound() and verdicts.is_undecided(waiting) }

    spec before = waiting
    linked = take_linked(edit waiting, is_allowed)
    proof if applies {
      prove every left: Size, right: Size {
        if before.left.has(left) or before.right.has(right) {
          is_alone(same_key, left, right, is_allowed) == is_alone(before, left, right, is_allowed)
        }
      }

      prove every index: Size {
        before.left.has(index) == (linked.left.has(index) or waiting.left.has(index))
          and not (linked.left.has(index) and waiting.left.has(index))
      }

      prove every index: Size {
        before.right.has(index) == (linked.right.has(index) or waiting.right.has(index))
          and not (linked.right.has(index) and waiting.right.has(index))
      }

      prove every left: Size, right: Size {
        if linked.left.has(left) or linked.right.has(right) {
          is_alone(same_key, left, right, is_allowed)
            == (linked.left.size == 1
              and linked.right.size == 1
              and linked.left.has(left)
              and linked.right.has(right))
        }
      }

      outcomes_of_linked(same_key, before, linked, is_allowed)
    }

    if linked.left.size == 1 and linked.right.size == 1 {
      verdicts.add_group(linked, :matched)
    } else if not linked.right.is_empty() {
      verdicts.add_group(linked, :ambiguous)
    }

    // Without these two steps, the search gives up for some users' vetoes.
    proof if applies {
      prove every left in linked.left {
        verdicts.left[left].outcome()
          == outcome_among(same_key.right, right => is_allowed(left, right))
      }

      prove every right in linked.right {
        verdicts.right[right].outcome()
          == outcome_among(same_key.left, left => is_allowed(left, right))
      }
    }
  }
}

// Removes a left item from `waiting`, with its candidates, their candidates and so on, and returns
// them. Each question to `is_allowed` either removes an item or finds a vetoed pair, so a key that
// thousands of items share is only slow if most of their pairs are vetoed.
fn take_linked(
  edit waiting: Cluster,
  is_allowed: pure fn(Size, Size) -> Bool uses nothing,
) -> Cluster {
  require waiting.left.size > 0

  spec applies = has_no_repeats(old waiting)

  claim is_split(old waiting, result, waiting) and result.left.size > 0
  claim waiting.left.size < old waiting.left.size
  claim is_closed_part(waiting, old waiting, is_allowed)
  claim every left: Size, right: Size {
    if applies and (result.left.has(left) or result.right.has(right)) {
      is_alone(old waiting, left, right, is_allowed)
        == (result.left == [left] and result.right == [right])
    }
  }

  claim is_closed_part(result, old waiting, is_allowed) and have_candidates(result, is_allowed)

  seed = waiting.left.remove(waiting.left.size - 1)
  var linked = Cluster { left: [seed] }, left_done = 0, right_done = 0
  loop {
    decreases waiting.left.size
      + waiting.right.size
      + linked.left.size
      + linked.right.size
      - left_done
      - right_done
    invariant linked.left.size + waiting.left.size == old waiting.left.size
      and linked.right.size + waiting.right.size == old waiting.right.size
    invariant is_split(old waiting, linked, waiting)
    invariant 0 <= left_done <= linked.left.size and 0 <= right_done <= linked.right.size
    invariant linked.left.size > 0
      and linked.left[0] == seed
      and (right_done > 0 or linked.left.size == 1)
      and (left_done > 0 or linked.right.size == 0)

    // An item that is done has no candidate that is still waiting.
    invariant every at in 0..left_done {
      every right in waiting.right { not is_allowed(linked.left[at], right) }
    }

    invariant every at in 0..right_done {
      every left in waiting.left { not is_allowed(left, linked.right[at]) }
    }

    invariant linked.right.size == 0 or is_allowed(seed, linked.right[0])

    // Each item after the seed was linked by a candidate.
    invariant every right in linked.right {
      any left in linked.left { is_allowed(left, right) }
    }

    invariant every left in linked.left {
      left == seed or any right in linked.right { is_allowed(left, right) }
    }

    // Two items that are each other's only candidate are never linked to a third.
    invariant every left: Size, right: Size {
      if is_alone(old waiting, left, right, is_allowed)
          and (linked.left.has(left) or linked.right.has(right)) {
        (every each in linked.left { each == left })
          and every each in linked.right { each == right }
      }
    }

    spec before = linked
    prove every each in linked.left + waiting.left { (old waiting).left.has(each) }
    prove every each in linked.right + waiting.right { (old waiting).right.has(each) }
    if linked.left.get(left_done) is some(left) {
      move_where(edit waiting.right, edit linked.right, right => is_allowed(left, right))
      prove every each in linked.right {
        before.right.has(each) or (is_allowed(left, each) and (old waiting).right.has(each))
      }

      prove before.left.has(left) and (old waiting).left.has(left)
      left_done += 1
    } else if linked.right.get(right_done) is some(right) {
      move_where(edit waiting.left, edit linked.left, left => is_allowed(left, right))
      prove every each in linked.left {
        before.left.has(each) or (is_allowed(each, right) and (old waiting).left.has(each))
      }

      prove before.right.has(right) and (old waiting).right.has(right)
      right_done += 1
    } else {
      prove every left in linked.left {
        every right in waiting.right { not is_allowed(left, right) }
      }

      prove every right in linked.right {
        every left in waiting.left { not is_allowed(left, right) }
      }

      prove every each in (old waiting).left { linked.left.has(each) or waiting.left.has(each) }
      prove every each in (old waiting).right { linked.right.has(each) or waiting.right.has(each) }
      prove is_closed_part(linked, old waiting, is_allowed)
      prove every left: Size, right: Size {
        if linked.left == [left] and linked.right == [right] {
          is_alone(old waiting, left, right, is_allowed)
        }
      }

      proof if applies {
        prove has_no_repeats(linked)
        first_two_differ(linked.left)
        first_two_differ(linked.right)
      }

      return linked
    }
  }
}

fn move_where(
  edit source: List<Size>,
  edit target: List<Size>,
  should_move: pure fn(Size) -> Bool uses nothing,
) {
  claim source == (old source).filter(index => not should_move(index))
  claim target == old target + (old source).filter(index => should_move(index))
  claim every index: Size {
    source.has(index) == ((old source).has(index) and not should_move(index))
  }

  claim every index: Size {
    target.has(index)
      == ((old target).has(index) or ((old source).has(index) and should_move(index)))
  }

  claim source.size + target.size == old source.size + old target.size
  claim every at in old target.size..target.size { should_move(target[at]) }

  var kept = 0
  for at in 0..source.size {
    invariant kept <= at and source.size == old source.size and source[at..] == (old source)[at..]
    invariant source[..kept] == (old source)[..at].filter(index => not should_move(index))
    invariant target == old target + (old source)[..at].filter(index => should_move(index))

    index = source[at]
    if should_move(index) {
      target.push(index)
    } else {
      source[kept] = index
      kept += 1
    }
  }

  source.truncate(kept)
}

// The claims above are written in terms of these definitions.

// What becomes of an item, given its key. `is_allowed` takes an index on the other side.
pub inline spec fn outcome_for<K: Key + Copy>(
  maybe_key: K?,
  other_keys: [K?],
  is_allowed: fn(Size) -> Bool,
) -> Outcome {
  key = maybe_key else return :no_key
  outcome_among(indexes_of(other_keys, key), is_allowed)
}

// The same, given the items on the other side that share its key.
inline spec fn outcome_among(others: [Int], is_allowed: fn(Size) -> Bool) -> Outcome {
  if has_candidate(others, is_allowed) { :grouped } else { :undecided }
}

spec fn has_candidate(others: [Int], is_allowed: fn(Size) -> Bool) -> Bool {
  any other in others { is_allowed(other) }
}

// Whether two items are each other's only candidate.
pub spec fn is_clear_pair<K: Key + Copy>(
  keys: Keys<K>,
  left: Size,
  right: Size,
  is_allowed: fn(Size, Size) -> Bool,
) -> Bool {
  left < keys.left.size
    and right < keys.right.size
    and keys.left[left] is not none
    and keys.left[left] == keys.right[right]
    and is_allowed(left, right)
    and (every rival: Size {
      if rival < keys.left.size
          and keys.left[rival] == keys.right[right]
          and is_allowed(rival, right) {
        rival == left
      }
    })
    and every rival: Size {
      if rival < keys.right.size
          and keys.right[rival] == keys.left[left]
          and is_allowed(left, rival) {
        rival == right
      }
    }
}

// The same, among items that are known to share a key.
spec fn is_alone(
  among: Cluster,
  left: Size,
  right: Size,
  is_allowed: fn(Size, Size) -> Bool,
) -> Bool {
  among.left.has(left)
    and among.right.has(right)
    and is_allowed(left, right)
    and (every rival in among.left {
      if is_allowed(rival, right) { rival == left }
    })
    and every rival in among.right {
      if is_allowed(left, rival) { rival == right }
    }
}

spec fn is_split(whole: Cluster, a: Cluster, b: Cluster) -> Bool {
  every index: Size {
    whole.left.count_of(index) == a.left.count_of(index) + b.left.count_of(index)
      and whole.right.count_of(index) == a.right.count_of(index) + b.right.count_of(index)
  }
}

// Whether `piece` is a part of `whole` that has all of its own items' candidates.
spec fn is_closed_part(piece: Cluster, whole: Cluster, is_allowed: fn(Size, Size) -> Bool) -> Bool {
  (every left in piece.left { whole.left.has(left) })
    and (every right in piece.right { whole.right.has(right) })
    and every left in whole.left {
      every right in whole.right {
        if is_allowed(left, right) { piece.left.has(left) == piece.right.has(right) }
      }
    }
}

// Whether every item has a candidate in the cluster, unless none is on the right.
spec fn have_candidates(cluster: Cluster, is_allowed: fn(Size, Size) -> Bool) -> Bool {
  cluster.right.size == 0
    or ((every left in cluster.left {
      any right in cluster.right { is_allowed(left, right) }
    })
      and every right in cluster.right {
        any left in cluster.left { is_allowed(left, right) }
      })
}
