// Gives a reason to each item that has a key, but that a pair pass has put in no group. The pass's
// other stages give none, and an item that has no key gets its reason from `Verdicts.new`.

part proofs/reasons

import ./apart
import ./keys { Cluster, Keys }
import ./verdicts { Outcome, Reason, Verdicts, as_outcome }

// Whether each item competed for a candidate by distance.
pub data Contenders { left: List<Bool>, right: List<Bool> }

pub fn no_contenders(left_count: Size, right_count: Size) -> Contenders {
  Contenders { left: List.filled(left_count, false), right: List.filled(right_count, false) }
}

// `plain` has the groups that there would be with no distance, which take in every candidate.
pub fn contenders_in(plain: Verdicts) -> Contenders {
  Contenders {
    left: plain.left.map(verdict => verdict is :joins(_)),
    right: plain.right.map(verdict => verdict is :joins(_)),
  }
}

pub fn give<K: Key + Copy>(
  edit verdicts: Verdicts,
  keys: Keys<K>,
  contenders: Contenders,
  apart_indexes: apart.Indexes,
) {
  require verdicts.left.size == keys.left.size and verdicts.right.size == keys.right.size
  require contenders.left.size == keys.left.size and contenders.right.size == keys.right.size

  spec before = old verdicts
  spec applies = keys.is_sound() and before.awaits_reasons(keys)

  claim verdicts.left.size == keys.left.size and verdicts.right.size == keys.right.size
  claim if applies { verdicts.has_groups_of(before) }
  claim if applies {
    every left, verdict in verdicts.left {
      verdict is :joins(_) or verdict.outcome() == left_miss(keys, contenders, apart_indexes, left)
    }
  }

  claim if applies {
    every right, verdict in verdicts.right {
      verdict is :joins(_)
        or verdict.outcome() == right_miss(keys, contenders, apart_indexes, right)
    }
  }

  for key, same_key in keys.clusters {
    invariant verdicts.left.size == keys.left.size and verdicts.right.size == keys.right.size
    invariant if applies { verdicts.has_groups_of(before) }
    invariant if applies {
      every left, verdict in verdicts.left {
        verdict is :joins(_)
          or verdict.outcome()
            == if keys.left[left] is some(its) and _rest.has(its) {
              :undecided
            } else {
              left_miss(keys, contenders, apart_indexes, left)
            }
      }
    }

    invariant if applies {
      every right, verdict in verdicts.right {
        verdict is :joins(_)
          or verdict.outcome()
            == if keys.right[right] is some(its) and _rest.has(its) {
              :undecided
            } else {
              right_miss(keys, contenders, apart_indexes, right)
            }
      }
    }

    proof if applies {
      keys.members_have_the_key(key, same_key)
      reasons_are_true(keys, key, same_key, contenders, apart_indexes)
    }

    verdicts.miss_undecided(
      same_key,
      left => reason_for(
        same_key.right,
        contenders.left[left],
        right => apart_indexes.has((left, right)),
      ),
      right => reason_for(
        same_key.left,
        contenders.right[right],
        left => apart_indexes.has((left, right)),
      ),
    )

    // Without these two steps, the invariants need a long search.
    proof if applies {
      prove every left in same_key.left {
        verdicts.left[left] is :joins(_)
          or verdicts.left[left].outcome() == left_miss(keys, contenders, apart_indexes, left)
      }

      prove every right in same_key.right {
        verdicts.right[right] is :joins(_)
          or verdicts.right[right].outcome() == right_miss(keys, contenders, apart_indexes, right)
      }
    }
  }
}

// Why an item that has a key is in no group. `counterparts` are the other side's items with its
// key.
fn reason_for(
  counterparts: [Size],
  is_contender: Bool,
  is_apart: pure fn(Size) -> Bool uses nothing,
) -> Reason {
  if counterparts.is_empty() { return :no_counterpart }
  if is_contender { return :beaten }

  // This stops at the first counterpart that isn't kept apart, so a loose key doesn't make it slow.
  if counterparts.all(is_apart) { :kept_apart } else { :vetoed }
}

// The claims above are written in terms of these definitions.

// Why an item is in no group. `is_apart` takes an index on the other side.
pub spec fn miss_for<K: Key + Copy>(
  key: K?,
  other_keys: [K?],
  had_candidate: Bool,
  is_apart: fn(Size) -> Bool,
) -> Outcome {
  if key is none { return :no_key }
  if not other_keys.has(key) { return :no_counterpart }
  if had_candidate { return :beaten }
  if every index, other in other_keys { other != key or is_apart(index) } {
    :kept_apart
  } else {
    :vetoed
  }
}

pub spec fn left_miss<K: Key + Copy>(
  keys: Keys<K>,
  contenders: Contenders,
  apart_indexes: apart.Indexes,
  left: Size,
) -> Outcome {
  require left < keys.left.size and left < contenders.left.size

  miss_for(
    keys.left[left],
    keys.right,
    contenders.left[left],
    right => apart_indexes.has((left, right)),
  )
}

pub spec fn right_miss<K: Key + Copy>(
  keys: Keys<K>,
  contenders: Contenders,
  apart_indexes: apart.Indexes,
  right: Size,
) -> Outcome {
  require right < keys.right.size and right < contenders.right.size

  miss_for(
    keys.right[right],
    keys.left,
    contenders.right[right],
    left => apart_indexes.has((left, right)),
  )
}
