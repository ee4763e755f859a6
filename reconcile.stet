// Reconciles two lists through a series of ever looser keys. Each pass sees only what the earlier
// ones left over, and candidates that are equally good are held for review.

pub module

part bookkeeping, decisions, holds, moves, refusals, rules
part proofs/apply, proofs/bookkeeping, proofs/decisions, proofs/holds, proofs/moves
part proofs/pair_pass, proofs/totals_pass

import ./passes/apart
import ./passes/batch
import ./passes/closest
import ./passes/keys { Keys, indexes_of }
import ./passes/links
import ./passes/pairs
import ./passes/reasons
import ./passes/totals
import ./passes/verdicts { GroupKind, Outcome, Verdict, Verdicts, as_outcome }

// An item, and its position in the list that it came from, counting from 0.
pub data Row<T: Owned> { position: Size, item: T }

// A match or an ambiguous group, and the name of the pass that found it. In a match that was made
// by hand, `pass` is its label.
pub data Group<L: Owned, R: Owned> {
  pass: Text,
  left: List<Row<L>>,
  right: List<Row<R>>,
  is_by_hand: Bool = false,
}

// An item that isn't matched or held. It has one miss for each pass, in the order they ran.
pub data Leftover<T: Owned> { position: Size, item: T, misses: List<Miss> }

pub data Miss { pass: Text, reason: Reason }

// Why a pass failed an item: `no_key`, `no_counterpart`, `vetoed`, `totals_differ(Totals)`,
// `kept_apart`, `ambiguous`, `held` or `beaten`.
pub type Reason = verdicts.Reason

// A group's `left` and `right` totals.
pub type Totals = verdicts.Totals

// One side of a group, as its veto sees it. It has `size`, `any`, `all`, `count`, `sum`, `min` and
// `max`, none of which depends on the order of the items.
pub type Batch<T> = batch.Batch<T>

// Two lists, and what the passes and decisions so far have made of them. At first, every item is a
// leftover.
pub type Reconciliation<L: Owned, R: Owned> {
  pub readonly matches: List<Group<L, R>>,
  pub readonly ambiguous: List<Group<L, R>>,
  pub readonly left_leftovers: List<Leftover<L>>,
  pub readonly right_leftovers: List<Leftover<R>>,
  // The names of the passes that have run.
  pub readonly passes: List<Text>,
  // The left and right positions of each two rows that a reviewer has kept apart.
  apart_positions: Set<(Int, Int)>,
  // What a decision needs to know of the rows in `ambiguous`.
  left_holds: Holds,
  right_holds: Holds,
  // How many items were given.
  left_size: Size,
  right_size: Size,
  // The lists as they were given. Only the claims read these, and they aren't stored.
  left_input: ProofOnly<List<L>>,
  right_input: ProofOnly<List<R>>,
}
  // It's valid at first, and stays so. A program that has any claim has to prove every claim on a
  // type's values and every `proved require` that it reaches, for its own items and functions. That
  // search can give up, so we have neither, and our claims suppose `is_valid` instead.
  claim every pub method {
    if (old self).is_valid() { @is_valid() }
  }

  claim every method {
    identical(@left_input, old @left_input) and identical(@right_input, old @right_input)
  }

  // Two rows that are kept apart are never in one match. That's so at first, since there are none.
  claim every pub method {
    if (old self).is_valid() and (old self).matches_none_kept_apart() { @matches_none_kept_apart() }
  }

  // Only keep_apart changes which rows are kept apart.
  claim every method except [keep_apart] { identical(@apart_positions, old @apart_positions) }

  // Nothing undoes or changes an earlier match, and only a decision changes an ambiguous group.
  claim every method { identical(@matches[..old @matches.size], old @matches) }
  claim every method except [match_by_hand, release, stop_holding] {
    identical(@ambiguous[..old @ambiguous.size], old @ambiguous)
  }

  // A row that's held keeps the misses that it had, for a decision to give back.
  claim every method except [match_by_hand, release, stop_holding] {
    if (old self).is_valid() {
      @left_holds.remember(old @left_holds, old @left_leftovers)
        and @right_holds.remember(old @right_holds, old @right_leftovers)
    }
  }

pub fn Reconciliation.new(take left: List<L>, take right: List<R>) -> Reconciliation<L, R> {
  claim result.is_valid()
  claim identical(result.left_input, old left) and identical(result.right_input, old right)
  claim identical(items_of(result.left_leftovers), old left)
    and identical(items_of(result.right_leftovers), old right)
  claim result.matches.size == 0 and result.ambiguous.size == 0 and result.passes.size == 0
  claim every a: Int, b: Int { not result.has_kept_apart(a, b) }

  Reconciliation {
    left_input: proof_only(left),
    right_input: proof_only(right),
    left_size: left.size,
    right_size: right.size,
    left_holds: Holds {},
    right_holds: Holds {},
    apart_positions: Set(),
    passes: [],
    matches: [],
    ambiguous: [],
    left_leftovers: as_leftovers(left),
    right_leftovers: as_leftovers(right),
  }
}

// Runs a pass that pairs single items. Two leftovers are candidates for each other if their keys
// are equal, they aren't kept apart and `veto` returns false. They're matched if neither has
// another candidate. Items that compete for a candidate are held in an ambiguous group, along with
// all of their candidates.
//
// With a `distance`, the closest candidates are matched, then the closest of those that remain, and
// so on. An item that loses all of its candidates that way is beaten. If an item's closest
// candidates tie, they're held, and so is any item whose closest candidate is held.
//
// A key function returns none for an item that has no key. The functions can't keep state, so they
// can't make the result depend on the order of the items.
pub fn Reconciliation.match_pairs<L: Owned, R: Owned, K: Key + Copy>(
  edit self,
  pass: Str,
  left_key: pure fn(L) -> K? uses nothing,
  right_key: pure fn(R) -> K? uses nothing,
  veto: pure fn(L, R) -> Bool uses nothing = no_veto,
  distance: pure fn(L, R) -> Int fails NoDistance uses nothing = no_distance,
) {
  // The pass is listed, and the groups that it adds carry its name.
  claim @has_run(pass, old self)

  spec before = old self
  spec was_valid = before.is_valid()
  spec has_no_distance = every a in before.left_leftovers {
    every b in before.right_leftovers { measure(distance, a.item, b.item) is none }
  }

  claim if was_valid { @has_matched_only_leftovers(before) }

  // With no distance, the new matches are exactly the pairs that are each other's only candidate.
  claim if was_valid and has_no_distance {
    @has_matched_clear_pairs(before, left_key, right_key, veto)
  }

  // With one, two candidates are matched exactly when each of their others is farther away, or is
  // matched with a closer item.
  claim if was_valid
      and before.has_distances(
        (x, y) => before.are_candidates(x, y, left_key, right_key, veto),
        (x, y) => measure(distance, x, y),
      ) {
    @has_matched_winners(
      before,
      (x, y) => before.are_candidates(x, y, left_key, right_key, veto),
      (x, y) => measure(distance, x, y),
    )
  }

  // Only candidates are matched. Two that aren't are held together, so no later pass can settle
  // them, unless one of them has a closer match.
  claim if was_valid {
    @has_settled_candidates(
      before,
      (x, y) => before.are_candidates(x, y, left_key, right_key, veto),
      (x, y) => measure(distance, x, y),
    )
  }

  // The leftovers that have no candidate stay, as do those that lose them all to closer items, and
  // each is told the true reason.
  claim if was_valid {
    are_left_by(pass, before.left_leftovers, @left_leftovers, a => {
      @left_outcome(before, a, left_key, right_key, veto, distance)
    })
  }

  claim if was_valid {
    are_left_by(pass, before.right_leftovers, @right_leftovers, b => {
      @right_outcome(before, b, left_key, right_key, veto, distance)
    })
  }

  keys = Keys.new(keys_of(@left_leftovers, left_key), keys_of(@right_leftovers, right_key))
  apart_indexes = @leftovers_kept_apart()
  decided = pairs.decide(
    keys,
    apart_indexes,
    (left, right) => @rules_out(apart_indexes, veto, left, right) == false,
    (left, right) => @distance_between(distance, left, right),
  )

  // A key may borrow from a leftover, so the proof takes the keys before those move.
  spec used_keys = keys
  @apply(pass, decided)
  proof if was_valid {
    pair_pass_keeps_its_rules(
      before, self, pass, decided, used_keys, apart_indexes, left_key, right_key, veto, distance,
    )
  }
}

// Runs a pass that matches whole groups. All the leftovers that share a key become one match, if
// there are some on each side, their amounts add up to the same total, no two are kept apart, and
// `veto` returns false. It never picks out a part of a group, even if that would make the totals
// agree. It never asks for the amount of an item that has no key.
pub fn Reconciliation.match_totals<L: Owned, R: Owned, K: Key + Copy>(
  edit self,
  pass: Str,
  left_key: pure fn(L) -> K? uses nothing,
  right_key: pure fn(R) -> K? uses nothing,
  left_amount: pure fn(L) -> Int uses nothing,
  right_amount: pure fn(R) -> Int uses nothing,
  veto: pure fn(Batch<L>, Batch<R>) -> Bool uses nothing = no_veto,
) {
  // The pass is listed, and the groups that it adds carry its name.
  claim @has_run(pass, old self)

  spec before = old self
  spec was_valid = before.is_valid()

  // The new matches are exactly the leftovers that share a key, if its totals agree and the veto
  // doesn't object.
  claim if was_valid {
    every a: Row<L>, b: Row<R> {
      key = left_key(a.item)
      outcome = before.totals_outcome(key, left_key, right_key, left_amount, right_amount, veto)
      @has_matched(a, b)
        == (before.has_matched(a, b)
          or (before.are_left_over(a, b) and right_key(b.item) == key and outcome == :grouped))
    }
  }

  // It never holds an item.
  claim identical(@ambiguous, before.ambiguous)

  // The other leftovers stay, and each is told the true reason.
  claim if was_valid {
    are_left_by(pass, before.left_leftovers, @left_leftovers, a => {
      before.totals_outcome(left_key(a.item), left_key, right_key, left_amount, right_amount, veto)
    })
  }

  claim if was_valid {
    are_left_by(pass, before.right_leftovers, @right_leftovers, b => {
      before.totals_outcome(right_key(b.item), left_key, right_key, left_amount, right_amount, veto)
    })
  }

  left_side = side_of(@left_leftovers, left_key, left_amount)
  right_side = side_of(@right_leftovers, right_key, right_amount)
  apart_indexes = @leftovers_kept_apart()
  proof if was_valid {
    apart_by_index(self, apart_indexes, left_side.keys, right_side.keys, left_key, right_key)
  }

  decided = totals.decide(left_side, right_side, apart_indexes, (left, right) => {
    not veto(batch_of(@left_leftovers, left), batch_of(@right_leftovers, right))
  })

  @apply(pass, decided)
  proof if was_valid {
    dealt_by_rule(pass, before.left_leftovers, @left_leftovers, decided.left, a => {
      before.totals_outcome(left_key(a.item), left_key, right_key, left_amount, right_amount, veto)
    })

    dealt_by_rule(pass, before.right_leftovers, @right_leftovers, decided.right, b => {
      before.totals_outcome(right_key(b.item), left_key, right_key, left_amount, right_amount, veto)
    })
  }
}

// The default veto, which objects to nothing.
pub fn no_veto<L, R>(_left: L, _right: R) -> Bool { false }

// The default distance. A function can't be optional, so it fails to show that none was given. It's
// only public because a default has to be. Don't call it from a distance (README.md says why).
pub fn no_distance<L, R>(_left: L, _right: R) -> Int fails NoDistance {
  fail NoDistance { seal: () }
}

// What `no_distance` fails with. The private field keeps a caller from building one.
pub type NoDistance { seal: () }

// How far apart two items are, or none if there's no distance. As with `answer`, a proof also takes
// it to be none if the distance doesn't return.
internal fn measure<L, R>(
  distance: pure fn(L, R) -> Int fails NoDistance uses nothing,
  left: L,
  right: R,
) -> Int? {
  distance(left, right) catch _ { return none }
}

// What a veto says of a pair. It's never none when it runs, but a proof takes it to be none if the
// veto doesn't return. So the pair pass can be proved for a veto that the prover can't see return.
internal fn answer<L, R>(veto: pure fn(L, R) -> Bool uses nothing, left: L, right: R) -> Bool? {
  veto(left, right)
}

// Whether the leftovers at two indexes are kept apart or vetoed. It's optional as `answer` is.
fn Reconciliation.rules_out(
  self,
  apart_indexes: apart.Indexes,
  veto: pure fn(L, R) -> Bool uses nothing,
  left: Int,
  right: Int,
) -> Bool? {
  // Even a lookup in an empty Set would nearly double the time that a cheap veto takes.
  if not apart_indexes.is_empty() and apart_indexes.has((left, right)) { return true }
  answer(veto, item_at(@left_leftovers, left), item_at(@right_leftovers, right))
}

// The distance between the leftovers at two indexes.
fn Reconciliation.distance_between(
  self,
  distance: pure fn(L, R) -> Int fails NoDistance uses nothing,
  left: Int,
  right: Int,
) -> Int? {
  measure(distance, item_at(@left_leftovers, left), item_at(@right_leftovers, right))
}
