// Reconciles two lists through a series of ever looser keys. Each pass sees only what the earlier
// ones left over, and candidates that are equally good are held for review.

pub module

import ./passes/batch
import ./passes/pairs
import ./passes/totals
import ./passes/verdicts { Verdict, Verdicts }

// An item, and its position in the list that it came from, counting from 0.
pub data Row<T: Owned> { position: Size, item: T }

// A match or an ambiguous group, and the name of the pass that found it.
pub data Group<L: Owned, R: Owned> { pass: Text, left: List<Row<L>>, right: List<Row<R>> }

// An item that no pass has matched or held. It has one miss for each pass, in the order they ran.
pub data Leftover<T: Owned> { position: Size, item: T, misses: List<Miss> }

pub data Miss { pass: Text, reason: Reason }

pub type Reason = verdicts.Reason
pub type Totals = verdicts.Totals
pub type Batch<T> = batch.Batch<T>

// Two lists, and what the passes so far have made of them. Before the first pass, every item is a
// leftover.
pub type Reconciliation<L: Owned, R: Owned> {
  pub readonly matches: List<Group<L, R>>,
  pub readonly ambiguous: List<Group<L, R>>,
  pub readonly left_leftovers: List<Leftover<L>>,
  pub readonly right_leftovers: List<Leftover<R>>,
}

pub fn Reconciliation.new(take left: List<L>, take right: List<R>) -> Reconciliation<L, R> {
  Reconciliation {
    matches: [],
    ambiguous: [],
    left_leftovers: as_leftovers(left),
    right_leftovers: as_leftovers(right),
  }
}

// Runs a pass that pairs single items. Two leftovers are candidates for each other if their keys
// are equal and `veto` returns false. They're matched if neither has another candidate. Items that
// compete for a candidate are held in an ambiguous group, along with all of their candidates.
//
// A key function returns none for an item that has no key. The functions can't keep state, so they
// can't make the result depend on the order of the items.
pub fn Reconciliation.match_pairs<L: Owned, R: Owned, K: Key + Copy>(
  edit self,
  pass: Str,
  left_key: pure fn(L) -> K? uses nothing,
  right_key: pure fn(R) -> K? uses nothing,
  veto: pure fn(L, R) -> Bool uses nothing = no_veto,
) {
  left_keys = @left_leftovers.map(leftover => left_key(leftover.item))
  right_keys = @right_leftovers.map(leftover => right_key(leftover.item))
  decided = pairs.decide(left_keys, right_keys, (left, right) => {
    not veto(@left_leftovers[left].item, @right_leftovers[right].item)
  })

  @apply(pass, decided)
}

// Runs a pass that matches whole groups. All the leftovers that share a key become one match, if
// there are some on each side, their amounts add up to the same total, and `veto` returns false. It
// never picks out a part of a group, even if that would make the totals agree.
pub fn Reconciliation.match_totals<L: Owned, R: Owned, K: Key + Copy>(
  edit self,
  pass: Str,
  left_key: pure fn(L) -> K? uses nothing,
  right_key: pure fn(R) -> K? uses nothing,
  left_amount: pure fn(L) -> Int uses nothing,
  right_amount: pure fn(R) -> Int uses nothing,
  veto: pure fn(Batch<L>, Batch<R>) -> Bool uses nothing = no_veto,
) {
  decided = totals.decide(
    @left_leftovers.map(leftover => left_key(leftover.item)),
    @right_leftovers.map(leftover => right_key(leftover.item)),
    index => left_amount(@left_leftovers[index].item),
    index => right_amount(@right_leftovers[index].item),
    same_key => not veto(
      batch_of(@left_leftovers, same_key.left),
      batch_of(@right_leftovers, same_key.right),
    ),
  )

  @apply(pass, decided)
}

// The default veto, which objects to nothing.
pub fn no_veto<L, R>(_left: L, _right: R) -> Bool { false }

fn as_leftovers<T: Owned>(take items: List<T>) -> List<Leftover<T>> {
  var leftovers = List<Leftover<T>>()
  for position, item in take items { leftovers.push(Leftover { position, item, misses: [] }) }
  leftovers
}

fn batch_of<T: Owned>(leftovers: [Leftover<T>], indexes: [Size]) -> Batch<T> {
  from leftovers

  var items = List<read T>()
  for index in indexes { items.push(leftovers[index].item) }
  batch.of(items)
}

// Moves each leftover to where its verdict says.
fn Reconciliation.apply(edit self, pass: Str, decided: Verdicts) {
  var left_piles = deal(edit @left_leftovers, pass, decided.left, decided.groups.size)
  var right_piles = deal(edit @right_leftovers, pass, decided.right, decided.groups.size)
  for number, kind in decided.groups {
    group = Group { pass, left: left_piles[number].take(), right: right_piles[number].take() }
    match kind {
      :matched => @matches.push(group)
      :ambiguous => @ambiguous.push(group)
    }
  }
}

// Takes out the leftovers of one side that join a group, and returns a pile of them for each group.
// Those that stay are given the pass's reason.
fn deal<T: Owned>(
  edit leftovers: List<Leftover<T>>,
  pass: Str,
  decided: [Verdict],
  group_count: Size,
) -> List<List<Row<T>>> {
  var piles = List.filled_by(group_count, _ => List<Row<T>>())
  for index, leftover in take leftovers.take() {
    Leftover { position, item, misses } = take leftover
    match decided[index] {
      :joins(number) => piles[number].push(Row { position, item })
      :missed(reason) => {
        leftovers.push(Leftover { position, item, misses: misses + [Miss { pass, reason }] })
      }
    }
  }

  piles
}
