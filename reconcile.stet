// Reconciles two lists through a series of ever looser keys. Each pass sees only what the earlier
// ones left over, and candidates that are equally good are held for review.

pub module

import ./passes/batch
import ./passes/pairs
import ./passes/totals
import ./passes/verdicts { Verdict, Verdicts }

// An item, and its position in the list that it came from, counting from 0.
pub data Row<T: Owned> { position: Size, item: T }

// A match or an ambiguous group, and the name of the pass that found it.
pub data Group<L: Owned, R: Owned> { pass: Text, left: List<Row<L>>, right: List<Row<R>> }

// An item that no pass has matched or held. It has one miss for each pass, in the order they ran.
pub data Leftover<T: Owned> { position: Size, item: T, misses: List<Miss> }

pub data Miss { pass: Text, reason: Reason }

pub type Reason = verdicts.Reason
pub type Totals = verdicts.Totals
pub type Batch<T> = batch.Batch<T>

// Two lists, and what the passes so far have made of them. Before the first pass, every item is a
// leftover.
pub type Reconciliation<L: Owned, R: Owned> {
  pub readonly matches: List<Group<L, R>>,
  pub readonly ambiguous: List<Group<L, R>>,
  pub readonly left_leftovers: List<Leftover<L>>,
  pub readonly right_leftovers: List<Leftover<R>>,
  // The names of the passes that have run.
  pub readonly passes: List<Text>,
  left_input: ProofOnly<List<L>>,
  right_input: ProofOnly<List<R>>,
}
  // Every item that was given is in exactly one place, with its position, and nothing else is.
  claim every row: Row<L> { @times_on_left(row) == Int(is_row_of(@left_input, row)) }
  claim every row: Row<R> { @times_on_right(row) == Int(is_row_of(@right_input, row)) }
  claim every method {
    identical(@left_input, old @left_input) and identical(@right_input, old @right_input)
  }

  // Every leftover has a reason from each pass.
  claim every leftover in @left_leftovers { leftover.misses.map(miss => miss.pass) == @passes }
  claim every leftover in @right_leftovers { leftover.misses.map(miss => miss.pass) == @passes }

  // No pass undoes or changes an earlier group.
  claim every method {
    identical(@matches[..old @matches.size], old @matches)
      and identical(@ambiguous[..old @ambiguous.size], old @ambiguous)
  }

pub fn Reconciliation.new(take left: List<L>, take right: List<R>) -> Reconciliation<L, R> {
  claim identical(result.left_input, old left) and identical(result.right_input, old right)
  claim result.matches.size == 0 and result.ambiguous.size == 0 and result.passes.size == 0

  Reconciliation {
    left_input: proof_only(left),
    right_input: proof_only(right),
    passes: [],
    matches: [],
    ambiguous: [],
    left_leftovers: as_leftovers(left),
    right_leftovers: as_leftovers(right),
  }
}

// Runs a pass that pairs single items. Two leftovers are candidates for each other if their keys
// are equal and `veto` returns false. They're matched if neither has another candidate. Items that
// compete for a candidate are held in an ambiguous group, along with all of their candidates.
//
// A key function returns none for an item that has no key. The functions can't keep state, so they
// can't make the result depend on the order of the items.
pub fn Reconciliation.match_pairs<L: Owned, R: Owned, K: Key + Copy>(
  edit self,
  pass: Str,
  left_key: pure fn(L) -> K? uses nothing,
  right_key: pure fn(R) -> K? uses nothing,
  veto: pure fn(L, R) -> Bool uses nothing = no_veto,
) {
  claim @passes == old @passes + [pass]

  left_keys = @left_leftovers.map(leftover => left_key(leftover.item))
  right_keys = @right_leftovers.map(leftover => right_key(leftover.item))
  decided = pairs.decide(left_keys, right_keys, (left, right) => {
    not veto(@left_leftovers[left].item, @right_leftovers[right].item)
  })

  @apply(pass, decided)
}

// Runs a pass that matches whole groups. All the leftovers that share a key become one match, if
// there are some on each side, their amounts add up to the same total, and `veto` returns false. It
// never picks out a part of a group, even if that would make the totals agree.
pub fn Reconciliation.match_totals<L: Owned, R: Owned, K: Key + Copy>(
  edit self,
  pass: Str,
  left_key: pure fn(L) -> K? uses nothing,
  right_key: pure fn(R) -> K? uses nothing,
  left_amount: pure fn(L) -> Int uses nothing,
  right_amount: pure fn(R) -> Int uses nothing,
  veto: pure fn(Batch<L>, Batch<R>) -> Bool uses nothing = no_veto,
) {
  claim @passes == old @passes + [pass]

  decided = totals.decide(
    @left_leftovers.map(leftover => left_key(leftover.item)),
    @right_leftovers.map(leftover => right_key(leftover.item)),
    index => left_amount(@left_leftovers[index].item),
    index => right_amount(@right_leftovers[index].item),
    same_key => not veto(
      batch_of(@left_leftovers, same_key.left),
      batch_of(@right_leftovers, same_key.right),
    ),
  )

  @apply(pass, decided)
}

// The default veto, which objects to nothing.
pub fn no_veto<L, R>(_left: L, _right: R) -> Bool { false }

fn as_leftovers<T: Owned>(take items: List<T>) -> List<Leftover<T>> {
  claim every row: Row<T> {
    times_left_over(result, row) == Int(is_row_of(old items, row))
  }

  claim every leftover in result { leftover.misses.size == 0 }

  var leftovers = List<Leftover<T>>()
  for position, item in take items {
    invariant every row: Row<T> {
      times_left_over(leftovers, row) == Int(is_row_of((old items)[..position], row))
    }

    leftovers.push(Leftover { position, item, misses: [] })
  }

  leftovers
}

fn batch_of<T: Owned>(leftovers: [Leftover<T>], indexes: [Size]) -> Batch<T> {
  from leftovers

  var items = List<read T>()
  for index in indexes { items.push(leftovers[index].item) }
  batch.of(items)
}

// Moves each leftover to where its verdict says.
fn Reconciliation.apply(edit self, pass: Str, decided: Verdicts) {
  var left_piles = deal(edit @left_leftovers, pass, decided.left, decided.groups.size)
  var right_piles = deal(edit @right_leftovers, pass, decided.right, decided.groups.size)
  @passes.push(pass)
  for number, kind in decided.groups {
    invariant every row: Row<L> {
      @times_on_left(row) + times_in_piles(left_piles, row) == (old self).times_on_left(row)
    }

    invariant every row: Row<R> {
      @times_on_right(row) + times_in_piles(right_piles, row) == (old self).times_on_right(row)
    }

    invariant every at in 0..number { left_piles[at].size == 0 and right_piles[at].size == 0 }
    invariant identical(@matches[..old @matches.size], old @matches)
      and identical(@ambiguous[..old @ambiguous.size], old @ambiguous)

    group = Group { pass, left: left_piles[number].take(), right: right_piles[number].take() }
    match kind {
      :matched => @matches.push(group)
      :ambiguous => @ambiguous.push(group)
    }
  }
}

// Takes out the leftovers of one side that join a group, and returns a pile of them for each group.
// Those that stay are given the pass's reason.
fn deal<T: Owned>(
  edit leftovers: List<Leftover<T>>,
  pass: Str,
  decided: [Verdict],
  group_count: Size,
) -> List<List<Row<T>>> {
  claim result.size == group_count
  claim every row: Row<T> {
    times_left_over(leftovers, row) + times_in_piles(result, row)
      == times_left_over(old leftovers, row)
  }

  claim every after in leftovers {
    any before in old leftovers {
      after.misses.map(miss => miss.pass) == before.misses.map(miss => miss.pass) + [pass]
    }
  }

  var piles = List.filled_by(group_count, _ => List<Row<T>>())
  for index, leftover in take leftovers.take() {
    invariant every row: Row<T> {
      times_left_over(leftovers, row) + times_in_piles(piles, row)
        == times_left_over((old leftovers)[..index], row)
    }

    Leftover { position, item, misses } = take leftover
    match decided[index] {
      :joins(number) => piles[number].push(Row { position, item })
      :missed(reason) => {
        leftovers.push(Leftover { position, item, misses: misses + [Miss { pass, reason }] })
      }
    }
  }

  piles
}

// The claims above are written in terms of these definitions.

spec fn is_row_of<T: Owned>(items: [T], row: Row<T>) -> Bool {
  row.position < items.size and identical(items[row.position], row.item)
}

spec fn Reconciliation.times_on_left(self, row: Row<L>) -> Int {
  @matches.sum(group => group.left.count_of(row))
    + @ambiguous.sum(group => group.left.count_of(row))
    + times_left_over(@left_leftovers, row)
}

spec fn Reconciliation.times_on_right(self, row: Row<R>) -> Int {
  @matches.sum(group => group.right.count_of(row))
    + @ambiguous.sum(group => group.right.count_of(row))
    + times_left_over(@right_leftovers, row)
}

spec fn times_left_over<T: Owned>(leftovers: [Leftover<T>], row: Row<T>) -> Int {
  leftovers.count(
    leftover => leftover.position == row.position and identical(leftover.item, row.item)
  )
}

spec fn times_in_piles<T: Owned>(piles: [List<Row<T>>], row: Row<T>) -> Int {
  piles.sum(pile => pile.count_of(row))
}
