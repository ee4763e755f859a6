// The definitions that the claims in reconcile.stet and decisions.stet are written in. They say
// what a valid Reconciliation is, and what each pass and decision has to do with the items. A term
// that only a helper's claims use is at the end of that helper's file.
//
// None of this runs. Keep it separate from the code that it judges, so that one slip can't change
// both. Both do call `answer` and `measure`, which only pass on what a caller's function returns,
// and both read a row's hold through `Holds.has` and `Holds.rank`.

part of reconcile

// What's true of every Reconciliation. If a claim of yours relies on ours, suppose this too.
pub spec fn Reconciliation.is_valid(self) -> Bool {
  opaque

  // Every item that was given is in exactly one place, with its position, and nothing else is.
  (every row: Row<L> { @times_on_left(row) == Int(is_row_of(@left_input, row)) })
    and (every row: Row<R> { @times_on_right(row) == Int(is_row_of(@right_input, row)) })
    // Every group has rows on both sides.
    and have_both_sides(@matches)
    and have_both_sides(@ambiguous)
    // Every leftover has a reason from each pass.
    and (every leftover in @left_leftovers { leftover.misses.map(miss => miss.pass) == @passes })
    and (every leftover in @right_leftovers { leftover.misses.map(miss => miss.pass) == @passes })
    // The leftovers keep the order of the input, and so do the rows of each group.
    and are_in_order(@left_leftovers)
    and are_in_order(@right_leftovers)
    and have_ordered_rows(@matches)
    and have_ordered_rows(@ambiguous)
    // Just the rows that are held have holds, and each leads to its row's group.
    and @left_size == @left_input.size
    and @right_size == @right_input.size
    and (every row: Row<L> {
      times_among_left(@ambiguous, row)
        == Int(is_row_of(@left_input, row) and @left_holds.has(row.position))
    })
    and (every row: Row<R> {
      times_among_right(@ambiguous, row)
        == Int(is_row_of(@right_input, row) and @right_holds.has(row.position))
    })
    and @left_holds.are_below(@left_size)
    and @right_holds.are_below(@right_size)
    and are_ranked(@ambiguous, @left_holds, @right_holds)
    and @left_holds.are_from(@passes)
    and @right_holds.are_from(@passes)
}

spec fn is_row_of<T: Owned>(items: [T], row: Row<T>) -> Bool {
  row.position < items.size and identical(items[row.position], row.item)
}

spec fn Reconciliation.times_on_left(self, row: Row<L>) -> Int {
  times_among_left(@matches, row)
    + times_among_left(@ambiguous, row)
    + times_left_over(@left_leftovers, row)
}

spec fn Reconciliation.times_on_right(self, row: Row<R>) -> Int {
  times_among_right(@matches, row)
    + times_among_right(@ambiguous, row)
    + times_left_over(@right_leftovers, row)
}

spec fn times_among_left<L: Owned, R: Owned>(groups: [Group<L, R>], row: Row<L>) -> Int {
  groups.sum(group => group.left.count_of(row))
}

spec fn times_among_right<L: Owned, R: Owned>(groups: [Group<L, R>], row: Row<R>) -> Int {
  groups.sum(group => group.right.count_of(row))
}

spec fn times_left_over<T: Owned>(leftovers: [Leftover<T>], row: Row<T>) -> Int {
  leftovers.count(leftover => leftover.is_row(row))
}

spec fn have_both_sides<L: Owned, R: Owned>(groups: [Group<L, R>]) -> Bool {
  every group in groups { group.left.size > 0 and group.right.size > 0 }
}

spec fn are_in_order<T: Owned>(leftovers: [Leftover<T>]) -> Bool {
  every later, leftover in leftovers {
    every at in 0..later { leftovers[at].position < leftover.position }
  }
}

spec fn have_ordered_rows<L: Owned, R: Owned>(groups: [Group<L, R>]) -> Bool {
  every group in groups {
    rows_are_in_order(group.left) and rows_are_in_order(group.right)
  }
}

spec fn rows_are_in_order<T: Owned>(rows: [Row<T>]) -> Bool {
  every later, row in rows {
    every at in 0..later { rows[at].position < row.position }
  }
}

internal spec fn Leftover.row(self) -> Row<T> { Row { position: @position, item: @item } }

spec fn Leftover.is_row(self, row: Row<T>) -> Bool {
  @position == row.position and identical(@item, row.item)
}

internal spec fn Reconciliation.are_left_over(self, a: Row<L>, b: Row<R>) -> Bool {
  (any left in @left_leftovers { left.is_row(a) })
    and any right in @right_leftovers { right.is_row(b) }
}

// Whether a left and a right row are in the same match.
pub spec fn Reconciliation.has_matched(self, a: Row<L>, b: Row<R>) -> Bool {
  any group in @matches { group.left.count_of(a) > 0 and group.right.count_of(b) > 0 }
}

// Whether a left and a right row are in the same ambiguous group.
pub spec fn Reconciliation.has_held(self, a: Row<L>, b: Row<R>) -> Bool {
  any group in @ambiguous { group.left.count_of(a) > 0 and group.right.count_of(b) > 0 }
}

// Whether a reviewer has kept the rows at a left and a right position apart.
pub spec fn Reconciliation.has_kept_apart(self, left: Int, right: Int) -> Bool {
  @apart_positions.has((left, right))
}

spec fn Reconciliation.matches_none_kept_apart(self) -> Bool {
  every a: Row<L>, b: Row<R> {
    not (@has_matched(a, b) and @has_kept_apart(a.position, b.position))
  }
}

internal spec fn items_of<T: Owned>(leftovers: [Leftover<T>]) -> [T] {
  leftovers.map(leftover => leftover.item)
}

internal spec fn rows_of<T: Owned>(leftovers: [Leftover<T>]) -> [Row<T>] {
  leftovers.map(leftover => leftover.row())
}

// These are for what holds.stet remembers of the rows that are held.

spec fn Holds.get(self, position: Int) -> Hold? {
  if 0 <= position < @by_position.size { @by_position[position] } else { none }
}

// Whether one of these passes made a hold, and those before it gave its misses.
spec fn Hold.is_from(self, passes: [Text]) -> Bool {
  @misses.size < passes.size and every at, miss in @misses { miss.pass == passes[at] }
}

spec fn Holds.are_from(self, passes: [Text]) -> Bool {
  opaque
  every position: Int {
    if @get(position) is some(hold) { hold.is_from(passes) }
  }
}

// Whether the earlier holds are unchanged, and a leftover that's now held has kept its misses.
spec fn Holds.remember<T: Owned>(self, earlier: Holds, leftovers: [Leftover<T>]) -> Bool {
  opaque
  earlier.are_among(self) and every leftover in leftovers {
    if @get(leftover.position) is some(hold) { hold.misses == leftover.misses }
  }
}

spec fn Holds.are_below(self, size: Int) -> Bool {
  opaque
  every position: Int { @get(position) is none or position < size }
}

spec fn Holds.are_among(self, others: Holds) -> Bool {
  every position: Int {
    @get(position) is none or @get(position) == others.get(position)
  }
}

spec fn Group.rank(self, left_holds: Holds) -> Rank? {
  if @left.size > 0 { left_holds.rank(@left[0].position) } else { none }
}

spec fn is_before(a: Rank?, b: Rank?) -> Bool { a is some(x) and b is some(y) and x < y }

// Whether all of a group's rows have its rank.
spec fn Group.is_ranked(self, left_holds: Holds, right_holds: Holds) -> Bool {
  @rank(left_holds) is not none
    and (every row in @left { left_holds.rank(row.position) == @rank(left_holds) })
    and every row in @right { right_holds.rank(row.position) == @rank(left_holds) }
}

spec fn are_ranked<L: Owned, R: Owned>(
  groups: [Group<L, R>],
  left_holds: Holds,
  right_holds: Holds,
) -> Bool {
  (every group in groups { group.is_ranked(left_holds, right_holds) })
    and every later, group in groups {
      every at in 0..later {
        is_before(groups[at].rank(left_holds), group.rank(left_holds))
      }
    }
}

// These are for both kinds of pass.

// Whether one more pass is listed, and every group that's new is from it.
spec fn Reconciliation.has_run(self, pass: Str, before: Reconciliation<L, R>) -> Bool {
  @passes == before.passes + [pass]
    and (every at in before.matches.size..@matches.size { @matches[at].is_from(pass) })
    and every at in before.ambiguous.size..@ambiguous.size { @ambiguous[at].is_from(pass) }
}

spec fn Group.is_from(self, pass: Str) -> Bool { @pass == pass and not @is_by_hand }

// Whether `after` has just those of `before` that a pass doesn't group, each with one more miss.
// It counts, and doesn't filter by `outcome_of`, so that it can be proved of a key that allocates.
internal spec fn are_left_by<T: Owned>(
  pass: Str,
  before: [Leftover<T>],
  after: [Leftover<T>],
  outcome_of: fn(Row<T>) -> Outcome,
) -> Bool {
  (every leftover in after {
    outcome = outcome_of(leftover.row())
    any earlier in before { leftover.adds_miss_to(earlier, pass, outcome) }
  })
    and every earlier in before {
      rows_of(after).count_of(earlier.row())
        == if outcome_of(earlier.row()) == :grouped {
          0
        } else {
          rows_of(before).count_of(earlier.row())
        }
    }
}

spec fn Leftover.adds_miss_to(self, before: Leftover<T>, pass: Str, outcome: Outcome) -> Bool {
  @position == before.position
    and identical(@item, before.item)
    and @misses.last() is some(miss)
    and @misses == before.misses + [miss]
    and miss.pass == pass
    and as_outcome(miss.reason) == outcome
}

// These are for a pair pass.

// What a pair pass does with an item, given its key and the other side's leftovers.
// `is_kept_apart` takes a position on that side.
internal inline spec fn pair_outcome<T: Owned, K: Key + Copy>(
  key: K?,
  others: [Leftover<T>],
  key_of: fn(T) -> K?,
  is_kept_apart: fn(Size) -> Bool,
  is_vetoed: fn(T) -> Bool,
) -> Outcome {
  if key is none { return :no_key }
  if not has_any(others, other => key_of(other.item) == key) { return :no_counterpart }
  if not has_any(others, other => key_of(other.item) == key and not is_kept_apart(other.position)) {
    return :kept_apart
  }

  if has_any(
    others,
    other => key_of(other.item) == key
      and not is_kept_apart(other.position)
      and not is_vetoed(other.item),
  ) {
    :grouped
  } else {
    :vetoed
  }
}

spec fn has_any<T: Owned>(leftovers: [Leftover<T>], test: fn(Leftover<T>) -> Bool) -> Bool {
  any leftover in leftovers { test(leftover) }
}

internal inline spec fn Reconciliation.are_candidates<L: Owned, R: Owned, K: Key + Copy>(
  self,
  a: Row<L>,
  b: Row<R>,
  left_key: fn(L) -> K?,
  right_key: fn(R) -> K?,
  veto: pure fn(L, R) -> Bool uses nothing,
) -> Bool {
  left_key(a.item) is not none
    and left_key(a.item) == right_key(b.item)
    and not @has_kept_apart(a.position, b.position)
    and answer(veto, a.item, b.item) == false
}

// With no distance, nothing is closer than anything else.
spec fn is_closer(a: Int?, b: Int?) -> Bool { a is some(x) and b is some(y) and x < y }

// Whether the pass since `before` has matched `a` with an item that's closer to it than `b` is.
internal spec fn Reconciliation.has_closer_right(
  self,
  before: Reconciliation<L, R>,
  a: Row<L>,
  b: R,
  distance: fn(L, R) -> Int?,
) -> Bool {
  any other in before.right_leftovers {
    @has_matched(a, other.row()) and is_closer(distance(a.item, other.item), distance(a.item, b))
  }
}

// The same, of `b`.
internal spec fn Reconciliation.has_closer_left(
  self,
  before: Reconciliation<L, R>,
  a: L,
  b: Row<R>,
  distance: fn(L, R) -> Int?,
) -> Bool {
  any other in before.left_leftovers {
    @has_matched(other.row(), b) and is_closer(distance(other.item, b.item), distance(a, b.item))
  }
}

// Whether the pass since `before` has matched no rows but leftovers. It's opaque since it would
// slow down every proof that comes after a pass.
internal spec fn Reconciliation.has_matched_only_leftovers(
  self,
  before: Reconciliation<L, R>,
) -> Bool {
  opaque
  every a: Row<L>, b: Row<R> {
    if @has_matched(a, b) { before.has_matched(a, b) or before.are_left_over(a, b) }
  }
}

// Whether the leftovers at two indexes are candidates for each other, and for no other leftover.
// Two that are kept apart aren't, whatever `are_candidates` says of their items.
internal spec fn Reconciliation.is_clear_pair(
  self,
  i: Int,
  j: Int,
  are_candidates: fn(L, R) -> Bool,
) -> Bool {
  require 0 <= i < @left_leftovers.size and 0 <= j < @right_leftovers.size

  (every at, left in @left_leftovers {
    (not @has_kept_apart(left.position, @right_leftovers[j].position)
        and are_candidates(left.item, @right_leftovers[j].item))
      == (at == i)
  })
    and every at, right in @right_leftovers {
      (not @has_kept_apart(@left_leftovers[i].position, right.position)
          and are_candidates(@left_leftovers[i].item, right.item))
        == (at == j)
    }
}

// Whether the pass since `before` has matched just the leftovers that are each other's only
// candidate. It's opaque since each match that it tells of would lead the search to another.
internal spec fn Reconciliation.has_matched_clear_pairs<L: Owned, R: Owned, K: Key + Copy>(
  self,
  before: Reconciliation<L, R>,
  left_key: fn(L) -> K?,
  right_key: fn(R) -> K?,
  veto: pure fn(L, R) -> Bool uses nothing,
) -> Bool {
  opaque
  every a: Row<L>, b: Row<R> {
    @has_matched(a, b)
      == (before.has_matched(a, b) or any i, left in before.left_leftovers {
        any j, right in before.right_leftovers {
          left.is_row(a) and right.is_row(b) and before.is_clear_pair(i, j, (x, y) => {
            left_key(x) is not none and left_key(x) == right_key(y) and answer(veto, x, y) == false
          })
        }
      })
  }
}

// Whether the pass since `before` has matched each two candidates, held them in one group, or
// matched one of them with a closer item, and has matched no two leftovers that aren't candidates.
internal inline spec fn Reconciliation.has_settled_candidates(
  self,
  before: Reconciliation<L, R>,
  are_candidates: fn(Row<L>, Row<R>) -> Bool,
  distance: fn(L, R) -> Int?,
) -> Bool {
  every a in before.left_leftovers {
    every b in before.right_leftovers {
      if are_candidates(a.row(), b.row()) {
        @has_matched(a.row(), b.row())
          or @has_held(a.row(), b.row())
          or @has_closer_right(before, a.row(), b.item, distance)
          or @has_closer_left(before, a.item, b.row(), distance)
      } else {
        not @has_matched(a.row(), b.row())
      }
    }
  }
}

// Whether every two leftovers that are candidates have a distance.
internal inline spec fn Reconciliation.has_distances(
  self,
  are_candidates: fn(Row<L>, Row<R>) -> Bool,
  distance: fn(L, R) -> Int?,
) -> Bool {
  every a in @left_leftovers {
    every b in @right_leftovers {
      not are_candidates(a.row(), b.row()) or distance(a.item, b.item) is not none
    }
  }
}

// Whether the pass since `before` has matched just the leftovers that win.
internal inline spec fn Reconciliation.has_matched_winners(
  self,
  before: Reconciliation<L, R>,
  are_candidates: fn(Row<L>, Row<R>) -> Bool,
  distance: fn(L, R) -> Int?,
) -> Bool {
  every a in before.left_leftovers {
    every b in before.right_leftovers {
      @has_matched(a.row(), b.row()) == @wins(before, a.row(), b.row(), are_candidates, distance)
    }
  }
}

// Whether two rows are candidates, and each of their others is farther or has a closer match.
internal inline spec fn Reconciliation.wins(
  self,
  before: Reconciliation<L, R>,
  a: Row<L>,
  b: Row<R>,
  are_candidates: fn(Row<L>, Row<R>) -> Bool,
  distance: fn(L, R) -> Int?,
) -> Bool {
  are_candidates(a, b)
    and (every rival in before.left_leftovers {
      if rival.position != a.position and are_candidates(rival.row(), b) {
        is_closer(distance(a.item, b.item), distance(rival.item, b.item))
          or @has_closer_right(before, rival.row(), b.item, distance)
      }
    })
    and every rival in before.right_leftovers {
      if rival.position != b.position and are_candidates(a, rival.row()) {
        is_closer(distance(a.item, b.item), distance(a.item, rival.item))
          or @has_closer_left(before, a.item, rival.row(), distance)
      }
    }
}

// Whether the pass since `before` has matched each of a left row's candidates with a closer item.
internal inline spec fn Reconciliation.has_lost_every_right(
  self,
  before: Reconciliation<L, R>,
  a: Row<L>,
  are_candidates: fn(Row<L>, Row<R>) -> Bool,
  distance: fn(L, R) -> Int?,
) -> Bool {
  every b in before.right_leftovers {
    if are_candidates(a, b.row()) { @has_closer_left(before, a.item, b.row(), distance) }
  }
}

// The same, of a right row.
internal inline spec fn Reconciliation.has_lost_every_left(
  self,
  before: Reconciliation<L, R>,
  b: Row<R>,
  are_candidates: fn(Row<L>, Row<R>) -> Bool,
  distance: fn(L, R) -> Int?,
) -> Bool {
  every a in before.left_leftovers {
    if are_candidates(a.row(), b) { @has_closer_right(before, a.row(), b.item, distance) }
  }
}

// What the pair pass since `before` has to do with a left row.
internal inline spec fn Reconciliation.left_outcome<L: Owned, R: Owned, K: Key + Copy>(
  self,
  before: Reconciliation<L, R>,
  a: Row<L>,
  left_key: fn(L) -> K?,
  right_key: fn(R) -> K?,
  veto: pure fn(L, R) -> Bool uses nothing,
  distance: pure fn(L, R) -> Int fails NoDistance uses nothing,
) -> Outcome {
  has_lost_all = @has_lost_every_right(
    before,
    a,
    (x, y) => before.are_candidates(x, y, left_key, right_key, veto),
    (x, y) => measure(distance, x, y),
  )
  outcome = pair_outcome(
    left_key(a.item),
    before.right_leftovers,
    right_key,
    at => before.has_kept_apart(a.position, at),
    b => answer(veto, a.item, b) != false,
  )

  outcome.or_beaten(has_lost_all)
}

// The same, of a right row.
internal inline spec fn Reconciliation.right_outcome<L: Owned, R: Owned, K: Key + Copy>(
  self,
  before: Reconciliation<L, R>,
  b: Row<R>,
  left_key: fn(L) -> K?,
  right_key: fn(R) -> K?,
  veto: pure fn(L, R) -> Bool uses nothing,
  distance: pure fn(L, R) -> Int fails NoDistance uses nothing,
) -> Outcome {
  has_lost_all = @has_lost_every_left(
    before,
    b,
    (x, y) => before.are_candidates(x, y, left_key, right_key, veto),
    (x, y) => measure(distance, x, y),
  )
  outcome = pair_outcome(
    right_key(b.item),
    before.left_leftovers,
    left_key,
    at => before.has_kept_apart(at, b.position),
    a => answer(veto, a, b.item) != false,
  )

  outcome.or_beaten(has_lost_all)
}

// These are for a totals pass.

internal spec fn with_key<T: Owned, K: Key + Copy>(
  leftovers: [Leftover<T>],
  key_of: fn(T) -> K?,
  key: K?,
) -> [T] {
  items_of(leftovers).filter(item => key_of(item) == key)
}

// What a totals pass does with the leftovers whose key is `key`.
internal spec fn Reconciliation.totals_outcome<L: Owned, R: Owned, K: Key + Copy>(
  self,
  key: K?,
  left_key: fn(L) -> K?,
  right_key: fn(R) -> K?,
  left_amount: fn(L) -> Int,
  right_amount: fn(R) -> Int,
  veto: fn(Batch<L>, Batch<R>) -> Bool,
) -> Outcome {
  if key is none { return :no_key }
  left = with_key(@left_leftovers, left_key, key)
  right = with_key(@right_leftovers, right_key, key)
  if left.size == 0 or right.size == 0 { return :no_counterpart }
  totals = (left.sum(left_amount), right.sum(right_amount))
  if totals.0 != totals.1 { return :totals_differ(totals) }
  if @has_pair_kept_apart(key, left_key, right_key) { return :kept_apart }
  if veto(batch.holding(left), batch.holding(right)) { :vetoed } else { :grouped }
}

// Whether two of the leftovers that have a key are kept apart.
internal spec fn Reconciliation.has_pair_kept_apart<L: Owned, R: Owned, K: Key + Copy>(
  self,
  key: K?,
  left_key: fn(L) -> K?,
  right_key: fn(R) -> K?,
) -> Bool {
  opaque
  any a in @left_leftovers {
    any b in @right_leftovers {
      @has_kept_apart(a.position, b.position)
        and left_key(a.item) == key
        and right_key(b.item) == key
    }
  }
}

// The rest are for the decisions.

// What remains of some ambiguous groups once a decision has named rows. Each function says whether
// it named a position on that side.
spec fn what_remains<L: Owned, R: Owned>(
  groups: [Group<L, R>],
  left: fn(Int) -> Bool,
  right: fn(Int) -> Bool,
) -> [Group<L, R>] {
  groups
    .map(group => group.without(left, right))
    .filter(rest => rest.left.size > 0 and rest.right.size > 0)
}

spec fn Group.without(self, left: fn(Int) -> Bool, right: fn(Int) -> Bool) -> Group<L, R> {
  Group {
    ..self,
    left: @left.filter(row => not left(row.position)),
    right: @right.filter(row => not right(row.position)),
  }
}

// Whether each leftover is just as it was before a decision, or was held then.
spec fn are_kept_or_released<T: Owned>(
  after: [Leftover<T>],
  before: [Leftover<T>],
  holds: Holds,
  passes: [Text],
) -> Bool {
  every leftover in after {
    is_among(before, leftover) or leftover.is_released(holds, passes)
  }
}

spec fn is_among<T: Owned>(leftovers: [Leftover<T>], leftover: Leftover<T>) -> Bool {
  any other in leftovers { identical(other, leftover) }
}

spec fn Leftover.is_released(self, holds: Holds, passes: [Text]) -> Bool {
  holds.get(@position) is some(hold) and hold.leads_to(@misses, passes)
}

// Whether a released row has its earlier misses, was ambiguous in the next pass, and was held in
// the others.
spec fn Hold.leads_to(self, misses: [Miss], passes: [Text]) -> Bool {
  misses.size == passes.size and every at, miss in misses {
    if at < @misses.size {
      miss == @misses[at]
    } else {
      miss.reason == if at == @misses.size { :ambiguous } else { :held }
    }
  }
}

// Whether a decision that named these rows has left what it should of the ambiguous groups, and
// given the right reasons to the rows that it released.
spec fn Reconciliation.has_stopped_holding(
  self,
  before: Reconciliation<L, R>,
  left: [Int],
  right: [Int],
) -> Bool {
  identical(@ambiguous, what_remains(before.ambiguous, at => left.has(at), at => right.has(at)))
    and @has_kept_or_released(before)
    and @passes == before.passes
}

// Whether each leftover is as it was or has been released, and no hold is new or has changed.
spec fn Reconciliation.has_kept_or_released(self, before: Reconciliation<L, R>) -> Bool {
  are_kept_or_released(@left_leftovers, before.left_leftovers, before.left_holds, @passes)
    and are_kept_or_released(@right_leftovers, before.right_leftovers, before.right_holds, @passes)
    and @left_holds.are_among(before.left_holds)
    and @right_holds.are_among(before.right_holds)
}

spec fn Reconciliation.is_match_by_hand(
  self,
  group: Group<L, R>,
  label: Str,
  left: [Int],
  right: [Int],
) -> Bool {
  group.pass == label
    and group.is_by_hand
    and (every row: Row<L> {
      group.left.count_of(row) == Int(is_row_of(@left_input, row) and left.has(row.position))
    })
    and every row: Row<R> {
      group.right.count_of(row) == Int(is_row_of(@right_input, row) and right.has(row.position))
    }
}

spec type Status = missing | matched | held | left_over

spec fn Reconciliation.status(self, id: RowId) -> Status {
  match id {
    :left(position) => {
      if not (0 <= position < @left_input.size) { return :missing }
      row = Row { position, item: @left_input[position] }
      status_by(times_among_left(@matches, row), times_among_left(@ambiguous, row))
    }
    :right(position) => {
      if not (0 <= position < @right_input.size) { return :missing }
      row = Row { position, item: @right_input[position] }
      status_by(times_among_right(@matches, row), times_among_right(@ambiguous, row))
    }
  }
}

spec fn status_by(times_matched: Int, times_held: Int) -> Status {
  if times_matched > 0 { :matched } else if times_held > 0 { :held } else { :left_over }
}

spec fn times_named(id: RowId, left: [Int], right: [Int]) -> Int {
  match id {
    :left(position) => left.count_of(position)
    :right(position) => right.count_of(position)
  }
}

// Whether these rows are all different, and each is held or left over.
spec fn Reconciliation.may_name(self, left: [Int], right: [Int]) -> Bool {
  every id: RowId {
    times_named(id, left, right) <= Int(@status(id) is :held | :left_over)
  }
}

// Whether what a refusal says is true of a decision that names these rows.
spec fn Reconciliation.bears_out(self, refusal: Refusal, left: [Int], right: [Int]) -> Bool {
  match refusal {
    :no_such_row(id) => times_named(id, left, right) > 0 and @status(id) == :missing
    :named_twice(id) => times_named(id, left, right) > 1
    :already_matched(id) => times_named(id, left, right) > 0 and @status(id) == :matched
    :not_held(id) => times_named(id, left, right) > 0 and @status(id) == :left_over
    :empty_side => left.size == 0 or right.size == 0
    :kept_apart(pair) =>
      left.has(pair.left) and right.has(pair.right) and @has_kept_apart(pair.left, pair.right)
  }
}
