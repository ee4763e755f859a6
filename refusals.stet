// Why a decision is refused.

part of reconcile

// A row's side, and its position in that side's input.
pub type RowId = left(Int) | right(Int)

// The positions of a left row and a right one.
pub data Positions { left: Int, right: Int }

// The rule that a decision broke, and the rows that it broke it for.
pub type Refusal =
  | no_such_row(RowId)
  | named_twice(RowId)
  | already_matched(RowId)
  // A release named a leftover.
  | not_held(RowId)
  // A match named no row on one of its sides.
  | empty_side
  // A match named two rows that are kept apart.
  | kept_apart(Positions)

RowId is Shown {
  fn text(self) -> Text {
    match self {
      :left(position) => "left row {position}"
      :right(position) => "right row {position}"
    }
  }
}

Refusal is Shown {
  fn text(self) -> Text {
    match self {
      :no_such_row(row) => "there is no {row}"
      :named_twice(row) => "{row} is named twice"
      :already_matched(row) => "{row} is already matched"
      :not_held(row) => "{row} is a leftover, and isn't held"
      :empty_side => "a match needs a row on each side"
      :kept_apart(pair) => "left row {pair.left} and right row {pair.right} are kept apart"
    }
  }
}

// Returns the positions that a decision names on each side, if it may name them.
fn Reconciliation.check_rows(self, left: [Int], right: [Int]) -> (Set<Int>, Set<Int>) {
  claim if @is_valid() and succeeds { @may_name(left, right) }
  claim if succeeds {
    every at: Int {
      result.0.has(at) == left.has(at) and result.1.has(at) == right.has(at)
    }
  }

  claim if @is_valid() and fails Refusal(refusal) {
    @bears_out(refusal, left, right)
      and refusal is :no_such_row(_) | :named_twice(_) | :already_matched(_)
  }

  proof if @is_valid() { holds_give_statuses(self) }
  (
    check_side(left, @left_size, @left_holds, @left_leftovers, position => :left(position)),
    check_side(right, @right_size, @right_holds, @right_leftovers, position => :right(position)),
  )
}

fn check_side<T: Owned>(
  positions: [Int],
  size: Size,
  holds: Holds,
  leftovers: [Leftover<T>],
  id_of: pure fn(Int) -> RowId uses nothing,
) -> Set<Int> {
  claim if succeeds {
    every position: Int { result.has(position) == positions.has(position) }
  }

  claim if succeeds {
    every at: Int {
      positions.count_of(at)
        <= Int(status_on_side(at, size, holds, leftovers) is :held | :left_over)
    }
  }

  claim if fails Refusal(refusal) and are_in_order(leftovers) {
    any at in positions {
      match status_on_side(at, size, holds, leftovers) {
        :missing => refusal == :no_such_row(id_of(at))
        :matched => refusal == :already_matched(id_of(at))
        :held | :left_over => refusal == :named_twice(id_of(at)) and positions.count_of(at) > 1
      }
    }
  }

  var named = Set<Int>()
  for index, position in positions {
    invariant every at: Int { named.has(at) == positions[..index].has(at) }
    invariant every at: Int {
      positions[..index].count_of(at)
        <= Int(status_on_side(at, size, holds, leftovers) is :held | :left_over)
    }

    if not (0 <= position < size) { fail Refusal.no_such_row(id_of(position)) }
    if not holds.has(position) and index_of(leftovers, position) is none {
      fail Refusal.already_matched(id_of(position))
    }

    if not named.add(position) { fail Refusal.named_twice(id_of(position)) }
  }

  named
}

// Returns a left and a right position that are kept apart, if there are any among these.
fn Reconciliation.find_kept_apart(self, left: Set<Int>, right: Set<Int>) -> (Int, Int)? {
  claim if result is some((a, b)) {
    left.has(a) and right.has(b) and @has_kept_apart(a, b)
  } else {
    every a: Int, b: Int { not (left.has(a) and right.has(b) and @has_kept_apart(a, b)) }
  }

  // There may be very many of either kind of pair, so this goes through whichever are fewer.
  if i128(left.size) * right.size > @apart_positions.size {
    for (a, b) in @apart_positions {
      if left.has(a) and right.has(b) { return (a, b) }
    }
  } else {
    for a in left {
      for b in right {
        if @apart_positions.has((a, b)) { return (a, b) }
      }
    }
  }

  none
}

// A row's status, as check_side works it out.
spec fn status_on_side<T: Owned>(
  position: Int,
  size: Size,
  holds: Holds,
  leftovers: [Leftover<T>],
) -> Status {
  if not (0 <= position < size) { return :missing }
  if holds.has(position) { return :held }
  if any leftover in leftovers { leftover.position == position } { :left_over } else { :matched }
}
