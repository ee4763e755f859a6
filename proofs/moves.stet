// Lemmas for moves.stet.

part of reconcile

// This is what put_back needs, so that it doesn't panic and keeps the leftovers in order.
proof fn taken_rows_were_held<L: Owned, R: Owned>(
  before: Reconciliation<L, R>,
  rest: [Group<L, R>],
  left_rows: [Row<L>],
  right_rows: [Row<R>],
) {
  require before.is_valid() and are_split(before.ambiguous, rest, left_rows, right_rows)
  claim left_rows.all_distinct(row => row.position)
    and every row in left_rows { before.left_holds.has(row.position) }
  claim right_rows.all_distinct(row => row.position)
    and every row in right_rows { before.right_holds.has(row.position) }
  claim every leftover in before.left_leftovers { not before.left_holds.has(leftover.position) }
  claim every leftover in before.right_leftovers { not before.right_holds.has(leftover.position) }

  leftovers_are_not_held(before)
  rows_of_one_input(before.left_input, left_rows)
  rows_of_one_input(before.right_input, right_rows)
}

// The groups that remain are sound, and their rows are just those that still have holds.
proof fn other_rows_stay_held<L: Owned, R: Owned>(
  before: Reconciliation<L, R>,
  after: Reconciliation<L, R>,
  left: Set<Int>,
  right: Set<Int>,
  left_rows: [Row<L>],
  right_rows: [Row<R>],
) {
  require before.is_valid() and are_split(before.ambiguous, after.ambiguous, left_rows, right_rows)
  require identical(
    after.ambiguous,
    what_remains(before.ambiguous, at => left.has(at), at => right.has(at)),
  )
  require after.left_holds.are_rest_of(before.left_holds, left_rows)
  require after.right_holds.are_rest_of(before.right_holds, right_rows)

  claim have_both_sides(after.ambiguous) and have_ordered_rows(after.ambiguous)
  claim are_ranked(after.ambiguous, after.left_holds, after.right_holds)
  claim after.holds_none_of(left, right)
  claim every row: Row<L> {
    times_among_left(after.ambiguous, row)
      == Int(is_row_of(before.left_input, row) and after.left_holds.has(row.position))
  }

  claim every row: Row<R> {
    times_among_right(after.ambiguous, row)
      == Int(is_row_of(before.right_input, row) and after.right_holds.has(row.position))
  }

  remains_are_sound(
    before.ambiguous,
    at => left.has(at),
    at => right.has(at),
    before.left_holds,
    before.right_holds,
  )
  rows_of_one_input(before.left_input, left_rows)
  rows_of_one_input(before.right_input, right_rows)
  prove every row: Row<L> {
    if is_row_of(before.left_input, row) {
      after.left_holds.rank(row.position)
        == if left_rows.count_of(row) > 0 { none } else { before.left_holds.rank(row.position) }
    }
  }

  prove every row: Row<R> {
    if is_row_of(before.right_input, row) {
      after.right_holds.rank(row.position)
        == if right_rows.count_of(row) > 0 { none } else { before.right_holds.rank(row.position) }
    }
  }

  members_are_counted(after.ambiguous)
  prove every group in after.ambiguous {
    every row in group.left {
      after.left_holds.rank(row.position) == before.left_holds.rank(row.position)
    }
  }

  prove every group in after.ambiguous {
    every row in group.right {
      after.right_holds.rank(row.position) == before.right_holds.rank(row.position)
    }
  }

  prove every group in after.ambiguous {
    group.rank(after.left_holds) == group.rank(before.left_holds)
  }
}

proof fn members_are_counted<L: Owned, R: Owned>(groups: [Group<L, R>]) {
  claim every group in groups {
    every row in group.left { times_among_left(groups, row) > 0 }
  }

  claim every group in groups {
    every row in group.right { times_among_right(groups, row) > 0 }
  }
}

// Among the rows of one input, a position stands for its row.
proof fn rows_of_one_input<T: Owned>(input: [T], rows: [Row<T>]) {
  require every row: Row<T> { rows.count_of(row) <= Int(is_row_of(input, row)) }
  claim rows.all_distinct(row => row.position) and every row in rows { rows.count_of(row) > 0 }
  claim every row: Row<T> {
    if is_row_of(input, row) { has_position(rows, row.position) == (rows.count_of(row) > 0) }
  }

  prove every later, row in rows {
    every at in 0..later { not identical(rows[at], row) }
  }
}

proof fn emptied_groups_go<L: Owned, R: Owned>(
  before: [Group<L, R>],
  after: [Group<L, R>],
  left: fn(Int) -> Bool,
  right: fn(Int) -> Bool,
) {
  require before.size == after.size
  claim if every at, group in after { group.is_rest_of(before[at], left, right) } {
    identical(after.filter(group => not group.is_empty()), what_remains(before, left, right))
  }

  if before.size > 0 {
    emptied_groups_go(before[..before.size - 1], after[..after.size - 1], left, right)
  }
}

proof fn remains_are_sound<L: Owned, R: Owned>(
  groups: [Group<L, R>],
  left: fn(Int) -> Bool,
  right: fn(Int) -> Bool,
  left_holds: Holds,
  right_holds: Holds,
) {
  require have_ordered_rows(groups) and are_ranked(groups, left_holds, right_holds)

  spec rest = what_remains(groups, left, right)

  claim have_both_sides(rest)
    and have_ordered_rows(rest)
    and are_ranked(rest, left_holds, right_holds)
  claim every row: Row<L> {
    if left(row.position) { times_among_left(rest, row) == 0 }
  }

  claim every row: Row<R> {
    if right(row.position) { times_among_right(rest, row) == 0 }
  }

  prove every group in groups {
    less = group.without(left, right)
    rows_are_in_order(less.left) and rows_are_in_order(less.right)
  }

  prove every group in groups {
    less = group.without(left, right)
    if less.left.size > 0 {
      less.rank(left_holds) == group.rank(left_holds) and less.is_ranked(left_holds, right_holds)
    }
  }

  prove every group in rest {
    every row in group.left { not left(row.position) }
  }

  prove every group in rest {
    every row in group.right { not right(row.position) }
  }
}
