// Lemmas for moves.stet.

part of reconcile

proof fn members_are_counted<L: Owned, R: Owned>(groups: [Group<L, R>]) {
  claim every group in groups {
    every row in group.left { times_among_left(groups, row) > 0 }
  }

  claim every group in groups {
    every row in group.right { times_among_right(groups, row) > 0 }
  }
}

// Among the rows of one input, a position stands for its row.
proof fn rows_of_one_input<T: Owned>(input: [T], rows: [Row<T>]) {
  require every row: Row<T> { rows.count_of(row) <= Int(is_row_of(input, row)) }
  claim rows.all_distinct(row => row.position) and every row in rows { rows.count_of(row) > 0 }
  claim every row: Row<T> {
    if is_row_of(input, row) { has_position(rows, row.position) == (rows.count_of(row) > 0) }
  }

  prove every later, row in rows {
    every at in 0..later { not identical(rows[at], row) }
  }
}

proof fn emptied_groups_go<L: Owned, R: Owned>(
  before: [Group<L, R>],
  after: [Group<L, R>],
  left: fn(Int) -> Bool,
  right: fn(Int) -> Bool,
) {
  require before.size == after.size
  claim if every at, group in after { group.is_rest_of(before[at], left, right) } {
    identical(after.filter(group => not group.is_empty()), what_remains(before, left, right))
  }

  if before.size > 0 {
    emptied_groups_go(before[..before.size - 1], after[..after.size - 1], left, right)
  }
}

proof fn remains_are_sound<L: Owned, R: Owned>(
  groups: [Group<L, R>],
  left: fn(Int) -> Bool,
  right: fn(Int) -> Bool,
  left_holds: Holds,
  right_holds: Holds,
) {
  require have_ordered_rows(groups) and are_ranked(groups, left_holds, right_holds)

  spec rest = what_remains(groups, left, right)

  claim have_both_sides(rest)
    and have_ordered_rows(rest)
    and are_ranked(rest, left_holds, right_holds)
  claim every row: Row<L> {
    if left(row.position) { times_among_left(rest, row) == 0 }
  }

  claim every row: Row<R> {
    if right(row.position) { times_among_right(rest, row) == 0 }
  }

  prove every group in groups {
    less = group.without(left, right)
    rows_are_in_order(less.left) and rows_are_in_order(less.right)
  }

  prove every group in groups {
    less = group.without(left, right)
    if less.left.size > 0 {
      less.rank(left_holds) == group.rank(left_holds) and less.is_ranked(left_holds, right_holds)
    }
  }

  prove every group in rest {
    every row in group.left { not left(row.position) }
  }

  prove every group in rest {
    every row in group.right { not right(row.position) }
  }
}
