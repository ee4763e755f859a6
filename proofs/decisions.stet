// Lemmas for decisions.stet and refusals.stet.

part of reconcile

// Once a match by hand has stopped holding its rows, each is a leftover, and each side has one.
proof fn named_rows_are_left_over<L: Owned, R: Owned>(
  before: Reconciliation<L, R>,
  after: Reconciliation<L, R>,
  left: [Int],
  right: [Int],
) {
  require before.is_valid() and before.may_name(left, right) and left.size > 0 and right.size > 0
  require (every at in left { Int.min_value() <= at <= Int.max_value() })
    and every at in right { Int.min_value() <= at <= Int.max_value() }
  require after.is_valid() and identical(after.matches, before.matches)
  require identical(after.left_input, before.left_input)
  require identical(after.right_input, before.right_input)
  require every row: Row<L> {
    if left.has(row.position) { times_among_left(after.ambiguous, row) == 0 }
  }

  require every row: Row<R> {
    if right.has(row.position) { times_among_right(after.ambiguous, row) == 0 }
  }

  claim every row: Row<L> {
    if left.has(row.position) {
      times_left_over(after.left_leftovers, row) == Int(is_row_of(after.left_input, row))
    }
  }

  claim every row: Row<R> {
    if right.has(row.position) {
      times_left_over(after.right_leftovers, row) == Int(is_row_of(after.right_input, row))
    }
  }

  claim 0 <= left[0] < after.left_input.size
    and times_left_over(after.left_leftovers, Row {
      position: left[0],
      item: after.left_input[left[0]],
    }) == 1

  claim 0 <= right[0] < after.right_input.size
    and times_left_over(after.right_leftovers, Row {
      position: right[0],
      item: after.right_input[right[0]],
    }) == 1

  // No left row that's named is in a match.
  prove every at in left {
    times_named(:left(at), left, right) > 0 and before.status(:left(at)) is :held | :left_over
  }

  // The same goes for the right.
  prove every at in right {
    times_named(:right(at), left, right) > 0 and before.status(:right(at)) is :held | :left_over
  }

  prove every row: Row<L> {
    if is_row_of(before.left_input, row) and left.has(row.position) {
      before.status(:left(row.position)) != :matched and times_among_left(before.matches, row) == 0
    }
  }

  prove every row: Row<R> {
    if is_row_of(before.right_input, row) and right.has(row.position) {
      before.status(:right(row.position)) != :matched
        and times_among_right(before.matches, row) == 0
    }
  }

  prove before.status(:left(left[0])) != :missing and before.status(:right(right[0])) != :missing
}

proof fn same_remains<L: Owned, R: Owned>(
  groups: [Group<L, R>],
  left_set: Set<Int>,
  right_set: Set<Int>,
  left: [Int],
  right: [Int],
) {
  require every at: Int {
    left_set.has(at) == left.has(at) and right_set.has(at) == right.has(at)
  }

  claim identical(
    what_remains(groups, at => left_set.has(at), at => right_set.has(at)),
    what_remains(groups, at => left.has(at), at => right.has(at)),
  )
}

proof fn holds_give_statuses<L: Owned, R: Owned>(books: Reconciliation<L, R>) {
  require books.is_valid()
  claim every at: Int {
    books.status(:left(at))
      == status_on_side(at, books.left_size, books.left_holds, books.left_leftovers)
  }

  claim every at: Int {
    books.status(:right(at))
      == status_on_side(at, books.right_size, books.right_holds, books.right_leftovers)
  }

  leftovers_are_not_held(books)
}

proof fn matches_give_statuses<L: Owned, R: Owned>(books: Reconciliation<L, R>) {
  require books.is_valid()
  claim every a: Row<L>, b: Row<R> {
    if books.has_matched(a, b) { books.status(:left(a.position)) == :matched }
  }
}
