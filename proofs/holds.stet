// Lemmas about the holds of a valid Reconciliation.

part of reconcile

proof fn leftovers_are_not_held<L: Owned, R: Owned>(books: Reconciliation<L, R>) {
  require books.is_valid()
  claim every leftover in books.left_leftovers {
    is_row_of(books.left_input, leftover.row()) and not books.left_holds.has(leftover.position)
  }

  claim every leftover in books.right_leftovers {
    is_row_of(books.right_input, leftover.row()) and not books.right_holds.has(leftover.position)
  }

  prove every leftover in books.left_leftovers {
    times_left_over(books.left_leftovers, leftover.row()) > 0
      and books.times_on_left(leftover.row()) == 1
  }

  prove every leftover in books.right_leftovers {
    times_left_over(books.right_leftovers, leftover.row()) > 0
      and books.times_on_right(leftover.row()) == 1
  }
}

proof fn holds_have_groups<L: Owned, R: Owned>(books: Reconciliation<L, R>) {
  require books.is_valid()
  claim every at: Int {
    if books.left_holds.has(at) {
      any group in books.ambiguous { group.rank(books.left_holds) == books.left_holds.rank(at) }
    }
  }

  claim every at: Int {
    if books.right_holds.has(at) {
      any group in books.ambiguous { group.rank(books.left_holds) == books.right_holds.rank(at) }
    }
  }

  prove every position, item in books.left_input {
    if books.left_holds.has(position) {
      times_among_left(books.ambiguous, Row { position, item }) > 0
        and any group in books.ambiguous { group.left.count_of(Row { position, item }) > 0 }
    }
  }

  prove every position, item in books.right_input {
    if books.right_holds.has(position) {
      times_among_right(books.ambiguous, Row { position, item }) > 0
        and any group in books.ambiguous { group.right.count_of(Row { position, item }) > 0 }
    }
  }
}
