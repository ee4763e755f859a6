// Lemmas for decisions.stet and refusals.stet.

part of reconcile

proof fn same_remains<L: Owned, R: Owned>(
  groups: [Group<L, R>],
  left_set: Set<Int>,
  right_set: Set<Int>,
  left: [Int],
  right: [Int],
) {
  require every at: Int {
    left_set.has(at) == left.has(at) and right_set.has(at) == right.has(at)
  }

  claim identical(
    what_remains(groups, at => left_set.has(at), at => right_set.has(at)),
    what_remains(groups, at => left.has(at), at => right.has(at)),
  )
}

proof fn holds_give_statuses<L: Owned, R: Owned>(books: Reconciliation<L, R>) {
  require books.is_valid()
  claim every at: Int {
    books.status(:left(at))
      == status_on_side(at, books.left_size, books.left_holds, books.left_leftovers)
  }

  claim every at: Int {
    books.status(:right(at))
      == status_on_side(at, books.right_size, books.right_holds, books.right_leftovers)
  }

  leftovers_are_not_held(books)
}

proof fn matches_give_statuses<L: Owned, R: Owned>(books: Reconciliation<L, R>) {
  require books.is_valid()
  claim every a: Row<L>, b: Row<R> {
    if books.has_matched(a, b) { books.status(:left(a.position)) == :matched }
  }
}
