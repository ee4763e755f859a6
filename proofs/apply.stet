// The invariants and lemmas of `apply`, in bookkeeping.stet.

part of reconcile

// What `apply` started with, and the piles that it dealt each side's rows into.
spec data Dealt<L: Owned, R: Owned> {
  before: Reconciliation<L, R>,
  decided: Verdicts,
  left: List<List<Row<L>>>,
  right: List<List<Row<R>>>,
}

spec fn Dealt.has_no_empty_pile(self) -> Bool {
  (every pile in @left { pile.size > 0 }) and every pile in @right { pile.size > 0 }
}

// Whether the first `count` piles are empty, and the others are as they were dealt.
spec fn Dealt.has_emptied(self, count: Int, left: [List<Row<L>>], right: [List<Row<R>>]) -> Bool {
  left.size == @left.size
    and right.size == @right.size
    and 0 <= count <= left.size
    and count <= right.size
    and identical(left[count..], @left[count..])
    and identical(right[count..], @right[count..])
    and every at in 0..count { left[at].size == 0 and right[at].size == 0 }
}

// Whether the two piles at an index have these rows, and are to be a group of this kind.
spec fn Dealt.has_both(self, at: Int, kind: GroupKind, a: Row<L>, b: Row<R>) -> Bool {
  0 <= at < @decided.groups.size
    and at < @left.size
    and at < @right.size
    and @decided.groups[at] == kind
    and @left[at].count_of(a) > 0
    and @right[at].count_of(b) > 0
}

// Whether `books` has the earlier groups, and then those of the first `count` piles.
spec fn Dealt.has_made_groups(self, count: Int, books: Reconciliation<L, R>) -> Bool {
  (every a: Row<L>, b: Row<R> {
    books.has_matched(a, b)
      == (@before.has_matched(a, b) or any at in 0..count { @has_both(at, :matched, a, b) })
  })
    and (every a: Row<L>, b: Row<R> {
      every at in 0..count {
        if @has_both(at, :ambiguous, a, b) { books.has_held(a, b) }
      }
    })
    and (@decided.groups.has(:ambiguous) or identical(books.ambiguous, @before.ambiguous))
    and @before.matches.size <= books.matches.size
    and @before.ambiguous.size <= books.ambiguous.size
    and identical(books.matches[..@before.matches.size], @before.matches)
    and identical(books.ambiguous[..@before.ambiguous.size], @before.ambiguous)
}

// Whether each row is still in `books` or in a pile.
spec fn Dealt.loses_no_row(
  self,
  books: Reconciliation<L, R>,
  left: [List<Row<L>>],
  right: [List<Row<R>>],
) -> Bool {
  (every row: Row<L> {
    books.times_on_left(row) + times_in_piles(left, row) == @before.times_on_left(row)
  })
    and every row: Row<R> {
      books.times_on_right(row) + times_in_piles(right, row) == @before.times_on_right(row)
    }
}

// Whether the groups are as `is_valid` needs them, once `count` piles have joined them.
spec fn Dealt.has_sound_groups(self, count: Size, books: Reconciliation<L, R>) -> Bool {
  have_both_sides(books.matches)
    and have_both_sides(books.ambiguous)
    and have_ordered_rows(books.matches)
    and have_ordered_rows(books.ambiguous)
    and are_ranked(books.ambiguous, books.left_holds, books.right_holds)
    and (every group in books.ambiguous {
      is_before(group.rank(books.left_holds), (@before.passes.size, count))
    })
    and (every row: Row<L> {
      (times_among_left(books.ambiguous, row) > 0)
        == (times_among_left(@before.ambiguous, row) > 0
          or is_in_held_pile(@left, @decided.groups, count, row))
    })
    and every row: Row<R> {
      (times_among_right(books.ambiguous, row) > 0)
        == (times_among_right(@before.ambiguous, row) > 0
          or is_in_held_pile(@right, @decided.groups, count, row))
    }
}

// Whether a row is in one of the first `count` piles that's to be an ambiguous group.
spec fn is_in_held_pile<T: Owned>(
  piles: [List<Row<T>>],
  groups: [GroupKind],
  count: Int,
  row: Row<T>,
) -> Bool {
  any at, pile in piles {
    at < count and groups.get(at) == :ambiguous and pile.count_of(row) > 0
  }
}

// Whether one side's holds are the earlier ones, and one for each row of a pile that's to be held.
spec fn Holds.cover_piles<T: Owned>(
  self,
  earlier: Holds,
  input: [T],
  piles: [List<Row<T>>],
  groups: [GroupKind],
  pass_count: Int,
) -> Bool {
  (every position: Int {
    if earlier.has(position) {
      @get(position) == earlier.get(position) and @rank(position) == earlier.rank(position)
    }
  })
    and piles.size == groups.size
    and (every number, pile in piles {
      every row in pile {
        if groups[number] == :ambiguous {
          @rank(row.position) is some(rank) and rank.0 == pass_count and rank.1 == number
        }
      }
    })
    and every row: Row<T> {
      if is_row_of(input, row) {
        @has(row.position)
          == (earlier.has(row.position) or is_in_held_pile(piles, groups, groups.size, row))
      }
    }
}

// `books` has been dealt, and has none of the new groups yet.
proof fn Dealt.leaves_holds_sound(self, books: Reconciliation<L, R>) {
  require @before.is_valid() and books.passes.size == @before.passes.size + 1
  require every at, pass in @before.passes { books.passes[at] == pass }
  require @left.size == @decided.groups.size and @right.size == @decided.groups.size
  require are_piles_of(@left, @before.left_leftovers, @decided.left)
  require are_piles_of(@right, @before.right_leftovers, @decided.right)
  require books.left_holds.differ_only_at(@before.left_holds, @before.left_leftovers)
  require books.right_holds.differ_only_at(@before.right_holds, @before.right_leftovers)
  require books.left_holds.follow_verdicts(
    @before.left_holds, @before.left_leftovers, @decided.left, @decided.groups,
  )
  require books.right_holds.follow_verdicts(
    @before.right_holds, @before.right_leftovers, @decided.right, @decided.groups,
  )

  claim books.left_holds.cover_piles(
    @before.left_holds, @before.left_input, @left, @decided.groups, @before.passes.size,
  )
  claim books.right_holds.cover_piles(
    @before.right_holds, @before.right_input, @right, @decided.groups, @before.passes.size,
  )
  claim books.left_holds.remember(@before.left_holds, @before.left_leftovers)
  claim books.right_holds.remember(@before.right_holds, @before.right_leftovers)
  claim books.left_holds.are_below(@before.left_size) and books.left_holds.are_from(books.passes)
  claim books.right_holds.are_below(@before.right_size) and books.right_holds.are_from(books.passes)
  claim every group in @before.ambiguous {
    group.rank(books.left_holds) == group.rank(@before.left_holds)
  }

  leftovers_are_not_held(@before)
  dealt_holds(
    @before.left_input, @before.left_leftovers, @before.left_holds, books.left_holds, @left,
    @decided.left, @decided.groups, @before.passes, books.passes,
  )
  dealt_holds(
    @before.right_input, @before.right_leftovers, @before.right_holds, books.right_holds, @right,
    @decided.right, @decided.groups, @before.passes, books.passes,
  )
}

// What `deal` claims of each leftover's hold, put in terms of the piles.
proof fn dealt_holds<T: Owned>(
  input: [T],
  leftovers: [Leftover<T>],
  before: Holds,
  after: Holds,
  piles: [List<Row<T>>],
  decided: [Verdict],
  groups: [GroupKind],
  earlier_passes: [Text],
  passes: [Text],
) {
  require leftovers.size == decided.size and piles.size == groups.size
  require passes.size == earlier_passes.size + 1
    and every at, pass in earlier_passes { passes[at] == pass }
  require every leftover in leftovers {
    is_row_of(input, leftover.row()) and not before.has(leftover.position)
  }

  require every leftover in leftovers { leftover.misses.map(miss => miss.pass) == earlier_passes }
  require after.differ_only_at(before, leftovers)
  require after.follow_verdicts(before, leftovers, decided, groups)
  require are_piles_of(piles, leftovers, decided)

  claim after.cover_piles(before, input, piles, groups, earlier_passes.size)
  claim after.remember(before, leftovers)
  claim if before.are_below(input.size) { after.are_below(input.size) }
  claim if before.are_from(earlier_passes) { after.are_from(passes) }
}

proof fn Dealt.leaves_no_row_in_a_pile(
  self,
  books: Reconciliation<L, R>,
  left: [List<Row<L>>],
  right: [List<Row<R>>],
) {
  require @before.is_valid() and @loses_no_row(books, left, right)
  require left.size == right.size and @has_emptied(left.size, left, right)
  claim every row: Row<L> {
    times_in_piles(left, row) == 0
      and books.times_on_left(row) == Int(is_row_of(@before.left_input, row))
  }

  claim every row: Row<R> {
    times_in_piles(right, row) == 0
      and books.times_on_right(row) == Int(is_row_of(@before.right_input, row))
  }
}

// Once every pile is a group, the rows that are held are just those that have holds.
proof fn Dealt.gives_held_rows_holds(self, books: Reconciliation<L, R>) {
  require @before.is_valid() and @has_sound_groups(@decided.groups.size, books)
  require books.left_holds.cover_piles(
    @before.left_holds, @before.left_input, @left, @decided.groups, @before.passes.size,
  )
  require books.right_holds.cover_piles(
    @before.right_holds, @before.right_input, @right, @decided.groups, @before.passes.size,
  )
  require every row: Row<L> {
    books.times_on_left(row) == Int(is_row_of(@before.left_input, row))
  }

  require every row: Row<R> {
    books.times_on_right(row) == Int(is_row_of(@before.right_input, row))
  }

  claim every row: Row<L> {
    times_among_left(books.ambiguous, row)
      == Int(is_row_of(@before.left_input, row) and books.left_holds.has(row.position))
  }

  claim every row: Row<R> {
    times_among_right(books.ambiguous, row)
      == Int(is_row_of(@before.right_input, row) and books.right_holds.has(row.position))
  }
}

proof fn Dealt.makes_the_decided_groups(self, books: Reconciliation<L, R>) {
  require @left.size == @decided.groups.size and @right.size == @decided.groups.size
  require are_piles_of(@left, @before.left_leftovers, @decided.left)
  require are_piles_of(@right, @before.right_leftovers, @decided.right)
  require @has_made_groups(@decided.groups.size, books)
  claim books.has_matched_as(@before, @decided)
  claim books.has_grouped_as(@before, @decided)

  prove every a: Row<L>, b: Row<R> {
    every at in 0..@decided.groups.size {
      if @has_both(at, :matched, a, b) {
        any i, left in @before.left_leftovers {
          any j, right in @before.right_leftovers {
            left.is_row(a) and right.is_row(b) and @decided.matches(i, j)
          }
        }
      }
    }
  }
}
