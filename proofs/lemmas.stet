// Lemmas for the proofs of the passes and the decisions.

part of reconcile

// What a pair pass works out from indexes is what its rule says of the rows. The last three
// parameters are the three before them, by index.
proof fn outcome_by_index<T: Owned, K: Key + Copy>(
  key: K?,
  others: [Leftover<T>],
  key_of: fn(T) -> K?,
  is_kept_apart: fn(Size) -> Bool,
  is_vetoed: fn(T) -> Bool,
  keys: [K?],
  is_listed: fn(Size) -> Bool,
  is_allowed: fn(Size) -> Bool,
) {
  require keys.size == others.size and others.size <= 1 << 48
  require every at, other in others { keys[at] == key_of(other.item) }
  require every at, other in others { is_listed(at) == is_kept_apart(other.position) }
  require every at, other in others {
    is_allowed(at) == (not is_kept_apart(other.position) and not is_vetoed(other.item))
  }

  spec outcome = pair_outcome(key, others, key_of, is_kept_apart, is_vetoed)

  claim apart.holds_for_all(keys, key, is_listed) == (outcome == :kept_apart)
  claim pairs.outcome_for(key, keys, is_allowed)
    == if outcome == :kept_apart { :vetoed } else { outcome }

  prove keys.has(key) == has_any(others, other => key_of(other.item) == key)
  prove (every at, each in keys { each != key or is_listed(at) })
    != has_any(others, other => key_of(other.item) == key and not is_kept_apart(other.position))
}

proof fn leftovers_are_not_held<L: Owned, R: Owned>(books: Reconciliation<L, R>) {
  claim every leftover in books.left_leftovers {
    is_row_of(books.left_input, leftover.row()) and not books.left_holds.has(leftover.position)
  }

  claim every leftover in books.right_leftovers {
    is_row_of(books.right_input, leftover.row()) and not books.right_holds.has(leftover.position)
  }

  prove every leftover in books.left_leftovers {
    times_left_over(books.left_leftovers, leftover.row()) > 0
      and books.times_on_left(leftover.row()) == 1
  }

  prove every leftover in books.right_leftovers {
    times_left_over(books.right_leftovers, leftover.row()) > 0
      and books.times_on_right(leftover.row()) == 1
  }
}

// Whether a row is in one of the first `count` piles that's to be an ambiguous group.
spec fn is_in_held_pile<T: Owned>(
  piles: [List<Row<T>>],
  groups: [GroupKind],
  count: Int,
  row: Row<T>,
) -> Bool {
  any at, pile in piles {
    at < count and groups.get(at) == :ambiguous and pile.count_of(row) > 0
  }
}

// What `deal` claims of each leftover's hold, put in terms of the piles.
proof fn dealt_holds<T: Owned>(
  input: [T],
  leftovers: [Leftover<T>],
  before: Holds,
  after: Holds,
  piles: [List<Row<T>>],
  decided: [Verdict],
  groups: [GroupKind],
  earlier_passes: [Text],
  passes: [Text],
) {
  require leftovers.size == decided.size and piles.size == groups.size
  require passes.size == earlier_passes.size + 1
    and every at, pass in earlier_passes { passes[at] == pass }
  require every leftover in leftovers {
    is_row_of(input, leftover.row()) and not before.has(leftover.position)
  }

  require every leftover in leftovers { leftover.misses.map(miss => miss.pass) == earlier_passes }
  require every position: Int {
    after.get(position) == before.get(position)
      or any leftover in leftovers { leftover.position == position }
  }

  require every at, leftover in leftovers {
    after.get(leftover.position)
      == (leftover.hold(decided[at], groups) else before.get(leftover.position))
  }

  require every number, pile in piles {
    every row: Row<T> {
      (pile.count_of(row) > 0)
        == any at, leftover in leftovers { leftover.is_row(row) and decided[at] == :joins(number) }
    }
  }

  claim every position: Int {
    if before.has(position) {
      after.get(position) == before.get(position) and after.rank(position) == before.rank(position)
    }
  }

  claim after.remember(before, leftovers)
  claim if before.are_below(input.size) { after.are_below(input.size) }
  claim if before.are_from(earlier_passes) { after.are_from(passes) }
  claim every number, pile in piles {
    every row in pile {
      if groups[number] == :ambiguous {
        after.rank(row.position) is some(rank)
          and rank.0 == earlier_passes.size
          and rank.1 == number
      }
    }
  }

  claim every row: Row<T> {
    if is_row_of(input, row) {
      after.has(row.position)
        == (before.has(row.position) or is_in_held_pile(piles, groups, groups.size, row))
    }
  }
}

proof fn members_are_counted<L: Owned, R: Owned>(groups: [Group<L, R>]) {
  claim every group in groups {
    every row in group.left { times_among_left(groups, row) > 0 }
  }

  claim every group in groups {
    every row in group.right { times_among_right(groups, row) > 0 }
  }
}

// Among the rows of one input, a position stands for its row.
proof fn rows_of_one_input<T: Owned>(input: [T], rows: [Row<T>]) {
  require every row: Row<T> { rows.count_of(row) <= Int(is_row_of(input, row)) }
  claim rows.all_distinct(row => row.position) and every row in rows { rows.count_of(row) > 0 }
  claim every row: Row<T> {
    if is_row_of(input, row) { has_position(rows, row.position) == (rows.count_of(row) > 0) }
  }

  prove every later, row in rows {
    every at in 0..later { not identical(rows[at], row) }
  }
}

proof fn emptied_groups_go<L: Owned, R: Owned>(
  before: [Group<L, R>],
  after: [Group<L, R>],
  left: fn(Int) -> Bool,
  right: fn(Int) -> Bool,
) {
  require before.size == after.size
  claim if every at, group in after { group.is_rest_of(before[at], left, right) } {
    identical(after.filter(group => not group.is_empty()), what_remains(before, left, right))
  }

  if before.size > 0 {
    emptied_groups_go(before[..before.size - 1], after[..after.size - 1], left, right)
  }
}

proof fn remains_are_sound<L: Owned, R: Owned>(
  groups: [Group<L, R>],
  left: fn(Int) -> Bool,
  right: fn(Int) -> Bool,
  left_holds: Holds,
  right_holds: Holds,
) {
  require have_ordered_rows(groups) and are_ranked(groups, left_holds, right_holds)

  spec rest = what_remains(groups, left, right)

  claim have_both_sides(rest)
    and have_ordered_rows(rest)
    and are_ranked(rest, left_holds, right_holds)
  claim every row: Row<L> {
    if left(row.position) { times_among_left(rest, row) == 0 }
  }

  claim every row: Row<R> {
    if right(row.position) { times_among_right(rest, row) == 0 }
  }

  prove every group in groups {
    less = group.without(left, right)
    rows_are_in_order(less.left) and rows_are_in_order(less.right)
  }

  prove every group in groups {
    less = group.without(left, right)
    if less.left.size > 0 {
      less.rank(left_holds) == group.rank(left_holds) and less.is_ranked(left_holds, right_holds)
    }
  }

  prove every group in rest {
    every row in group.left { not left(row.position) }
  }

  prove every group in rest {
    every row in group.right { not right(row.position) }
  }
}

proof fn same_remains<L: Owned, R: Owned>(
  groups: [Group<L, R>],
  left_set: Set<Int>,
  right_set: Set<Int>,
  left: [Int],
  right: [Int],
) {
  require every at: Int {
    left_set.has(at) == left.has(at) and right_set.has(at) == right.has(at)
  }

  claim identical(
    what_remains(groups, at => left_set.has(at), at => right_set.has(at)),
    what_remains(groups, at => left.has(at), at => right.has(at)),
  )
}

// A row's standing, as check_side works it out.
spec fn standing_on_side<T: Owned>(
  position: Int,
  size: Size,
  holds: Holds,
  leftovers: [Leftover<T>],
) -> Standing {
  if not (0 <= position < size) { return :missing }
  if holds.has(position) { return :held }
  if any leftover in leftovers { leftover.position == position } { :left_over } else { :matched }
}

proof fn holds_give_standings<L: Owned, R: Owned>(books: Reconciliation<L, R>) {
  claim every at: Int {
    books.standing(:left(at))
      == standing_on_side(at, books.left_size, books.left_holds, books.left_leftovers)
  }

  claim every at: Int {
    books.standing(:right(at))
      == standing_on_side(at, books.right_size, books.right_holds, books.right_leftovers)
  }

  leftovers_are_not_held(books)
}

proof fn matched_rows_stand_so<L: Owned, R: Owned>(books: Reconciliation<L, R>) {
  claim every a: Row<L>, b: Row<R> {
    if books.has_matched(a, b) { books.standing(:left(a.position)) == :matched }
  }
}

proof fn holds_have_groups<L: Owned, R: Owned>(books: Reconciliation<L, R>) {
  claim every at: Int {
    if books.left_holds.has(at) {
      any group in books.ambiguous { group.rank(books.left_holds) == books.left_holds.rank(at) }
    }
  }

  claim every at: Int {
    if books.right_holds.has(at) {
      any group in books.ambiguous { group.rank(books.left_holds) == books.right_holds.rank(at) }
    }
  }

  prove every position, item in books.left_input {
    if books.left_holds.has(position) {
      times_among_left(books.ambiguous, Row { position, item }) > 0
        and any group in books.ambiguous { group.left.count_of(Row { position, item }) > 0 }
    }
  }

  prove every position, item in books.right_input {
    if books.right_holds.has(position) {
      times_among_right(books.ambiguous, Row { position, item }) > 0
        and any group in books.ambiguous { group.right.count_of(Row { position, item }) > 0 }
    }
  }
}
