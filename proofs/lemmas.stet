// Lemmas for the proofs of the passes and the decisions.

part of reconcile

// What a pair pass works out from indexes is what its rule says of the rows. The last three
// parameters are the three before them, by index.
proof fn outcome_by_index<T: Owned, K: Key + Copy>(
  key: K?,
  others: [Leftover<T>],
  key_of: fn(T) -> K?,
  is_kept_apart: fn(Size) -> Bool,
  is_vetoed: fn(T) -> Bool,
  keys: [K?],
  is_listed: fn(Size) -> Bool,
  is_allowed: fn(Size) -> Bool,
) {
  require keys.size == others.size and others.size <= 1 << 48
  require every at, other in others { keys[at] == key_of(other.item) }
  require every at, other in others { is_listed(at) == is_kept_apart(other.position) }
  require every at, other in others {
    is_allowed(at) == (not is_kept_apart(other.position) and not is_vetoed(other.item))
  }

  spec outcome = pair_outcome(key, others, key_of, is_kept_apart, is_vetoed)

  claim apart.holds_for_all(keys, key, is_listed) == (outcome == :kept_apart)
  claim pairs.outcome_for(key, keys, is_allowed)
    == if outcome == :kept_apart { :vetoed } else { outcome }

  prove keys.has(key) == has_any(others, other => key_of(other.item) == key)
  prove (every at, each in keys { each != key or is_listed(at) })
    != has_any(others, other => key_of(other.item) == key and not is_kept_apart(other.position))
}

// What a totals pass works out from the indexes that are kept apart is what its rule says of the
// rows.
proof fn apart_by_index<L: Owned, R: Owned, K: Key + Copy>(
  books: Reconciliation<L, R>,
  kept_apart: apart.Pairs,
  left_keys: [K?],
  right_keys: [K?],
  left_key: fn(L) -> K?,
  right_key: fn(R) -> K?,
) {
  spec lefts = books.left_leftovers
  spec rights = books.right_leftovers

  require left_keys.size == lefts.size and every i, a in lefts { left_keys[i] == left_key(a.item) }
  require right_keys.size == rights.size
    and every j, b in rights { right_keys[j] == right_key(b.item) }
  require every i, a in lefts {
    every j, b in rights {
      kept_apart.has((i, j)) == books.has_kept_apart(a.position, b.position)
    }
  }

  claim every key: K {
    apart.is_shared(kept_apart, left_keys, right_keys, key)
      == books.has_pair_kept_apart(key, left_key, right_key)
  }
}

// Whether the new matches are those of the verdicts. It's opaque since each match that it tells of
// would lead the search to another.
spec fn Reconciliation.has_matched_as(
  self,
  before: Reconciliation<L, R>,
  decided: Verdicts,
) -> Bool {
  opaque
  every a: Row<L>, b: Row<R> {
    @has_matched(a, b)
      == (before.has_matched(a, b) or any i, left in before.left_leftovers {
        any j, right in before.right_leftovers {
          left.is_row(a) and right.is_row(b) and decided.matches(i, j)
        }
      })
  }
}

proof fn only_leftovers_match<L: Owned, R: Owned>(
  before: Reconciliation<L, R>,
  after: Reconciliation<L, R>,
  decided: Verdicts,
) {
  require after.has_matched_as(before, decided)
  claim after.has_matched_only_leftovers(before)
}

proof fn clear_pairs_match<L: Owned, R: Owned, K: Key + Copy>(
  before: Reconciliation<L, R>,
  after: Reconciliation<L, R>,
  decided: Verdicts,
  left_key: fn(L) -> K?,
  right_key: fn(R) -> K?,
  veto: pure fn(L, R) -> Bool uses nothing,
  keys: (List<K?>, List<K?>),
) {
  // The keys show that the key functions return.
  require every i, a in before.left_leftovers { keys.0.get(i) == some(left_key(a.item)) }
  require every j, b in before.right_leftovers { keys.1.get(j) == some(right_key(b.item)) }
  require after.has_matched_as(before, decided)
  require every i in 0..before.left_leftovers.size {
    every j in 0..before.right_leftovers.size {
      decided.matches(i, j) == before.is_clear_pair(i, j, (x, y) => {
        left_key(x) is not none and left_key(x) == right_key(y) and answer(veto, x, y) == false
      })
    }
  }

  claim after.has_matched_clear_pairs(before, left_key, right_key, veto)
}

// Two leftovers weren't matched before a pass, so they are after it just if it matched them.
proof fn matches_by_index<L: Owned, R: Owned>(
  before: Reconciliation<L, R>,
  after: Reconciliation<L, R>,
  decided: Verdicts,
) {
  require before.is_valid() and after.has_matched_as(before, decided)
  claim every i, a in before.left_leftovers {
    every j, b in before.right_leftovers {
      after.has_matched(a.row(), b.row()) == decided.matches(i, j)
    }
  }

  prove every a in before.left_leftovers {
    times_left_over(before.left_leftovers, a.row()) > 0
      and before.times_on_left(a.row()) == 1
      and times_among_left(before.matches, a.row()) == 0
  }

  prove every a in before.left_leftovers {
    every b in before.right_leftovers { not before.has_matched(a.row(), b.row()) }
  }
}

// The leftovers at two indexes win just if the indexes do.
proof fn wins_by_index<L: Owned, R: Owned>(
  before: Reconciliation<L, R>,
  after: Reconciliation<L, R>,
  decided: Verdicts,
  i: Int,
  j: Int,
  may_pair: fn(Size, Size) -> Bool,
  distance_at: fn(Size, Size) -> Int?,
  are_candidates: fn(Row<L>, Row<R>) -> Bool,
  distance: fn(L, R) -> Int?,
) {
  spec lefts = before.left_leftovers
  spec rights = before.right_leftovers

  require are_in_order(lefts) and are_in_order(rights)
  require 0 <= i < lefts.size and 0 <= j < rights.size
  require every at: Size {
    may_pair(at, j) == (at < lefts.size and are_candidates(lefts[at].row(), rights[j].row()))
      and may_pair(i, at) == (at < rights.size and are_candidates(lefts[i].row(), rights[at].row()))
  }

  require every at, rival in lefts {
    distance_at(at, j) == distance(rival.item, rights[j].item)
      and closest.has_closer_right(decided, at, j, distance_at)
        == after.has_closer_right(before, rival.row(), rights[j].item, distance)
  }

  require every at, rival in rights {
    distance_at(i, at) == distance(lefts[i].item, rival.item)
      and closest.has_closer_left(decided, i, at, distance_at)
        == after.has_closer_left(before, lefts[i].item, rival.row(), distance)
  }

  claim after.wins(before, lefts[i].row(), rights[j].row(), are_candidates, distance)
    == closest.wins(decided, i, j, may_pair, distance_at)

  prove every at, rival in lefts { (rival.position == lefts[i].position) == (at == i) }
  prove every at, rival in rights { (rival.position == rights[j].position) == (at == j) }
}

// What a pair pass works out from indexes is what its rules about a distance say of the rows. The
// last two parameters say of rows what the four before them say of indexes.
proof fn distances_by_index<L: Owned, R: Owned, K: Key + Copy>(
  before: Reconciliation<L, R>,
  after: Reconciliation<L, R>,
  decided: Verdicts,
  left_keys: [K?],
  right_keys: [K?],
  is_allowed: fn(Size, Size) -> Bool,
  distance_at: fn(Size, Size) -> Int?,
  are_candidates: fn(Row<L>, Row<R>) -> Bool,
  distance: fn(L, R) -> Int?,
) {
  spec lefts = before.left_leftovers
  spec rights = before.right_leftovers

  require before.is_valid()
  require decided.left.size == lefts.size and decided.right.size == rights.size
  require left_keys.size == lefts.size and right_keys.size == rights.size
  require closest.follows_the_rule(
    decided,
    (x, y) => closest.are_candidates(left_keys, right_keys, x, y, is_allowed),
    distance_at,
  )
  require after.has_matched_as(before, decided)
  require every i, a in lefts {
    every j, b in rights {
      if decided.holds(i, j) { after.has_held(a.row(), b.row()) }
    }
  }

  require every i, a in lefts {
    every j, b in rights {
      closest.are_candidates(left_keys, right_keys, i, j, is_allowed)
        == are_candidates(a.row(), b.row())
    }
  }

  require every i, a in lefts {
    every j, b in rights { distance_at(i, j) == distance(a.item, b.item) }
  }

  claim after.has_settled_candidates(before, are_candidates, distance)
  claim if before.has_distances(are_candidates, distance) {
    after.has_matched_winners(before, are_candidates, distance)
  }

  claim every i, a in lefts {
    if decided.left[i] is :joins(_) | :missed(:beaten) {
      (decided.left[i] == :missed(:beaten))
        == after.has_lost_every_right(before, a.row(), are_candidates, distance)
    }
  }

  claim every j, b in rights {
    if decided.right[j] is :joins(_) | :missed(:beaten) {
      (decided.right[j] == :missed(:beaten))
        == after.has_lost_every_left(before, b.row(), are_candidates, distance)
    }
  }

  matches_by_index(before, after, decided)
  prove every i, a in lefts {
    every j, b in rights {
      after.has_closer_right(before, a.row(), b.item, distance)
        == closest.has_closer_right(decided, i, j, distance_at)
    }
  }

  prove every i, a in lefts {
    every j, b in rights {
      after.has_closer_left(before, a.item, b.row(), distance)
        == closest.has_closer_left(decided, i, j, distance_at)
    }
  }

  prove every i, a in lefts {
    every j, b in rights {
      after.wins(before, a.row(), b.row(), are_candidates, distance) == closest.wins(
        decided,
        i,
        j,
        (x, y) => closest.are_candidates(left_keys, right_keys, x, y, is_allowed),
        distance_at,
      )
    }
  } by {
    wins_by_index(
      before,
      after,
      decided,
      i,
      j,
      (x, y) => closest.are_candidates(left_keys, right_keys, x, y, is_allowed),
      distance_at,
      are_candidates,
      distance,
    )
  }

  prove closest.ends_fairly(
    decided,
    (x, y) => closest.are_candidates(left_keys, right_keys, x, y, is_allowed),
    distance_at,
  )
  prove every i in 0..lefts.size {
    every j in 0..rights.size {
      if closest.are_candidates(left_keys, right_keys, i, j, is_allowed) {
        decided.matches(i, j)
          or decided.holds(i, j)
          or closest.has_closer_right(decided, i, j, distance_at)
          or closest.has_closer_left(decided, i, j, distance_at)
      } else {
        not decided.matches(i, j)
      }
    }
  }

  prove every i, a in lefts {
    every j, b in rights {
      are_candidates(a.row(), b.row()) or not decided.matches(i, j)
    }
  }

  prove closest.beats_the_losers(
    decided,
    (x, y) => closest.are_candidates(left_keys, right_keys, x, y, is_allowed),
    distance_at,
  )
  prove every i, a in lefts {
    after.has_lost_every_right(before, a.row(), are_candidates, distance)
      == closest.has_lost_every_right(
        decided,
        i,
        (x, y) => closest.are_candidates(left_keys, right_keys, x, y, is_allowed),
        distance_at,
      )
  }

  prove every j, b in rights {
    after.has_lost_every_left(before, b.row(), are_candidates, distance)
      == closest.has_lost_every_left(
        decided,
        j,
        (x, y) => closest.are_candidates(left_keys, right_keys, x, y, is_allowed),
        distance_at,
      )
  }

  prove if before.has_distances(are_candidates, distance) {
    closest.are_measured(
      (x, y) => closest.are_candidates(left_keys, right_keys, x, y, is_allowed),
      distance_at,
    )
  }

  prove if before.has_distances(are_candidates, distance) {
    every i in 0..lefts.size {
      every j in 0..rights.size {
        decided.matches(i, j) == closest.wins(
          decided,
          i,
          j,
          (x, y) => closest.are_candidates(left_keys, right_keys, x, y, is_allowed),
          distance_at,
        )
      }
    }
  }
}

proof fn leftovers_are_not_held<L: Owned, R: Owned>(books: Reconciliation<L, R>) {
  require books.is_valid()
  claim every leftover in books.left_leftovers {
    is_row_of(books.left_input, leftover.row()) and not books.left_holds.has(leftover.position)
  }

  claim every leftover in books.right_leftovers {
    is_row_of(books.right_input, leftover.row()) and not books.right_holds.has(leftover.position)
  }

  prove every leftover in books.left_leftovers {
    times_left_over(books.left_leftovers, leftover.row()) > 0
      and books.times_on_left(leftover.row()) == 1
  }

  prove every leftover in books.right_leftovers {
    times_left_over(books.right_leftovers, leftover.row()) > 0
      and books.times_on_right(leftover.row()) == 1
  }
}

// Whether a row is in one of the first `count` piles that's to be an ambiguous group.
spec fn is_in_held_pile<T: Owned>(
  piles: [List<Row<T>>],
  groups: [GroupKind],
  count: Int,
  row: Row<T>,
) -> Bool {
  any at, pile in piles {
    at < count and groups.get(at) == :ambiguous and pile.count_of(row) > 0
  }
}

// What `deal` claims of each leftover's hold, put in terms of the piles.
proof fn dealt_holds<T: Owned>(
  input: [T],
  leftovers: [Leftover<T>],
  before: Holds,
  after: Holds,
  piles: [List<Row<T>>],
  decided: [Verdict],
  groups: [GroupKind],
  earlier_passes: [Text],
  passes: [Text],
) {
  require leftovers.size == decided.size and piles.size == groups.size
  require passes.size == earlier_passes.size + 1
    and every at, pass in earlier_passes { passes[at] == pass }
  require every leftover in leftovers {
    is_row_of(input, leftover.row()) and not before.has(leftover.position)
  }

  require every leftover in leftovers { leftover.misses.map(miss => miss.pass) == earlier_passes }
  require every position: Int {
    after.get(position) == before.get(position)
      or any leftover in leftovers { leftover.position == position }
  }

  require every at, leftover in leftovers {
    after.get(leftover.position)
      == (leftover.hold(decided[at], groups) else before.get(leftover.position))
  }

  require every number, pile in piles {
    every row: Row<T> {
      (pile.count_of(row) > 0)
        == any at, leftover in leftovers { leftover.is_row(row) and decided[at] == :joins(number) }
    }
  }

  claim every position: Int {
    if before.has(position) {
      after.get(position) == before.get(position) and after.rank(position) == before.rank(position)
    }
  }

  claim after.remember(before, leftovers)
  claim if before.are_below(input.size) { after.are_below(input.size) }
  claim if before.are_from(earlier_passes) { after.are_from(passes) }
  claim every number, pile in piles {
    every row in pile {
      if groups[number] == :ambiguous {
        after.rank(row.position) is some(rank)
          and rank.0 == earlier_passes.size
          and rank.1 == number
      }
    }
  }

  claim every row: Row<T> {
    if is_row_of(input, row) {
      after.has(row.position)
        == (before.has(row.position) or is_in_held_pile(piles, groups, groups.size, row))
    }
  }
}

proof fn members_are_counted<L: Owned, R: Owned>(groups: [Group<L, R>]) {
  claim every group in groups {
    every row in group.left { times_among_left(groups, row) > 0 }
  }

  claim every group in groups {
    every row in group.right { times_among_right(groups, row) > 0 }
  }
}

// Among the rows of one input, a position stands for its row.
proof fn rows_of_one_input<T: Owned>(input: [T], rows: [Row<T>]) {
  require every row: Row<T> { rows.count_of(row) <= Int(is_row_of(input, row)) }
  claim rows.all_distinct(row => row.position) and every row in rows { rows.count_of(row) > 0 }
  claim every row: Row<T> {
    if is_row_of(input, row) { has_position(rows, row.position) == (rows.count_of(row) > 0) }
  }

  prove every later, row in rows {
    every at in 0..later { not identical(rows[at], row) }
  }
}

proof fn emptied_groups_go<L: Owned, R: Owned>(
  before: [Group<L, R>],
  after: [Group<L, R>],
  left: fn(Int) -> Bool,
  right: fn(Int) -> Bool,
) {
  require before.size == after.size
  claim if every at, group in after { group.is_rest_of(before[at], left, right) } {
    identical(after.filter(group => not group.is_empty()), what_remains(before, left, right))
  }

  if before.size > 0 {
    emptied_groups_go(before[..before.size - 1], after[..after.size - 1], left, right)
  }
}

proof fn remains_are_sound<L: Owned, R: Owned>(
  groups: [Group<L, R>],
  left: fn(Int) -> Bool,
  right: fn(Int) -> Bool,
  left_holds: Holds,
  right_holds: Holds,
) {
  require have_ordered_rows(groups) and are_ranked(groups, left_holds, right_holds)

  spec rest = what_remains(groups, left, right)

  claim have_both_sides(rest)
    and have_ordered_rows(rest)
    and are_ranked(rest, left_holds, right_holds)
  claim every row: Row<L> {
    if left(row.position) { times_among_left(rest, row) == 0 }
  }

  claim every row: Row<R> {
    if right(row.position) { times_among_right(rest, row) == 0 }
  }

  prove every group in groups {
    less = group.without(left, right)
    rows_are_in_order(less.left) and rows_are_in_order(less.right)
  }

  prove every group in groups {
    less = group.without(left, right)
    if less.left.size > 0 {
      less.rank(left_holds) == group.rank(left_holds) and less.is_ranked(left_holds, right_holds)
    }
  }

  prove every group in rest {
    every row in group.left { not left(row.position) }
  }

  prove every group in rest {
    every row in group.right { not right(row.position) }
  }
}

proof fn same_remains<L: Owned, R: Owned>(
  groups: [Group<L, R>],
  left_set: Set<Int>,
  right_set: Set<Int>,
  left: [Int],
  right: [Int],
) {
  require every at: Int {
    left_set.has(at) == left.has(at) and right_set.has(at) == right.has(at)
  }

  claim identical(
    what_remains(groups, at => left_set.has(at), at => right_set.has(at)),
    what_remains(groups, at => left.has(at), at => right.has(at)),
  )
}

// A row's standing, as check_side works it out.
spec fn standing_on_side<T: Owned>(
  position: Int,
  size: Size,
  holds: Holds,
  leftovers: [Leftover<T>],
) -> Standing {
  if not (0 <= position < size) { return :missing }
  if holds.has(position) { return :held }
  if any leftover in leftovers { leftover.position == position } { :left_over } else { :matched }
}

proof fn holds_give_standings<L: Owned, R: Owned>(books: Reconciliation<L, R>) {
  require books.is_valid()
  claim every at: Int {
    books.standing(:left(at))
      == standing_on_side(at, books.left_size, books.left_holds, books.left_leftovers)
  }

  claim every at: Int {
    books.standing(:right(at))
      == standing_on_side(at, books.right_size, books.right_holds, books.right_leftovers)
  }

  leftovers_are_not_held(books)
}

proof fn matched_rows_stand_so<L: Owned, R: Owned>(books: Reconciliation<L, R>) {
  require books.is_valid()
  claim every a: Row<L>, b: Row<R> {
    if books.has_matched(a, b) { books.standing(:left(a.position)) == :matched }
  }
}

proof fn holds_have_groups<L: Owned, R: Owned>(books: Reconciliation<L, R>) {
  require books.is_valid()
  claim every at: Int {
    if books.left_holds.has(at) {
      any group in books.ambiguous { group.rank(books.left_holds) == books.left_holds.rank(at) }
    }
  }

  claim every at: Int {
    if books.right_holds.has(at) {
      any group in books.ambiguous { group.rank(books.left_holds) == books.right_holds.rank(at) }
    }
  }

  prove every position, item in books.left_input {
    if books.left_holds.has(position) {
      times_among_left(books.ambiguous, Row { position, item }) > 0
        and any group in books.ambiguous { group.left.count_of(Row { position, item }) > 0 }
    }
  }

  prove every position, item in books.right_input {
    if books.right_holds.has(position) {
      times_among_right(books.ambiguous, Row { position, item }) > 0
        and any group in books.ambiguous { group.right.count_of(Row { position, item }) > 0 }
    }
  }
}
