// Moves rows to where a decision puts them.

part of reconcile

// Releases those of these rows that are held, and the rest of any group that loses a whole side.
fn Reconciliation.stop_holding(edit self, left: Set<Int>, right: Set<Int>) {
  spec before = old self
  spec was_valid = before.is_valid()

  claim if was_valid { @is_valid() }
  claim if was_valid {
    identical(@ambiguous, what_remains(old @ambiguous, at => left.has(at), at => right.has(at)))
  }

  claim if was_valid { @has_kept_or_released(before) }
  claim if was_valid { @holds_none_of(left, right) }

  indexes = @groups_holding(left, right)
  (left_rows, right_rows) = take_from_groups(edit @ambiguous, indexes, left, right)
  spec taken = (left_rows, right_rows)
  proof if was_valid { taken_rows_were_held(before, @ambiguous, taken.0, taken.1) }

  put_back(edit @left_leftovers, edit @left_holds, left_rows, @passes)
  put_back(edit @right_leftovers, edit @right_holds, right_rows, @passes)
  proof if was_valid {
    other_rows_stay_held(before, self, left, right, taken.0, taken.1)
  }
}

// Takes these rows out of the groups at `indexes`, and returns them. A group that loses a whole
// side goes, and its other rows are returned too.
fn take_from_groups<L: Owned, R: Owned>(
  edit groups: List<Group<L, R>>,
  indexes: Set<Int>,
  left: Set<Int>,
  right: Set<Int>,
) -> (List<Row<L>>, List<Row<R>>) {
  require indexes.all(at => 0 <= at < groups.size)
  claim never panics
  claim if have_both_sides(old groups)
      and every at, group in old groups { indexes.has(at) or group.has_none_of(left, right) } {
    identical(groups, what_remains(old groups, at => left.has(at), at => right.has(at)))
  }

  claim are_split(old groups, groups, result.0, result.1)

  var left_rows = List<Row<L>>(), right_rows = List<Row<R>>(), has_emptied = false
  for index in indexes {
    invariant groups.size == old groups.size
    invariant every at, group in groups {
      if indexes.has(at) and not _rest.has(at) {
        group.is_rest_of((old groups)[at], p => left.has(p), p => right.has(p))
          and (has_emptied or group.left.size > 0)
      } else {
        identical(group, (old groups)[at])
      }
    }

    invariant every row: Row<L> {
      times_among_left(groups, row) + left_rows.count_of(row) == times_among_left(old groups, row)
    }

    invariant every row: Row<R> {
      times_among_right(groups, row) + right_rows.count_of(row)
        == times_among_right(old groups, row)
    }

    groups[index].give_up(left, right, edit left_rows, edit right_rows)
    if groups[index].left.is_empty() { has_emptied = true }
  }

  prove every group in old groups {
    if group.has_none_of(left, right) {
      identical(group.without(p => left.has(p), p => right.has(p)), group)
    }
  }

  proof emptied_groups_go(old groups, groups, p => left.has(p), p => right.has(p))
  if has_emptied { groups.retain(group => not group.is_empty()) }
  (left_rows, right_rows)
}

fn Group.is_empty(self) -> Bool { @left.is_empty() and @right.is_empty() }

// Moves these rows to the two lists, and all the others too if that leaves a side empty.
fn Group.give_up(
  edit self,
  left: Set<Int>,
  right: Set<Int>,
  edit left_rows: List<Row<L>>,
  edit right_rows: List<Row<R>>,
) {
  claim @is_rest_of(old self, at => left.has(at), at => right.has(at))
  claim every row: Row<L> {
    @left.count_of(row) + left_rows.count_of(row)
      == (old @left).count_of(row) + (old left_rows).count_of(row)
  }

  claim every row: Row<R> {
    @right.count_of(row) + right_rows.count_of(row)
      == (old @right).count_of(row) + (old right_rows).count_of(row)
  }

  left_rows.append(take_where(edit @left, row => left.has(row.position)))
  right_rows.append(take_where(edit @right, row => right.has(row.position)))
  if @left.is_empty() or @right.is_empty() {
    left_rows.append(@left.take())
    right_rows.append(@right.take())
  }
}

// Adds rows that were held to their side's leftovers.
fn put_back<T: Owned>(
  edit leftovers: List<Leftover<T>>,
  edit holds: Holds,
  take rows: List<Row<T>>,
  passes: [Text],
) {
  claim every row: Row<T> {
    times_left_over(leftovers, row)
      == times_left_over(old leftovers, row) + (old rows).count_of(row)
  }

  claim holds.are_rest_of(old holds, old rows)
  claim if (old holds).are_from(passes) {
    are_kept_or_released(leftovers, old leftovers, old holds, passes)
  }

  claim if (old holds).are_from(passes)
      and every leftover in old leftovers { leftover.misses.map(miss => miss.pass) == passes } {
    every leftover in leftovers { leftover.misses.map(miss => miss.pass) == passes }
  }

  claim if are_in_order(old leftovers)
      and every leftover in old leftovers { not (old holds).has(leftover.position) } {
    are_in_order(leftovers)
  }

  var released = List<Leftover<T>>()
  for index, row in take rows {
    invariant every each: Row<T> {
      times_left_over(released, each) == (old rows)[..index].count_of(each)
    }

    invariant every at: Int {
      holds.get(at)
        == if has_position((old rows)[..index], at) { none } else { (old holds).get(at) }
    }

    invariant if (old rows).all_distinct(each => each.position)
        and every each in old rows { (old holds).has(each.position) } {
      every at in index..(old rows).size { holds.has((old rows)[at].position) }
    }

    invariant released.all_distinct(leftover => leftover.position)
    invariant every leftover in released {
      holds.get(leftover.position) is none and (old holds).has(leftover.position)
    }

    invariant if (old holds).are_from(passes) {
      every leftover in released {
        leftover.is_released(old holds, passes) and leftover.misses.map(miss => miss.pass) == passes
      }
    }

    Row { position, item } = take row
    released.push(Leftover { position, item, misses: holds.remove(position).misses_after(passes) })
  }

  add_in_order(edit leftovers, released)
}

// The misses of a row that's released once these passes have run.
fn Hold.misses_after(self, passes: [Text]) -> List<Miss> {
  claim if @is_from(passes) {
    @leads_to(result, passes) and result.map(miss => miss.pass) == passes
  }

  var misses = copy @misses
  for at in @misses.size..passes.size {
    reason: Reason = if at == @misses.size { :ambiguous } else { :held }
    misses.push(Miss { pass: passes[at], reason })
  }

  misses
}

// Rotating rows into the leftovers takes about as long as this many insertions.
const most_insertions = 2

// Each row that's rotated in also moves those that are still waiting, so a sort is faster for more.
const most_rotations = 200

fn add_in_order<T: Owned>(edit leftovers: List<Leftover<T>>, take more: List<Leftover<T>>) {
  spec all = old leftovers + old more

  claim every row: Row<T> {
    times_left_over(leftovers, row)
      == times_left_over(old leftovers, row) + times_left_over(old more, row)
  }

  claim every leftover in leftovers {
    is_among(old leftovers, leftover) or is_among(old more, leftover)
  }

  claim if are_in_order(old leftovers) and all.all_distinct(leftover => leftover.position) {
    are_in_order(leftovers)
  }

  if more.size > most_rotations {
    leftovers.append(more)
    leftovers.sort_by_int(leftover => leftover.position)
    proof permutation_distinct(leftovers, all, leftover => leftover.position)
    return
  }

  if more.size > most_insertions {
    more.sort_by_int(leftover => leftover.position)
    proof permutation_distinct(old leftovers + more, all, leftover => leftover.position)
    count = more.size
    leftovers.append(more)
    return rotate_in(edit leftovers, count)
  }

  for index, leftover in take more {
    invariant every row: Row<T> {
      times_left_over(leftovers, row)
        == times_left_over(old leftovers, row) + times_left_over((old more)[..index], row)
    }

    invariant every each in leftovers { is_among(old leftovers, each) or is_among(old more, each) }
    invariant if are_in_order(old leftovers) and all.all_distinct(each => each.position) {
      are_in_order(leftovers) and every each in leftovers {
        every later in index..(old more).size { each.position != (old more)[later].position }
      }
    }

    leftovers.insert(place_of(leftovers, leftover.position), leftover)
  }
}

// Merges the last `count` leftovers with the others. They move toward the front together, and the
// last of them stays behind at each stop, so no other leftover is passed twice.
fn rotate_in<T: Owned>(edit leftovers: List<Leftover<T>>, count: Size) {
  require count <= leftovers.size

  spec start = old leftovers.size - count
  spec applies = are_in_order((old leftovers)[..start])
    and are_in_order((old leftovers)[start..])
    and (old leftovers).all_distinct(leftover => leftover.position)

  claim is_permutation(leftovers, old leftovers)
  claim if applies { are_in_order(leftovers) }

  var first = leftovers.size - count
  for last in reverse 0..count {
    invariant 0 <= first <= start and leftovers.size == old leftovers.size
    invariant is_permutation(leftovers, old leftovers)
    invariant identical(leftovers[..first], (old leftovers)[..first])
      and identical(leftovers[first..first + last], (old leftovers)[start..start + last])
    invariant if applies {
      every later in first + last..leftovers.size {
        every at in 0..later { leftovers[at].position < leftovers[later].position }
      }
    }

    at = place_of(leftovers[..first], leftovers[first + last].position)
    leftovers[at..=first + last].rotate_right(last + 1)
    first = at
  }
}

// Takes out the leftovers at these positions.
fn take_rows<T: Owned>(edit leftovers: List<Leftover<T>>, positions: Set<Int>) -> List<Row<T>> {
  claim if are_in_order(old leftovers) {
    every row: Row<T> {
      result.count_of(row)
        == if positions.has(row.position) { times_left_over(old leftovers, row) } else { 0 }
    }
  }

  claim every row: Row<T> {
    times_left_over(leftovers, row) + result.count_of(row) == times_left_over(old leftovers, row)
  }

  claim every leftover in leftovers { is_among(old leftovers, leftover) }
  claim if are_in_order(old leftovers) { are_in_order(leftovers) and rows_are_in_order(result) }

  // Most matches have one row a side, which can be found without looking at the others.
  if positions.size == 1 and index_of(leftovers, positions.keys()[0]) is some(index) {
    return into_rows([leftovers.remove(index)])
  }

  spec named = leftovers.filter(leftover => positions.has(leftover.position))
  var taken = take_where(edit leftovers, leftover => positions.has(leftover.position))

  // Without this, the claim that no row is lost needs a long search.
  prove every row: Row<T> {
    times_left_over(leftovers, row) + times_left_over(named, row)
      == times_left_over(old leftovers, row)
  }

  taken.sort_by_int(leftover => leftover.position)
  prove every row: Row<T> { times_left_over(taken, row) == times_left_over(named, row) }
  prove if are_in_order(old leftovers) { are_in_order(taken) } by {
    permutation_distinct(taken, named, leftover => leftover.position)
  }

  into_rows(taken)
}

fn into_rows<T: Owned>(take leftovers: List<Leftover<T>>) -> List<Row<T>> {
  claim identical(result, rows_of(old leftovers))
  claim every row: Row<T> { result.count_of(row) == times_left_over(old leftovers, row) }

  var rows = List<Row<T>>()
  for index, leftover in take leftovers {
    invariant identical(rows, rows_of((old leftovers)[..index]))
    invariant every row: Row<T> {
      rows.count_of(row) == times_left_over((old leftovers)[..index], row)
    }

    rows.push(Row { position: leftover.position, item: leftover.item })
  }

  rows
}

// Removes the items that pass a test, and returns them in any order. The others keep their order.
// It works in place, since moving wide items to another list and back takes four times as long.
fn take_where<T: Owned>(edit items: List<T>, test: pure fn(T) -> Bool uses nothing) -> List<T> {
  claim is_permutation(result, (old items).filter(item => test(item)))
  claim every item: T {
    items.count_of(item) + result.count_of(item) == (old items).count_of(item)
  }

  claim identical(items, (old items).filter(item => not test(item)))

  first = items.find_where(test) else return []
  var kept = first
  for at in first..items.size {
    invariant kept <= at and items.size == old items.size
    invariant identical(items[..kept], (old items)[..at].filter(each => not test(each)))
    invariant is_permutation(items, old items) and every each in items[kept..at] { test(each) }
    invariant identical(items[at..], (old items)[at..])

    if not test(items[at]) {
      items.swap(kept, at)
      kept += 1
    }
  }

  items.split_off(kept)
}

// The claims above are written in terms of these definitions, and those in rules.stet.

spec fn Reconciliation.holds_none_of(self, left: Set<Int>, right: Set<Int>) -> Bool {
  (every row: Row<L> {
    if left.has(row.position) { times_among_left(@ambiguous, row) == 0 }
  })
    and every row: Row<R> {
      if right.has(row.position) { times_among_right(@ambiguous, row) == 0 }
    }
}

// Whether each row of the groups `before` is now either in those `after`, or in its side's list.
spec fn are_split<L: Owned, R: Owned>(
  before: [Group<L, R>],
  after: [Group<L, R>],
  left_rows: [Row<L>],
  right_rows: [Row<R>],
) -> Bool {
  (every row: Row<L> {
    times_among_left(after, row) + left_rows.count_of(row) == times_among_left(before, row)
  })
    and every row: Row<R> {
      times_among_right(after, row) + right_rows.count_of(row) == times_among_right(before, row)
    }
}

// Whether these are the earlier holds, less those of some rows.
spec fn Holds.are_rest_of<T: Owned>(self, earlier: Holds, rows: [Row<T>]) -> Bool {
  every position: Int {
    @get(position) == if has_position(rows, position) { none } else { earlier.get(position) }
  }
}

spec fn has_position<T: Owned>(rows: [Row<T>], position: Int) -> Bool {
  any row in rows { row.position == position }
}

spec fn Group.has_none_of(self, left: Set<Int>, right: Set<Int>) -> Bool {
  (every row in @left { not left.has(row.position) })
    and every row in @right { not right.has(row.position) }
}

// Whether this is what remains of a group, or is empty if nothing does.
spec fn Group.is_rest_of(
  self,
  before: Group<L, R>,
  left: fn(Int) -> Bool,
  right: fn(Int) -> Bool,
) -> Bool {
  rest = before.without(left, right)
  if rest.left.size > 0 and rest.right.size > 0 {
    identical(self, rest)
  } else {
    @left.size == 0 and @right.size == 0
  }
}
