// Moves rows to where a decision puts them.

part of reconcile

// Releases those of these rows that are held, and the rest of any group that loses a whole side.
fn Reconciliation.stop_holding(edit self, left: Set<Int>, right: Set<Int>) {
  var left_rows = List<Row<L>>(), right_rows = List<Row<R>>(), has_emptied = false
  for index in @groups_holding(left, right) {
    edit group = @ambiguous[index]
    left_rows.append(take_where(edit group.left, row => left.has(row.position)))
    right_rows.append(take_where(edit group.right, row => right.has(row.position)))
    if group.left.is_empty() or group.right.is_empty() {
      left_rows.append(group.left.take())
      right_rows.append(group.right.take())
      has_emptied = true
    }
  }

  if has_emptied { @ambiguous.retain(group => not group.left.is_empty()) }
  put_back(edit @left_leftovers, edit @left_holds, left_rows, @passes)
  put_back(edit @right_leftovers, edit @right_holds, right_rows, @passes)
}

// Makes a match by hand of the leftovers at these positions.
fn Reconciliation.match_leftovers(edit self, label: Str, left: Set<Int>, right: Set<Int>) {
  @matches.push(Group {
    pass: label,
    left: take_rows(edit @left_leftovers, left),
    right: take_rows(edit @right_leftovers, right),
    is_by_hand: true,
  })
}

fn take_rows<T: Owned>(edit leftovers: List<Leftover<T>>, positions: Set<Int>) -> List<Row<T>> {
  taken = take_where(edit leftovers, leftover => positions.has(leftover.position))
  var rows = List<Row<T>>()
  for leftover in take taken {
    rows.push(Row { position: leftover.position, item: leftover.item })
  }

  rows
}

// Adds rows that were held to their side's leftovers.
fn put_back<T: Owned>(
  edit leftovers: List<Leftover<T>>,
  edit holds: Holds,
  take rows: List<Row<T>>,
  passes: [Text],
) {
  var released = List<Leftover<T>>()
  for row in take rows {
    Row { position, item } = take row
    released.push(Leftover { position, item, misses: holds.remove(position).misses_after(passes) })
  }

  add_in_order(edit leftovers, released)
}

// Sorting the leftovers takes about as long as this many insertions.
const most_insertions = 20

fn add_in_order<T: Owned>(edit leftovers: List<Leftover<T>>, take more: List<Leftover<T>>) {
  if more.size > most_insertions {
    leftovers.append(more)
    leftovers.sort_by(leftover => leftover.position)
    return
  }

  for leftover in take more {
    at = leftovers.partition_point(other => other.position < leftover.position)
    leftovers.insert(at, leftover)
  }
}

// The misses of a row that's released once these passes have run.
fn Hold.misses_after(self, passes: [Text]) -> List<Miss> {
  var misses = copy @misses
  for at in @misses.size..passes.size {
    misses.push(Miss {
      pass: passes[at],
      reason: if at == @misses.size { :ambiguous } else { :held },
    })
  }

  misses
}

// Removes the items that pass a test, and returns them. Both lists keep their order.
fn take_where<T: Owned>(edit items: List<T>, test: pure fn(T) -> Bool uses nothing) -> List<T> {
  var taken = List<T>()
  first = items.find_where(test) else return taken
  for item in take items.split_off(first) {
    if test(item) { taken.push(item) } else { items.push(item) }
  }

  taken
}
