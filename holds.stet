// What's remembered of the rows that are held, so that a decision can find and release them.

part of reconcile

// `misses` are those of the passes before the one that held the row, and `number` is the one that
// this pass gave its group.
type Hold { misses: List<Miss>, number: Size }

// The holds of one side. The list only grows when a row is held, so other passes don't pay for it.
type Holds { by_position: List<Hold?> = [] }

// How many passes came before the one that made a group, and the group's number in that pass. The
// ambiguous groups are sorted by this. Unlike an index, it doesn't change when another group goes.
type Rank = (Size, Size)

fn Holds.put(edit self, position: Size, take hold: Hold) {
  claim every other: Int {
    @get(other) == if other == position { old hold } else { (old self).get(other) }
  }

  @by_position.grow_to(position + 1, none)
  @by_position[position] = hold
}

fn Holds.remove(edit self, position: Size) -> Hold {
  claim (old self).get(position) == result
  claim every other: Int {
    @get(other) == if other == position { none } else { (old self).get(other) }
  }

  @by_position[position].take() else panic("every row of an ambiguous group has a hold")
}

// Returns the rank of a row's group, or none if the row isn't held.
fn Holds.rank(self, position: Int) -> Rank? {
  some(some(hold)) = @by_position.get(position) else return none
  (hold.misses.size, hold.number)
}

fn Holds.has(self, position: Int) -> Bool { @rank(position) is not none }

// Returns the indexes of the ambiguous groups that hold any of these rows.
fn Reconciliation.groups_holding(self, left: Set<Int>, right: Set<Int>) -> Set<Int> {
  claim never panics
  claim if @is_valid() {
    every at in result { 0 <= at < @ambiguous.size }
  }

  claim if @is_valid() {
    every at, group in @ambiguous { result.has(at) or group.has_none_of(left, right) }
  }

  proof if @is_valid() { holds_have_groups(self) }
  var indexes = Set<Int>()
  for position in left {
    invariant if @is_valid() {
      every at in indexes { 0 <= at < @ambiguous.size }
    }

    invariant if @is_valid() {
      every at, group in @ambiguous {
        every row in group.left {
          indexes.has(at) or not left.has(row.position) or _rest.has(row.position)
        }
      }
    }

    if @left_holds.rank(position) is some(rank) { indexes.add(@group_index(rank)) }
  }

  for position in right {
    invariant if @is_valid() {
      every at in indexes { 0 <= at < @ambiguous.size }
    }

    invariant if @is_valid() {
      every at, group in @ambiguous {
        every row in group.left { indexes.has(at) or not left.has(row.position) }
      }
    }

    invariant if @is_valid() {
      every at, group in @ambiguous {
        every row in group.right {
          indexes.has(at) or not right.has(row.position) or _rest.has(row.position)
        }
      }
    }

    if @right_holds.rank(position) is some(rank) { indexes.add(@group_index(rank)) }
  }

  indexes
}

fn Reconciliation.group_index(self, rank: Rank) -> Int {
  claim never panics
  claim if @is_valid() {
    every at, group in @ambiguous {
      if group.rank(@left_holds) == rank { result == at }
    }
  }

  @ambiguous.partition_point(group => {
    group.left.first() is some(row)
      and @left_holds.rank(row.position) is some(other)
      and other < rank
  })
}
