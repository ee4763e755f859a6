// What's remembered of the rows that are held, so that a decision can find and release them.

part of reconcile

// `misses` are those of the passes before the one that held the row, and `number` is the one that
// this pass gave its group.
type Hold { misses: List<Miss>, number: Size }

// The holds of one side. The list only grows when a row is held, so other passes don't pay for it.
type Holds { by_position: List<Hold?> = [] }

// How many passes came before the one that made a group, and the group's number in that pass. The
// ambiguous groups are sorted by this. Unlike an index, it doesn't change when another group goes.
type Rank = (Size, Size)

fn Holds.put(edit self, position: Size, take hold: Hold) {
  claim every other: Int {
    @get(other) == if other == position { old hold } else { (old self).get(other) }
  }

  @by_position.grow_to(position + 1, none)
  @by_position[position] = hold
}

fn Holds.remove(edit self, position: Size) -> Hold {
  claim (old self).get(position) == result
  claim every other: Int {
    @get(other) == if other == position { none } else { (old self).get(other) }
  }

  @by_position[position].take() else panic("every row of an ambiguous group has a hold")
}

// Returns the rank of a row's group, or none if the row isn't held.
fn Holds.rank(self, position: Int) -> Rank? {
  some(some(hold)) = @by_position.get(position) else return none
  (hold.misses.size, hold.number)
}

fn Holds.has(self, position: Int) -> Bool { @rank(position) is not none }

// Returns the indexes of the ambiguous groups that hold any of these rows.
fn Reconciliation.groups_holding(self, left: Set<Int>, right: Set<Int>) -> Set<Int> {
  claim never panics
  claim if @is_valid() {
    every at in result { 0 <= at < @ambiguous.size }
  }

  claim if @is_valid() {
    every at, group in @ambiguous { result.has(at) or group.has_none_of(left, right) }
  }

  proof if @is_valid() { holds_have_groups(self) }
  var indexes = Set<Int>()
  for position in left {
    invariant if @is_valid() {
      every at in indexes { 0 <= at < @ambiguous.size }
    }

    invariant if @is_valid() {
      every at, group in @ambiguous {
        every row in group.left {
          indexes.has(at) or not left.has(row.position) or _rest.has(row.position)
        }
      }
    }

    if @left_holds.rank(position) is some(rank) { indexes.add(@group_index(rank)) }
  }

  for position in right {
    invariant if @is_valid() {
      every at in indexes { 0 <= at < @ambiguous.size }
    }

    invariant if @is_valid() {
      every at, group in @ambiguous {
        every row in group.left { indexes.has(at) or not left.has(row.position) }
      }
    }

    invariant if @is_valid() {
      every at, group in @ambiguous {
        every row in group.right {
          indexes.has(at) or not right.has(row.position) or _rest.has(row.position)
        }
      }
    }

    if @right_holds.rank(position) is some(rank) { indexes.add(@group_index(rank)) }
  }

  indexes
}

fn Reconciliation.group_index(self, rank: Rank) -> Int {
  claim never panics
  claim if @is_valid() {
    every at, group in @ambiguous {
      if group.rank(@left_holds) == rank { result == at }
    }
  }

  @ambiguous.partition_point(group => {
    group.left.first() is some(row)
      and @left_holds.rank(row.position) is some(other)
      and other < rank
  })
}

// The claims are written in terms of these definitions.

spec fn Holds.get(self, position: Int) -> Hold? {
  if 0 <= position < @by_position.size { @by_position[position] } else { none }
}

// Whether one of these passes made a hold, and those before it gave its misses.
spec fn Hold.is_from(self, passes: [Text]) -> Bool {
  @misses.size < passes.size and every at, miss in @misses { miss.pass == passes[at] }
}

spec fn Holds.are_from(self, passes: [Text]) -> Bool {
  opaque
  every position: Int {
    if @get(position) is some(hold) { hold.is_from(passes) }
  }
}

// Whether the earlier holds are unchanged, and a leftover that's now held has kept its misses.
spec fn Holds.remember<T: Owned>(self, earlier: Holds, leftovers: [Leftover<T>]) -> Bool {
  opaque
  earlier.are_among(self) and every leftover in leftovers {
    if @get(leftover.position) is some(hold) { hold.misses == leftover.misses }
  }
}

spec fn Holds.are_below(self, size: Int) -> Bool {
  opaque
  every position: Int { @get(position) is none or position < size }
}

spec fn Holds.are_among(self, others: Holds) -> Bool {
  every position: Int {
    @get(position) is none or @get(position) == others.get(position)
  }
}

spec fn Group.rank(self, left_holds: Holds) -> Rank? {
  if @left.size > 0 { left_holds.rank(@left[0].position) } else { none }
}

spec fn is_before(a: Rank?, b: Rank?) -> Bool { a is some(x) and b is some(y) and x < y }

// Whether all of a group's rows have its rank.
spec fn Group.is_ranked(self, left_holds: Holds, right_holds: Holds) -> Bool {
  @rank(left_holds) is not none
    and (every row in @left { left_holds.rank(row.position) == @rank(left_holds) })
    and every row in @right { right_holds.rank(row.position) == @rank(left_holds) }
}

spec fn are_ranked<L: Owned, R: Owned>(
  groups: [Group<L, R>],
  left_holds: Holds,
  right_holds: Holds,
) -> Bool {
  (every group in groups { group.is_ranked(left_holds, right_holds) })
    and every later, group in groups {
      every at in 0..later {
        is_before(groups[at].rank(left_holds), group.rank(left_holds))
      }
    }
}
