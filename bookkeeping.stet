// Turns the leftovers into what a pass needs, and then moves them to where it decides.

part of reconcile

fn as_leftovers<T: Owned>(take items: List<T>) -> List<Leftover<T>> {
  claim every row: Row<T> {
    times_left_over(result, row) == Int(is_row_of(old items, row))
  }

  claim identical(items_of(result), old items)
  claim every at, leftover in result { leftover.position == at and leftover.misses.size == 0 }

  var leftovers = List<Leftover<T>>()
  for position, item in take items { leftovers.push(Leftover { position, item, misses: [] }) }
  leftovers
}

fn keys_of<T: Owned, K: Key + Copy>(
  leftovers: [Leftover<T>],
  key_of: pure fn(T) -> K? uses nothing,
) -> List<K?> {
  claim result.size == leftovers.size
  claim every at, leftover in leftovers { result[at] == key_of(leftover.item) }

  leftovers.map(leftover => key_of(leftover.item))
}

fn side_of<T: Owned, K: Key + Copy>(
  leftovers: [Leftover<T>],
  key_of: pure fn(T) -> K? uses nothing,
  amount_of: pure fn(T) -> Int uses nothing,
) -> totals.Side<K> {
  claim result.keys.size == leftovers.size
  claim every at, leftover in leftovers {
    result.keys[at] == key_of(leftover.item)
      and (result.keys[at] is none or result.amounts[at] == amount_of(leftover.item))
  }

  claim every key: K {
    identical(items_at(leftovers, indexes_of(result.keys, key)), with_key(leftovers, key_of, key))
      and totals.total_for(result.keys, result.amounts, key)
        == with_key(leftovers, key_of, key).sum(amount_of)
  } by {
    indexes_lead_to_items(leftovers, key_of, amount_of, result.keys, result.amounts, key)
  }

  // An item that has no key may have no amount either, and is in no total.
  item_keys = keys_of(leftovers, key_of)
  amounts = List.filled_by(leftovers.size, at => {
    if item_keys[at] is none { 0 } else { amount_of(leftovers[at].item) }
  })

  totals.Side { keys: item_keys, amounts }
}

// The pairs that are kept apart and are both leftovers, by their indexes.
fn Reconciliation.leftovers_kept_apart(self) -> apart.Indexes {
  spec applies = are_in_order(@left_leftovers) and are_in_order(@right_leftovers)

  claim apart.are_within(result, @left_leftovers.size, @right_leftovers.size)
  claim if applies {
    every i: Size, j: Size {
      result.has((i, j))
        == (i < @left_leftovers.size
          and j < @right_leftovers.size
          and @has_kept_apart(@left_leftovers[i].position, @right_leftovers[j].position))
    }
  }

  var found = apart.Indexes()
  for (left, right) in @apart_positions {
    invariant if applies {
      every i: Size, j: Size {
        found.has((i, j))
          == (i < @left_leftovers.size
            and j < @right_leftovers.size
            and @has_kept_apart(@left_leftovers[i].position, @right_leftovers[j].position)
            and not _rest.has((@left_leftovers[i].position, @right_leftovers[j].position)))
      }
    }

    if index_of(@left_leftovers, left) is some(i) and index_of(@right_leftovers, right) is some(j) {
      found.add((i, j))
    }
  }

  found
}

fn index_of<T: Owned>(leftovers: [Leftover<T>], position: Int) -> Size? {
  claim if result is some(index) {
    index < leftovers.size and leftovers[index].position == position
  }

  claim if are_in_order(leftovers) {
    every index, leftover in leftovers { (leftover.position == position) == (result == index) }
  }

  at = place_of(leftovers, position)
  if leftovers.get(at)?.position == position { at } else { none }
}

// Returns the index at which a position is, or would go.
fn place_of<T: Owned>(leftovers: [Leftover<T>], position: Int) -> Int {
  leftovers.partition_point(leftover => leftover.position < position)
}

// Its bounds check is the one guard that no proof rules out, so proofs/tables.stet has to name it.
internal fn item_at<T: Owned>(leftovers: [Leftover<T>], index: Int) -> read T {
  leftovers[index].item
}

fn batch_of<T: Owned>(leftovers: [Leftover<T>], indexes: [Size]) -> Batch<T> {
  from leftovers
  require indexes.size > 0 and every index in indexes { index < leftovers.size }
  claim never panics
  claim identical(result, batch.holding(items_at(leftovers, indexes)))

  var items = List<read T>()
  for index in indexes { items.push(leftovers[index].item) }
  batch.of(items)
}

// Moves each leftover to where its verdict says.
fn Reconciliation.apply(edit self, pass: Str, decided: Verdicts) {
  require decided.left.size == @left_leftovers.size and decided.right.size == @right_leftovers.size
  require decided.is_complete()
  claim never panics

  spec was_valid = (old self).is_valid()
  spec applies = was_valid and decided.is_sound()

  claim if applies { @is_valid() }
  claim @has_run(pass, old self)
  claim are_dealt(pass, old @left_leftovers, @left_leftovers, decided.left)
    and are_dealt(pass, old @right_leftovers, @right_leftovers, decided.right)
  claim @has_matched_as(old self, decided) and @has_grouped_as(old self, decided)
  claim decided.groups.has(:ambiguous) or identical(@ambiguous, old @ambiguous)

  spec before = self
  var left_piles = deal(edit @left_leftovers, edit @left_holds, pass, decided.left, decided.groups)
  var right_piles =
    deal(edit @right_leftovers, edit @right_holds, pass, decided.right, decided.groups)
  @passes.push(pass)

  spec dealt = Dealt { before, decided, left: left_piles, right: right_piles }
  proof if was_valid { dealt.leaves_holds_sound(self) }
  prove if applies { dealt.has_no_empty_pile() }

  for number, kind in decided.groups {
    // The piles before `number` have become groups, and the others are as they were dealt.
    invariant dealt.has_emptied(number, left_piles, right_piles)
    invariant dealt.has_made_groups(number, self) and @has_run(pass, before)
    invariant if applies { dealt.loses_no_row(self, left_piles, right_piles) }
    invariant if applies { dealt.has_sound_groups(number, self) }

    group = Group { pass, left: left_piles[number].take(), right: right_piles[number].take() }
    match kind {
      :matched => @matches.push(group)
      :ambiguous => @ambiguous.push(group)
    }
  }

  proof dealt.makes_the_decided_groups(self)
  proof if applies {
    dealt.leaves_no_row_in_a_pile(self, left_piles, right_piles)
    dealt.gives_held_rows_holds(self)
  }
}

// Takes out the leftovers of one side that join a group, and returns a pile of them for each group.
// Those that stay are given the pass's reason.
fn deal<T: Owned>(
  edit leftovers: List<Leftover<T>>,
  edit holds: Holds,
  pass: Str,
  decided: [Verdict],
  groups: [GroupKind],
) -> List<List<Row<T>>> {
  require leftovers.size == decided.size
  claim result.size == groups.size and old leftovers.size <= decided.size
  claim are_dealt(pass, old leftovers, leftovers, decided)
  claim if are_in_order(old leftovers) { are_in_order(leftovers) }
  claim if are_in_order(old leftovers) {
    every pile in result { rows_are_in_order(pile) }
  }

  claim every at in 0..old leftovers.size {
    if decided[at] is :joins(number) { number < groups.size and result[number].size > 0 }
  }

  claim are_piles_of(result, old leftovers, decided)
  claim every row: Row<T> {
    times_left_over(leftovers, row) + times_in_piles(result, row)
      == times_left_over(old leftovers, row)
  }

  claim every after in leftovers {
    any before in old leftovers {
      after.misses.map(miss => miss.pass) == before.misses.map(miss => miss.pass) + [pass]
    }
  }

  claim holds.differ_only_at(old holds, old leftovers)
  claim if are_in_order(old leftovers) {
    holds.follow_verdicts(old holds, old leftovers, decided, groups)
  }

  var piles = List.filled_by(groups.size, _ => List<Row<T>>())
  for index, leftover in take leftovers.take() {
    invariant are_dealt(pass, (old leftovers)[..index], leftovers, decided)
    invariant if are_in_order(old leftovers) {
      are_in_order(leftovers) and every kept in leftovers {
        every at in index..(old leftovers).size { kept.position < (old leftovers)[at].position }
      }
    }

    invariant if are_in_order(old leftovers) {
      every pile in piles {
        rows_are_in_order(pile) and every row in pile {
          every at in index..(old leftovers).size { row.position < (old leftovers)[at].position }
        }
      }
    }

    invariant piles.size == groups.size and index <= decided.size
    invariant every at in 0..index {
      if decided[at] is :joins(number) { number < groups.size and piles[number].size > 0 }
    }

    invariant every number, pile in piles {
      every row: Row<T> {
        (pile.count_of(row) > 0) == any at in 0..index {
          (old leftovers)[at].is_row(row) and decided[at] == :joins(number)
        }
      }
    }

    invariant every row: Row<T> {
      times_left_over(leftovers, row) + times_in_piles(piles, row)
        == times_left_over((old leftovers)[..index], row)
    }

    invariant every position: Int {
      holds.get(position) == (old holds).get(position)
        or any at in 0..index { (old leftovers)[at].position == position }
    }

    invariant if are_in_order(old leftovers) {
      every at, each in old leftovers {
        holds.get(each.position)
          == if at < index {
            each.hold(decided[at], groups) else (old holds).get(each.position)
          } else {
            (old holds).get(each.position)
          }
      }
    }

    Leftover { position, item, misses } = take leftover
    match decided[index] {
      :joins(number) => {
        piles[number].push(Row { position, item })
        if groups[number] == :ambiguous { holds.put(position, Hold { misses, number }) }
      }
      :missed(reason) => {
        leftovers.push(Leftover {
          position,
          item,
          misses: with_miss(misses, Miss { pass, reason }),
        })
      }
      :undecided => panic("a pass gives every item a group or a reason")
    }
  }

  piles
}

// `misses + [miss]` would allocate another list for each leftover.
fn with_miss(take misses: List<Miss>, take miss: Miss) -> List<Miss> {
  claim identical(result, old misses + [old miss])

  // A first push would make room for more than the one miss that many leftovers ever have.
  if misses.is_empty() { misses.reserve_exact(1) }
  misses.push(miss)
  misses
}

// The claims above are written in terms of these definitions, and those in rules.stet.

// The hold that a verdict gives a leftover, if any.
spec fn Leftover.hold(self, verdict: Verdict, groups: [GroupKind]) -> Hold? {
  :joins(number) = verdict else return none
  if groups.get(number) == :ambiguous { Hold { misses: @misses, number } } else { none }
}

// Whether each pile has just the rows that join its group.
spec fn are_piles_of<T: Owned>(
  piles: [List<Row<T>>],
  leftovers: [Leftover<T>],
  decided: [Verdict],
) -> Bool {
  leftovers.size == decided.size and every number, pile in piles {
    every row: Row<T> {
      (pile.count_of(row) > 0)
        == any at, leftover in leftovers { leftover.is_row(row) and decided[at] == :joins(number) }
    }
  }
}

spec fn Holds.differ_only_at<T: Owned>(self, earlier: Holds, leftovers: [Leftover<T>]) -> Bool {
  every position: Int {
    @get(position) == earlier.get(position)
      or any leftover in leftovers { leftover.position == position }
  }
}

// Whether each leftover has the hold that its verdict gives it, or else is as it was.
spec fn Holds.follow_verdicts<T: Owned>(
  self,
  earlier: Holds,
  leftovers: [Leftover<T>],
  decided: [Verdict],
  groups: [GroupKind],
) -> Bool {
  leftovers.size == decided.size and every at, leftover in leftovers {
    @get(leftover.position)
      == (leftover.hold(decided[at], groups) else earlier.get(leftover.position))
  }
}

spec fn times_in_piles<T: Owned>(piles: [List<Row<T>>], row: Row<T>) -> Int {
  piles.sum(pile => pile.count_of(row))
}

spec fn items_at<T: Owned>(leftovers: [Leftover<T>], indexes: [Int]) -> [T] {
  require every index in indexes { 0 <= index < leftovers.size }

  indexes.map(index => leftovers[index].item)
}

// Whether `after` has just those of `before` whose verdict is a miss, with that miss added.
spec fn are_dealt<T: Owned>(
  pass: Str,
  before: [Leftover<T>],
  after: [Leftover<T>],
  decided: [Verdict],
) -> Bool {
  last = before.last() else return after.size == 0
  verdict = decided.get(before.size - 1) else return false
  if verdict is :joins(_) {
    return are_dealt(pass, before[..before.size - 1], after, decided)
  }

  after.last() is some(kept)
    and kept.adds_miss_to(last, pass, verdict.outcome())
    and are_dealt(pass, before[..before.size - 1], after[..after.size - 1], decided)
}

// Whether the new matches are those of the verdicts. It's opaque since each match that it tells of
// would lead the search to another.
spec fn Reconciliation.has_matched_as(
  self,
  before: Reconciliation<L, R>,
  decided: Verdicts,
) -> Bool {
  opaque
  every a: Row<L>, b: Row<R> {
    @has_matched(a, b)
      == (before.has_matched(a, b) or any i, left in before.left_leftovers {
        any j, right in before.right_leftovers {
          left.is_row(a) and right.is_row(b) and decided.matches(i, j)
        }
      })
  }
}

// Whether each two leftovers that the verdicts put in one group are now in one, of the same kind.
spec fn Reconciliation.has_grouped_as(
  self,
  before: Reconciliation<L, R>,
  decided: Verdicts,
) -> Bool {
  every i, left in before.left_leftovers {
    every j, right in before.right_leftovers {
      if decided.matches(i, j) {
        @has_matched(left.row(), right.row())
      } else {
        not decided.holds(i, j) or @has_held(left.row(), right.row())
      }
    }
  }
}
