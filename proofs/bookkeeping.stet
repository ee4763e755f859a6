// Lemmas for bookkeeping.stet.

part of reconcile

// Dealing follows a rule, if each verdict does. This can't apply itself by an `about`, since
// `outcome_of` would then have to be proved to return.
proof fn dealt_by_rule<T: Owned>(
  pass: Str,
  before: [Leftover<T>],
  after: [Leftover<T>],
  decided: [Verdict],
  outcome_of: fn(Row<T>) -> Outcome,
) {
  require are_dealt(pass, before, after, decided) and before.size <= decided.size
  require every at, leftover in before { decided[at].outcome() == outcome_of(leftover.row()) }

  claim are_left_by(pass, before, after, outcome_of)

  prove every leftover in after {
    any at, earlier in before { leftover.adds_miss_to(earlier, pass, decided[at].outcome()) }
  } by {
    dealt_in_turn(pass, before, after, decided)
  }

  prove every at, earlier in before {
    rows_of(after).count_of(earlier.row())
      == if decided[at] is :joins(_) { 0 } else { rows_of(before).count_of(earlier.row()) }
  } by {
    dealt_alike(pass, before, after, decided, earlier.row(), decided[at] is :joins(_))
  }
}

proof fn dealt_in_turn<T: Owned>(
  pass: Str,
  before: [Leftover<T>],
  after: [Leftover<T>],
  decided: [Verdict],
) {
  require are_dealt(pass, before, after, decided) and before.size <= decided.size
  claim every leftover in after {
    any at, earlier in before { leftover.adds_miss_to(earlier, pass, decided[at].outcome()) }
  }

  if before.size > 0 {
    kept = if decided[before.size - 1] is :joins(_) { after } else { after[..after.size - 1] }
    dealt_in_turn(pass, before[..before.size - 1], kept, decided)
  }
}

// If the copies of a row all join a group or all stay, then none or all of them are left.
proof fn dealt_alike<T: Owned>(
  pass: Str,
  before: [Leftover<T>],
  after: [Leftover<T>],
  decided: [Verdict],
  row: Row<T>,
  joins: Bool,
) {
  require are_dealt(pass, before, after, decided) and before.size <= decided.size
  require every at, leftover in before {
    if identical(leftover.row(), row) { (decided[at] is :joins(_)) == joins }
  }

  claim rows_of(after).count_of(row) == if joins { 0 } else { rows_of(before).count_of(row) }

  if before.size > 0 {
    kept = if decided[before.size - 1] is :joins(_) { after } else { after[..after.size - 1] }
    dealt_alike(pass, before[..before.size - 1], kept, decided, row, joins)
  }
}

// Whether a row is in one of the first `count` piles that's to be an ambiguous group.
spec fn is_in_held_pile<T: Owned>(
  piles: [List<Row<T>>],
  groups: [GroupKind],
  count: Int,
  row: Row<T>,
) -> Bool {
  any at, pile in piles {
    at < count and groups.get(at) == :ambiguous and pile.count_of(row) > 0
  }
}

// What `deal` claims of each leftover's hold, put in terms of the piles.
proof fn dealt_holds<T: Owned>(
  input: [T],
  leftovers: [Leftover<T>],
  before: Holds,
  after: Holds,
  piles: [List<Row<T>>],
  decided: [Verdict],
  groups: [GroupKind],
  earlier_passes: [Text],
  passes: [Text],
) {
  require leftovers.size == decided.size and piles.size == groups.size
  require passes.size == earlier_passes.size + 1
    and every at, pass in earlier_passes { passes[at] == pass }
  require every leftover in leftovers {
    is_row_of(input, leftover.row()) and not before.has(leftover.position)
  }

  require every leftover in leftovers { leftover.misses.map(miss => miss.pass) == earlier_passes }
  require every position: Int {
    after.get(position) == before.get(position)
      or any leftover in leftovers { leftover.position == position }
  }

  require every at, leftover in leftovers {
    after.get(leftover.position)
      == (leftover.hold(decided[at], groups) else before.get(leftover.position))
  }

  require every number, pile in piles {
    every row: Row<T> {
      (pile.count_of(row) > 0)
        == any at, leftover in leftovers { leftover.is_row(row) and decided[at] == :joins(number) }
    }
  }

  claim every position: Int {
    if before.has(position) {
      after.get(position) == before.get(position) and after.rank(position) == before.rank(position)
    }
  }

  claim after.remember(before, leftovers)
  claim if before.are_below(input.size) { after.are_below(input.size) }
  claim if before.are_from(earlier_passes) { after.are_from(passes) }
  claim every number, pile in piles {
    every row in pile {
      if groups[number] == :ambiguous {
        after.rank(row.position) is some(rank)
          and rank.0 == earlier_passes.size
          and rank.1 == number
      }
    }
  }

  claim every row: Row<T> {
    if is_row_of(input, row) {
      after.has(row.position)
        == (before.has(row.position) or is_in_held_pile(piles, groups, groups.size, row))
    }
  }
}
