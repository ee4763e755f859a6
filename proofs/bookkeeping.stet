// Lemmas about the leftovers that `deal`, in bookkeeping.stet, leaves.

part of reconcile

// Dealing follows a rule, if each verdict does. This can't apply itself by an `about`, since
// `outcome_of` would then have to be proved to return.
proof fn dealt_by_rule<T: Owned>(
  pass: Str,
  before: [Leftover<T>],
  after: [Leftover<T>],
  decided: [Verdict],
  outcome_of: fn(Row<T>) -> Outcome,
) {
  require are_dealt(pass, before, after, decided) and before.size <= decided.size
  require every at, leftover in before { decided[at].outcome() == outcome_of(leftover.row()) }

  claim are_left_by(pass, before, after, outcome_of)

  prove every leftover in after {
    any at, earlier in before { leftover.adds_miss_to(earlier, pass, decided[at].outcome()) }
  } by {
    dealt_in_turn(pass, before, after, decided)
  }

  prove every at, earlier in before {
    rows_of(after).count_of(earlier.row())
      == if decided[at] is :joins(_) { 0 } else { rows_of(before).count_of(earlier.row()) }
  } by {
    dealt_alike(pass, before, after, decided, earlier.row(), decided[at] is :joins(_))
  }
}

proof fn dealt_in_turn<T: Owned>(
  pass: Str,
  before: [Leftover<T>],
  after: [Leftover<T>],
  decided: [Verdict],
) {
  require are_dealt(pass, before, after, decided) and before.size <= decided.size
  claim every leftover in after {
    any at, earlier in before { leftover.adds_miss_to(earlier, pass, decided[at].outcome()) }
  }

  if before.size > 0 {
    kept = if decided[before.size - 1] is :joins(_) { after } else { after[..after.size - 1] }
    dealt_in_turn(pass, before[..before.size - 1], kept, decided)
  }
}

// If the copies of a row all join a group or all stay, then none or all of them are left.
proof fn dealt_alike<T: Owned>(
  pass: Str,
  before: [Leftover<T>],
  after: [Leftover<T>],
  decided: [Verdict],
  row: Row<T>,
  joins: Bool,
) {
  require are_dealt(pass, before, after, decided) and before.size <= decided.size
  require every at, leftover in before {
    if identical(leftover.row(), row) { (decided[at] is :joins(_)) == joins }
  }

  claim rows_of(after).count_of(row) == if joins { 0 } else { rows_of(before).count_of(row) }

  if before.size > 0 {
    kept = if decided[before.size - 1] is :joins(_) { after } else { after[..after.size - 1] }
    dealt_alike(pass, before[..before.size - 1], kept, decided, row, joins)
  }
}
