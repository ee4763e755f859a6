// What a reviewer can decide. A decision names rows by their positions in the inputs, in any order.
// One that's refused fails with a Refusal, and changes nothing.

part of reconcile

// Makes one match of some rows that are left over or held, whatever the passes said of them. What
// remains of their ambiguous groups is treated as it is by `release`.
pub fn Reconciliation.match_by_hand(edit self, label: Str, left: [Int], right: [Int])
    fails Refusal {
  (left_named, right_named) = @check_rows(left, right)
  if left.is_empty() or right.is_empty() { fail :empty_side }
  if @find_kept_apart(left_named, right_named) is some((a, b)) {
    fail :kept_apart(Positions { left: a, right: b })
  }

  @stop_holding(left_named, right_named)
  @match_leftovers(label, left_named, right_named)
}

// Makes some held rows leftovers, so that later passes see them. The rest of a group stays held,
// unless one of its sides is now empty, and then that's released too.
pub fn Reconciliation.release(edit self, left: [Int], right: [Int]) fails Refusal {
  (left_named, right_named) = @check_rows(left, right)
  for position in left {
    if not @left_holds.has(position) { fail :not_held(:left(position)) }
  }

  for position in right {
    if not @right_holds.has(position) { fail :not_held(:right(position)) }
  }

  @stop_holding(left_named, right_named)
}

// Says for good that two rows, each left over or held, don't belong together. It moves neither, but
// no later pass or decision puts them in one match, and no veto is asked about them.
pub fn Reconciliation.keep_apart(edit self, left: Int, right: Int) fails Refusal {
  _ = @check_rows([left], [right])
  @kept_apart.add((left, right))
}
