// What a reviewer can decide. A decision names rows by their positions in the inputs, in any order.
// One that's refused fails with a Refusal, and changes nothing.

part of reconcile

// Makes one match of some rows that are left over or held, whatever the passes said of them. What
// remains of their ambiguous groups is treated as it is by `release`.
pub fn Reconciliation.match_by_hand(edit self, label: Str, left: [Int], right: [Int])
    fails Refusal {
  (left_named, right_named) = @check_rows(left, right)
  if left.is_empty() or right.is_empty() { fail :empty_side }
  if @find_kept_apart(left_named, right_named) is some((a, b)) {
    fail :kept_apart(Positions { left: a, right: b })
  }

  // The first row that's named on each side isn't in a match, so it ends up in this one.
  spec a = Row { position: left[0], item: @left_input[left[0]] }
  spec b = Row { position: right[0], item: @right_input[right[0]] }
  proof leftovers_are_not_held(self)
  prove times_among_left(@ambiguous, a) + times_left_over(@left_leftovers, a) > 0
  prove times_among_right(@ambiguous, b) + times_left_over(@right_leftovers, b) > 0
  prove times_among_left(@matches, a) == 0 and times_among_right(@matches, b) == 0
  @stop_holding(left_named, right_named)
  prove times_left_over(@left_leftovers, a) == 1 and times_left_over(@right_leftovers, b) == 1
  @matches.push(Group {
    pass: label,
    left: take_rows(edit @left_leftovers, left_named),
    right: take_rows(edit @right_leftovers, right_named),
    is_by_hand: true,
  })
}

// Makes some held rows leftovers, so that later passes see them. The rest of a group stays held,
// unless one of its sides is now empty, and then that's released too.
pub fn Reconciliation.release(edit self, left: [Int], right: [Int]) fails Refusal {
  (left_named, right_named) = @check_rows(left, right)
  for position in left {
    if not @left_holds.has(position) { fail :not_held(:left(position)) }
  }

  for position in right {
    if not @right_holds.has(position) { fail :not_held(:right(position)) }
  }

  @stop_holding(left_named, right_named)
}

// Says for good that two rows, each left over or held, don't belong together. It moves neither, but
// no later pass or decision puts them in one match, and no veto is asked about them.
pub fn Reconciliation.keep_apart(edit self, left: Int, right: Int) fails Refusal {
  _ = @check_rows([left], [right])
  @kept_apart.add((left, right))
}
