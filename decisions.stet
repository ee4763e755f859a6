// What a reviewer can decide. A decision names rows by their positions in the inputs, in any order.
// One that's refused fails with a Refusal, and changes nothing.

part of reconcile

// Makes one match of some rows that are left over or held, whatever the passes said of them. What
// remains of their ambiguous groups is treated as it is by `release`.
pub fn Reconciliation.match_by_hand(edit self, label: Str, left: [Int], right: [Int])
    fails Refusal {
  spec before = old self
  spec was_valid = before.is_valid()

  // It's refused just if it breaks a rule, and then it names that rule and changes nothing.
  claim if was_valid and fails Refusal(refusal) {
    before.bears_out(refusal, left, right)
      and refusal is not :not_held(_)
      and identical(self, before)
  }

  claim if was_valid and succeeds {
    every refusal: Refusal {
      not before.bears_out(refusal, left, right) or refusal is :not_held(_)
    }
  }

  // It adds one match, of just the rows that it names.
  claim if was_valid and succeeds {
    @matches.size == before.matches.size + 1
      and @is_match_by_hand(@matches[before.matches.size], label, left, right)
  }

  claim if was_valid and succeeds { @has_stopped_holding(before, left, right) }

  (left_named, right_named) = @check_rows(left, right)
  if left.is_empty() or right.is_empty() { fail :empty_side }
  if @find_kept_apart(left_named, right_named) is some((a, b)) {
    fail :kept_apart(Positions { left: a, right: b })
  }

  @stop_holding(left_named, right_named)
  proof same_remains(before.ambiguous, left_named, right_named, left, right)
  proof if was_valid { named_rows_are_left_over(before, self, left, right) }

  @matches.push(Group {
    pass: label,
    left: take_rows(edit @left_leftovers, left_named),
    right: take_rows(edit @right_leftovers, right_named),
    is_by_hand: true,
  })
}

// Makes some held rows leftovers, so that later passes see them. The rest of a group stays held,
// unless one of its sides is now empty, and then that's released too.
pub fn Reconciliation.release(edit self, left: [Int], right: [Int]) fails Refusal {
  spec before = old self
  spec was_valid = before.is_valid()

  // It's refused just if it breaks a rule, and then it names that rule and changes nothing.
  claim if was_valid and fails Refusal(refusal) {
    before.bears_out(refusal, left, right)
      and refusal is not :empty_side | :kept_apart(_)
      and identical(self, before)
  }

  claim if was_valid and succeeds {
    every refusal: Refusal {
      not before.bears_out(refusal, left, right) or refusal is :empty_side | :kept_apart(_)
    }
  }

  claim if was_valid and succeeds {
    @has_stopped_holding(before, left, right) and identical(@matches, before.matches)
  }

  (left_named, right_named) = @check_rows(left, right)
  proof if was_valid { holds_give_statuses(self) }
  if left.first_where(position => not @left_holds.has(position)) is some(position) {
    fail :not_held(:left(position))
  }

  if right.first_where(position => not @right_holds.has(position)) is some(position) {
    fail :not_held(:right(position))
  }

  proof same_remains(@ambiguous, left_named, right_named, left, right)
  @stop_holding(left_named, right_named)
}

// Says for good that two rows, each left over or held, don't belong together. It moves neither, but
// no later pass or decision puts them in one match, and no veto is asked about them.
pub fn Reconciliation.keep_apart(edit self, left: Int, right: Int) fails Refusal {
  spec before = old self
  spec was_valid = before.is_valid()

  // It's refused just if it breaks a rule, and then it names that rule and changes nothing.
  claim if was_valid and fails Refusal(refusal) {
    before.bears_out(refusal, [left], [right])
      and refusal is :no_such_row(_) | :already_matched(_)
      and identical(self, before)
  }

  claim if was_valid and succeeds { before.may_name([left], [right]) }

  // It adds this pair, and changes nothing else.
  claim if succeeds {
    every a: Int, b: Int {
      @has_kept_apart(a, b) == (before.has_kept_apart(a, b) or (a == left and b == right))
    }
  }

  claim identical(@matches, before.matches)
    and identical(@ambiguous, before.ambiguous)
    and identical(@left_leftovers, before.left_leftovers)
    and identical(@right_leftovers, before.right_leftovers)
    and @passes == before.passes

  proof if was_valid { leftovers_are_not_held(self) }
  _ = @check_rows([left], [right])
  proof if was_valid {
    matches_give_statuses(self)
    prove @status(:left(left)) != :matched
  }

  @apart_positions.add((left, right))
}
