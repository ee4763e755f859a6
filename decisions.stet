// What a reviewer can decide. A decision names rows by their positions in the inputs, in any order.
// One that's refused fails with a Refusal, and changes nothing.

part of reconcile

// Makes some held rows leftovers, so that later passes see them. The rest of a group stays held,
// unless one of its sides is now empty, and then that's released too.
pub fn Reconciliation.release(edit self, left: [Int], right: [Int]) fails Refusal {
  (left_named, right_named) = @check_rows(left, right)
  for position in left {
    if not @left_holds.has(position) { fail :not_held(:left(position)) }
  }

  for position in right {
    if not @right_holds.has(position) { fail :not_held(:right(position)) }
  }

  @stop_holding(left_named, right_named)
}
