import reconcile { Reason, Reconciliation }
import ./helpers { outline, reasons }

// Pairs weights that all share one key, and vetoes any two that are more than 1 apart.
fn pair_within_one(take left: List<Int>, take right: List<Int>) -> Reconciliation<Int, Int> {
  var weights = Reconciliation.new(left, right)
  weights.match_pairs("near", _ => 0, _ => 0, veto: (a, b) => (a - b).abs() > 1)
  weights
}

test "a vetoed pair goes on to the next pass" {
  var weights = pair_within_one([10], [20])
  expect reasons(weights.left_leftovers) == [(0, [:vetoed])]
  expect reasons(weights.right_leftovers) == [(0, [:vetoed])]

  weights.match_pairs("any", _ => 0, _ => 0)
  expect outline(weights.matches) == ["any: [0] [0]"]
}

test "a veto can break a tie" {
  weights = pair_within_one([10], [30, 11, 20])
  expect outline(weights.matches) == ["near: [0] [1]"]
  expect reasons(weights.right_leftovers) == [(0, [:vetoed]), (2, [:vetoed])]
}

test "one key can give a match, separate ambiguous groups and leftovers" {
  weights = pair_within_one([10, 20, 30, 31, 40], [50, 30, 21, 19, 10])
  expect outline(weights.matches) == ["near: [0] [4]"]
  expect outline(weights.ambiguous).sorted() == ["near: [1] [2, 3]", "near: [2, 3] [1]"]
  expect reasons(weights.left_leftovers) == [(4, [:vetoed])]
  expect reasons(weights.right_leftovers) == [(0, [:vetoed])]
}

test "a chain of rivals is one group, and isn't settled by elimination" {
  weights = pair_within_one([14, 10, 12], [11, 15, 13])
  expect weights.matches.is_empty()
  expect outline(weights.ambiguous) == ["near: [0, 1, 2] [0, 1, 2]"]
}

test "the veto is only asked about items whose keys are equal" {
  var numbers = Reconciliation<Int, Int>.new([1, 2], [2, 3])
  numbers.match_pairs("same", a => a, b => b, veto: (a, b) => a != b and panic("keys differ"))
  expect outline(numbers.matches) == ["same: [1] [0]"]
}

expect "{Reason.vetoed}" == "every match for it was vetoed"
