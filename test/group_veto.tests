import reconcile { Batch, Reconciliation, Totals }
import ./helpers { outline, reasons }

// Matches weights that all share one key.
fn match_all(
  take left: List<Int>,
  take right: List<Int>,
  veto: pure fn(Batch<Int>, Batch<Int>) -> Bool uses nothing,
) -> Reconciliation<Int, Int> {
  var weights = Reconciliation.new(left, right)
  weights.match_totals("all", _ => 0, _ => 0, a => a, b => b, veto)
  weights
}

test "a vetoed group goes on to the next pass" {
  var weights = match_all([6], [1, 2, 3], (_, right) => right.size() > 2)
  expect reasons(weights.left_leftovers) == [(0, [:vetoed])]
  expect reasons(weights.right_leftovers) == [(0, [:vetoed]), (1, [:vetoed]), (2, [:vetoed])]

  weights.match_totals("again", _ => 0, _ => 0, a => a, b => b)
  expect outline(weights.matches) == ["again: [0] [0, 1, 2]"]
}

test "totals of zero agree, unless a veto refuses them" {
  var amounts = match_all([500, -500], [7, -7], (left, _) => left.sum(a => a) == 0)
  expect reasons(amounts.left_leftovers) == [(0, [:vetoed]), (1, [:vetoed])]
  expect reasons(amounts.right_leftovers) == [(0, [:vetoed]), (1, [:vetoed])]

  amounts.match_totals("again", _ => 0, _ => 0, a => a, b => b)
  expect outline(amounts.matches) == ["again: [0, 1] [0, 1]"]
}

test "a group that the veto allows is matched" {
  weights = match_all([6], [2, 4], (_, right) => right.size() > 2)
  expect outline(weights.matches) == ["all: [0] [0, 1]"]
}

test "the veto is only asked about groups whose totals agree" {
  weights = match_all([6], [5], (_, _) => panic("the totals differ"))
  expect reasons(weights.left_leftovers) == [(0, [:totals_differ(Totals { left: 6, right: 5 })])]
}

fn is_the_batch_of_2_9_4(batch: Batch<Int>) -> Bool {
  batch.size() == 3
    and batch.sum(n => n * 10) == 150
    and batch.count(n => n % 2 == 0) == 2
    and batch.min(n => n) == 2
    and batch.max(n => "{n}") == "9"
    and batch.any(n => n == 4)
    and not batch.any(n => n == 15)
    and batch.all(n => n < 10)
    and not batch.all(n => n < 9)
}

test "a batch answers for the items of its own side and key" {
  var weights = Reconciliation<Int, Int>.new([2, 100, 9, 4], [100, 15])
  weights.match_totals("size", a => a < 100, b => b < 100, a => a, b => b, veto: (left, right) => {
    is_the_batch_of_2_9_4(left) and right.all(n => n == 15)
  })

  expect outline(weights.matches) == ["size: [1] [0]"]
  expect reasons(weights.right_leftovers) == [(1, [:vetoed])]
}

test "a batch's sum is exact beyond the range of an Int, in any order" {
  most = Int.max_value()
  amounts: List<Int> = each([most, most, -most], [most, -most, most])
  weights = match_all(amounts, [most], (left, right) => left.sum(a => a) != right.sum(b => b))
  expect outline(weights.matches) == ["all: [0, 1, 2] [0]"]
}
