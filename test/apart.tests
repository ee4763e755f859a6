import reconcile { Positions, Reason, Reconciliation, Refusal, Totals }
import ./helpers { have_same_results, letters, outline, pair_up, reasons }

test "keeping two rows apart breaks a tie, and is harmless to repeat" {
  var books = letters("a", "aa")
  books.keep_apart(0, 0)
  books.keep_apart(0, 0)
  pair_up(edit books, "first")
  expect outline(books.matches) == ["first: [0] [1]"]
  expect reasons(books.right_leftovers) == [(0, [:kept_apart])]
}

test "the veto isn't asked about a pair that's kept apart, and is blamed only for the others" {
  var numbers = Reconciliation<Int, Int>.new([0], [0, 1])
  numbers.keep_apart(0, 0)
  numbers.match_pairs("any", _ => 0, _ => 0, veto: (_, b) => b == 1 or panic("kept apart"))
  expect reasons(numbers.left_leftovers) == [(0, [:vetoed])]
  expect reasons(numbers.right_leftovers) == [(0, [:kept_apart]), (1, [:vetoed])]
}

test "a totals pass doesn't match a group that has both rows, or ask its veto" {
  last = each(6, 7)
  var amounts = Reconciliation<Int, Int>.new([10], [4, last])
  amounts.keep_apart(0, 1)
  amounts.match_totals("all", _ => 0, _ => 0, a => a, b => b, veto: (_, _) => panic("kept apart"))
  reason: Reason = if last == 6 {
    :kept_apart
  } else {
    :totals_differ(Totals { left: 10, right: 11 })
  }

  expect amounts.matches.is_empty()
  expect reasons(amounts.left_leftovers) == [(0, [reason])]
  expect reasons(amounts.right_leftovers) == [(0, [reason]), (1, [reason])]
}

test "a totals pass matches groups that have just one of the two" {
  var books = letters("ab", "ab")
  books.keep_apart(0, 1)
  books.match_totals("count", a => a, b => b, _ => 1, _ => 1)
  expect outline(books.matches) == ["count: [0] [0]", "count: [1] [1]"]
}

test "held rows can be kept apart, and a tie still isn't settled by elimination" {
  var books = letters("aa", "aa")
  pair_up(edit books, "first")
  books.keep_apart(0, 0)
  expect outline(books.ambiguous) == ["first: [0, 1] [0, 1]"]

  books.release([0, 1], [0, 1])
  pair_up(edit books, "second")
  expect outline(books.ambiguous) == ["second: [0, 1] [0, 1]"]

  books.keep_apart(1, 1)
  books.release([0, 1], [])
  expect reasons(books.left_leftovers)
    == [(0, [:ambiguous, :ambiguous]), (1, [:ambiguous, :ambiguous])]
  expect reasons(books.right_leftovers) == reasons(books.left_leftovers)

  pair_up(edit books, "third")
  expect outline(books.matches).sorted() == ["third: [0] [1]", "third: [1] [0]"]
}

test "two rows can't be kept apart again once one of them is matched" {
  var books = letters("aa", "aa")
  books.keep_apart(0, 0)
  books.match_by_hand("review", [0], [1])
  var message = ""
  books.keep_apart(0, 0) catch refusal { message = "{refusal}" }
  expect message == "left row 0 is already matched"

  pair_up(edit books, "first")
  expect outline(books.matches) == ["review: [0] [1]", "first: [1] [0]"]
}

test "each refusal names its rule and its rows, and the review can go on" {
  var books = letters("max", "maa")
  pair_up(edit books, "first")
  books.keep_apart(1, 2)
  before = copy books
  expect books.match_by_hand("review", [1], [1, 3]) fails :no_such_row(:right(3))
  expect books.match_by_hand("review", [1], [1, 1]) fails :named_twice(:right(1))
  expect books.match_by_hand("review", [1], [1, 0]) fails :already_matched(:right(0))
  expect books.match_by_hand("review", [1], []) fails :empty_side
  expect books.match_by_hand("review", [1, 2], [1, 2]) fails :kept_apart(Positions {
    left: 1,
    right: 2,
  })

  expect books.match_by_hand("review", [1], [2]) fails :kept_apart(Positions { left: 1, right: 2 })
  expect books.release([1, 2], []) fails :not_held(:left(2))
  expect books.keep_apart(0, 1) fails :already_matched(:left(0))
  expect books.keep_apart(1, -1) fails :no_such_row(:right(-1))
  books.release([], [])
  expect have_same_results(books, before)

  books.match_by_hand("review", [1], [1])
  expect outline(books.matches) == ["first: [0] [0]", "review: [1] [1]"]
  expect reasons(books.left_leftovers) == [(2, [:no_counterpart])]
  expect reasons(books.right_leftovers) == [(2, [:ambiguous])]
}

expect "{Reason.kept_apart}" == "every match for it has rows that are kept apart"

expect "{Refusal.kept_apart(Positions { left: 1, right: 2 })}"
  == "left row 1 and right row 2 are kept apart"
