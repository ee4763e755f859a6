import reconcile { Reason, Refusal }
import ./helpers { have_same_results, letters, outline, pair_up, reasons }

test "the rest of a group keeps its name and place, even with one row a side" {
  var books = letters("aabbcc", "aabbcc")
  pair_up(edit books, "first")
  books.release([2], [3])
  pair_up(edit books, "second")
  expect outline(books.matches) == ["second: [2] [3]"]
  expect outline(books.ambiguous)
    == ["first: [0, 1] [0, 1]", "first: [3] [2]", "first: [4, 5] [4, 5]"]
}

test "a group that loses a side goes, and its rows join the leftovers in input order" {
  var books = letters("bxaybcc", "aczba")
  pair_up(edit books, "first")
  books.release([2], [3])
  expect outline(books.ambiguous) == ["first: [5, 6] [1]"]
  expect books.left_leftovers.map(leftover => leftover.item) == "bxayb".char_list()
  expect reasons(books.right_leftovers)
    == [(0, [:ambiguous]), (2, [:no_counterpart]), (3, [:ambiguous]), (4, [:ambiguous])]

  // The last group can still be found, though it has moved up.
  books.release([6, 5], [])
  expect books.ambiguous.is_empty()
}

test "the leftovers are in input order however many rows are released" {
  count = each(2, 3, 20, 21, 100, 200, 201)
  var books = letters("ax".repeat(count), "a")
  pair_up(edit books, "first")
  books.release([2], [0])
  expect books.left_leftovers.map(leftover => leftover.position)
    == List.filled_by(2 * count, at => at)
}

test "a row that's held and released twice has a reason for every pass, even if they share a name" {
  var books = letters("a", "aa")
  books.match_pairs("same", a => a, b => b, veto: (_, _) => true)
  for _ in 0..2 {
    for _ in 0..3 { pair_up(edit books, "same") }
    books.release([0], [])
  }

  expect reasons(books.left_leftovers)
    == [(0, [:vetoed, :ambiguous, :held, :held, :ambiguous, :held, :held])]
}

test "a release that's refused, or names no rows, changes nothing" {
  var books = letters("max", "maay")
  pair_up(edit books, "first")
  before = copy books
  expect books.release([1], [4]) fails :no_such_row(:right(4))
  expect books.release([1, -1], []) fails :no_such_row(:left(-1))
  expect books.release([1], [1, 2, 1]) fails :named_twice(:right(1))
  expect books.release([1, 0], []) fails :already_matched(:left(0))
  expect books.release([1, 2], []) fails :not_held(:left(2))
  expect books.release([1], [3]) fails :not_held(:right(3))
  books.release([], [])
  expect have_same_results(books, before)
}

test "a group's own positions can be passed back" {
  var books = letters("aa", "aa")
  pair_up(edit books, "first")
  books.release(books.ambiguous[0].left.map(row => row.position), [])
  expect books.ambiguous.is_empty()
}

expect "{Reason.ambiguous}" == "it was ambiguous"
expect "{Reason.held}" == "it was held for review"
expect "{Refusal.no_such_row(:right(3))}" == "there is no right row 3"
expect "{Refusal.named_twice(:left(1))}" == "left row 1 is named twice"
expect "{Refusal.already_matched(:left(0))}" == "left row 0 is already matched"
expect "{Refusal.not_held(:left(2))}" == "left row 2 is a leftover, and isn't held"
