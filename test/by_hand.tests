import reconcile { Group, Reconciliation, Refusal, Row }
import ./helpers { have_same_results, letters, outline, pair_up, reasons }

test "a group is reviewed by a match and a release, between passes" {
  var books = letters("aa", "aa")
  pair_up(edit books, "first")
  books.match_by_hand("review", [0], [1])
  expect outline(books.ambiguous) == ["first: [1] [0]"]
  pair_up(edit books, "second")
  expect outline(books.ambiguous) == ["first: [1] [0]"]

  books.release([1], [])
  expect books.ambiguous.is_empty()
  expect reasons(books.left_leftovers) == [(1, [:ambiguous, :held])]
  expect reasons(books.right_leftovers) == [(0, [:ambiguous, :held])]

  pair_up(edit books, "third")
  expect outline(books.matches) == ["review: [0] [1]", "third: [1] [0]"]
  expect books.matches.map(group => group.is_by_hand) == [true, false]
  expect books.passes == ["first", "second", "third"]
}

test "a match that takes a whole side of a group releases the rest" {
  var books = letters("xay", "zawa")
  no_key: Int? = none
  books.match_pairs("reference", _ => no_key, _ => no_key)
  pair_up(edit books, "city")
  books.match_by_hand("review", [1], [3])
  expect books.ambiguous.is_empty()
  expect reasons(books.right_leftovers) == [
    (0, [:no_key, :no_counterpart]),
    (1, [:no_key, :ambiguous]),
    (2, [:no_key, :no_counterpart]),
  ]
}

test "a match can take leftovers and rows of several groups, under a pass's name" {
  var books = letters("aabbc", "aabb")
  pair_up(edit books, "city")
  books.match_by_hand("city", [4, 2, 0], [1])
  expect outline(books.matches) == ["city: [0, 2, 4] [1]"] and books.matches[0].is_by_hand
  expect outline(books.ambiguous) == ["city: [1] [0]", "city: [3] [2, 3]"]
  expect books.left_leftovers.is_empty() and books.right_leftovers.is_empty()
}

test "a match can be made before any pass" {
  var numbers = Reconciliation<Int, Text>.new([7, 8], ["eight"])
  numbers.match_by_hand("known", [1], [0])
  expect numbers.matches == [
    Group {
      pass: "known",
      left: [Row { position: 1, item: 8 }],
      right: [Row { position: 0, item: "eight" }],
      is_by_hand: true,
    },
  ]

  expect numbers.passes.is_empty() and reasons(numbers.left_leftovers) == [(0, [])]
}

test "a match needs both sides, and can't take a row from another that was made by hand" {
  var books = letters("aa", "aa")
  books.match_by_hand("review", [0], [0])
  before = copy books
  expect books.match_by_hand("review", [], [1]) fails :empty_side
  expect books.match_by_hand("review", [], []) fails :empty_side
  expect books.match_by_hand("review", [0, 1], [1]) fails :already_matched(:left(0))
  expect have_same_results(books, before)
}

test "a copy is reviewed separately from its original" {
  var original = letters("aa", "aa")
  pair_up(edit original, "first")
  var duplicate = copy original
  original.keep_apart(1, 1)
  original.match_by_hand("original", [0], [0])
  expect outline(duplicate.ambiguous) == ["first: [0, 1] [0, 1]"] and duplicate.matches.is_empty()

  duplicate.match_by_hand("copy", [1], [1])
  expect outline(duplicate.matches) == ["copy: [1] [1]"]
  expect outline(duplicate.ambiguous) == ["first: [0] [0]"]
  expect outline(original.matches) == ["original: [0] [0]"]
  expect outline(original.ambiguous) == ["first: [1] [1]"]
}

expect "{Refusal.empty_side}" == "a match needs a row on each side"
