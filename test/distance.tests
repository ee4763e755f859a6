import reconcile { Reason, Reconciliation }
import ./helpers { outline, reasons }

// Each item is a day, and all of them share one key.
type Days = Reconciliation<Int, Int>

fn days_between(a: Int, b: Int) -> Int { (a - b).abs() }

fn pair_closest(edit days: Days) {
  days.match_pairs("near", _ => 0, _ => 0, distance: days_between)
}

fn near(take left: List<Int>, take right: List<Int>) -> Days {
  var days = Days.new(left, right)
  pair_closest(edit days)
  days
}

// The veto refuses two rows that are more than `most` days apart.
fn near_within(most: Int, take left: List<Int>, take right: List<Int>) -> Days {
  var days = Days.new(left, right)
  days.match_pairs("near", _ => 0, _ => 0, (a, b) => days_between(a, b) > most, days_between)
  days
}

test "a distance matches rows that would be held without one" {
  days = near([1, 10], [12, 2])
  expect outline(days.matches).sorted() == ["near: [0] [1]", "near: [1] [0]"]
  expect days.matches.all(group => not group.is_by_hand) and days.ambiguous.is_empty()

  var plain = Days.new([1, 10], [12, 2])
  plain.match_pairs("plain", _ => 0, _ => 0)
  expect outline(plain.ambiguous) == ["plain: [0, 1] [0, 1]"]
}

test "a row that loses its first two choices gets its third" {
  days = near([0, 10, 30], [11, 26, 60])
  expect outline(days.matches).sorted() == ["near: [0] [2]", "near: [1] [0]", "near: [2] [1]"]
}

test "a row that loses every candidate is beaten, and goes on to the next pass" {
  var days = near_within(10, [0, 5], [4, 20])
  expect outline(days.matches) == ["near: [1] [0]"]
  expect reasons(days.left_leftovers) == [(0, [:beaten])]
  expect reasons(days.right_leftovers) == [(1, [:vetoed])]

  days.match_pairs("any", _ => 0, _ => 0)
  expect outline(days.matches) == ["near: [1] [0]", "any: [0] [1]"]
}

data Keyed { key: Int?, day: Int }

test "the distance is only asked about candidates, and other rows get their usual reasons" {
  // Two rivals under another key make sure that the distance is needed.
  rivals: List<Keyed> = if each(false, true) {
    [Keyed { key: 9, day: 50 }, Keyed { key: 9, day: 60 }]
  } else {
    []
  }

  var rows = Reconciliation.new(
    [Keyed { key: 0, day: 10 }, Keyed { key: 1, day: 10 }, Keyed { key: none, day: 10 }] + rivals,
    [11, 13, 17].map(day => Keyed { key: 0, day }) + rivals,
  )

  rows.keep_apart(0, 0)
  rows.match_pairs(
    "near",
    a => a.key,
    b => b.key,
    (a, b) => a.key == 0 and b.day == 13,
    (a, b) => {
      are_candidates = (a.key == 0 and b.day == 17) or (a.key == 9 and b.key == 9)
      if are_candidates { days_between(a.day, b.day) } else { panic("not candidates") }
    },
  )

  matches: List<Text> = ["near: [0] [2]", "near: [3] [3]", "near: [4] [4]"]
  expect outline(rows.matches).sorted() == matches[..1 + rivals.size]
  expect reasons(rows.left_leftovers) == [(1, [:no_counterpart]), (2, [:no_key])]
  expect reasons(rows.right_leftovers) == [(0, [:kept_apart]), (1, [:vetoed])]
}

test "any whole number will do as a distance" {
  var numbers = Days.new([0], [Int.max_value(), -5, Int.min_value()])
  numbers.match_pairs("any", _ => 0, _ => 0, distance: (_, b) => b)
  expect outline(numbers.matches) == ["any: [0] [2]"]
  expect reasons(numbers.right_leftovers) == [(0, [:beaten]), (1, [:beaten])]
}

test "a distance sees held rows only once they're released" {
  var days = Days.new([1, 10], [12, 2, 30])
  days.match_pairs("plain", _ => 0, _ => 0)
  pair_closest(edit days)
  expect outline(days.ambiguous) == ["plain: [0, 1] [0, 1, 2]"] and days.matches.is_empty()

  days.release([0, 1], [0, 1, 2])
  pair_closest(edit days)
  expect outline(days.matches).sorted() == ["near: [0] [1]", "near: [1] [0]"]
  expect reasons(days.right_leftovers) == [(2, [:ambiguous, :held, :beaten])]
}

test "a tie is held, with the candidates that remain" {
  days = near([10], [9, 11, 30])
  expect outline(days.ambiguous) == ["near: [0] [0, 1, 2]"] and days.matches.is_empty()
}

test "pairs that are equally close don't tie unless they share a row" {
  days = near([10, 20], [21, 11])
  expect outline(days.matches).sorted() == ["near: [0] [1]", "near: [1] [0]"]
}

test "a tie is broken if a closer row takes one of its rivals" {
  days = near([10, 13], [8, 12])
  expect outline(days.matches).sorted() == ["near: [0] [0]", "near: [1] [1]"]
}

test "a tie doesn't stop a farther pair that has no use for its rows" {
  days = near([10, 50], [9, 11, 55])
  expect outline(days.matches) == ["near: [1] [2]"]
  expect outline(days.ambiguous) == ["near: [0] [0, 1]"]
}

test "a row whose closest candidate is held is neither beaten nor given its next choice" {
  expect outline(near_within(5, [9, 11, 14], [10]).ambiguous) == ["near: [0, 1, 2] [0]"]
  expect outline(near_within(5, [9, 11, 14], [10, 19]).ambiguous) == ["near: [0, 1, 2] [0, 1]"]
}

test "ties that only a matched row linked are held in separate groups" {
  days = near_within(4, [10, 15, 20], [9, 11, 15, 19, 21])
  expect outline(days.matches) == ["near: [1] [2]"]
  expect outline(days.ambiguous).sorted() == ["near: [0] [0, 1]", "near: [2] [3, 4]"]
}

test "two ties share a group, unless a veto parts them" {
  expect outline(near([0, 100], [-1, 1, 99, 101]).ambiguous) == ["near: [0, 1] [0, 1, 2, 3]"]
  expect outline(near_within(5, [0, 100], [-1, 1, 99, 101]).ambiguous).sorted()
    == ["near: [0] [0, 1]", "near: [1] [2, 3]"]
}

data Parcel { day: Int, kilos: Int }

fn by_days_and_kilos(factor: Int) -> Reconciliation<Parcel, Parcel> {
  var parcels = Reconciliation.new(
    [Parcel { day: 1, kilos: 2_000 }],
    [Parcel { day: 1, kilos: 3_200 }, Parcel { day: 2, kilos: 2_000 }],
  )

  parcels.match_pairs("near", _ => 0, _ => 0, distance: (a, b) => {
    days_between(a.day, b.day) * factor + (a.kilos - b.kilos).abs()
  })

  parcels
}

test "a second measure only breaks ties while it's less than the first one's factor" {
  outweighed = by_days_and_kilos(1_000)
  expect outline(outweighed.matches) == ["near: [0] [1]"]
  expect reasons(outweighed.right_leftovers) == [(0, [:beaten])]

  expect outline(by_days_and_kilos(1_200).ambiguous) == ["near: [0] [0, 1]"]

  days_first = by_days_and_kilos(10_000)
  expect outline(days_first.matches) == ["near: [0] [0]"]
  expect reasons(days_first.right_leftovers) == [(1, [:beaten])]
}

test "the distance isn't asked if no row has two candidates" {
  var numbers = Reconciliation<Int, Int>.new([1, 2], [2, 1])
  numbers.match_pairs("same", a => a, b => b, distance: (_, _) => panic("no row has a rival"))
  expect outline(numbers.matches).sorted() == ["same: [0] [1]", "same: [1] [0]"]
}

expect "{Reason.beaten}" == "each of its candidates was matched with a closer row"
