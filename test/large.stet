// Runs each kind of pass and decision on large lists, including the shapes that would make a
// careless version take quadratic time or run out of stack, and prints how long each took.

import reconcile { Reconciliation, Refusal }

const million = 1_000_000

data Counts { matches: Int = 0, ambiguous: Int = 0, leftovers: Int = 0 }
data WrongCounts { title: Text, found: Counts }
data WrongMatches { size: Size, width: Size }

// Runs some passes on the numbers below `size`, with the right list in the opposite order.
fn check(
  title: Str,
  size: Size,
  expected: Counts,
  run: fn(edit Reconciliation<Int, Int>) fails Refusal,
) {
  start = Clock.monotonic()
  var numbers = Reconciliation<Int, Int>.new(
    List.filled_by(size, at => at),
    List.filled_by(size, at => size - 1 - at),
  )

  run(edit numbers)
  found = Counts {
    matches: numbers.matches.size,
    ambiguous: numbers.ambiguous.size,
    leftovers: numbers.left_leftovers.size + numbers.right_leftovers.size,
  }

  if found != expected { fail WrongCounts { title, found } }
  Console.print("{title}: {(Clock.monotonic() - start).ms()} ms")
}

fn check_passes() {
  check("distinct keys", million, Counts { matches: million }, (edit numbers) => {
    numbers.match_pairs("text", a => "REF-{a}", b => "REF-{b}")
  })

  check("one key for all", million, Counts { ambiguous: 1 }, (edit numbers) => {
    numbers.match_pairs("any", _ => 0, _ => 0)
  })

  check("one total for all", million, Counts { matches: 1 }, (edit numbers) => {
    numbers.match_totals("sum", _ => 0, _ => 0, a => a, b => b, (a, b) => a.size() != b.size())
  })

  check("three failed passes", million, Counts { leftovers: 2 * million }, (edit numbers) => {
    numbers.match_pairs("apart", a => a, b => -1 - b)
    numbers.match_pairs("vetoed", a => a, b => b, (_, _) => true)
    numbers.match_totals("uneven", a => a / 10, b => b / 10, _ => 1, _ => 2)
  })

  // This is the worst case, since the veto has to be asked about nearly every pair.
  check("one chain of rivals", 20_000, Counts { ambiguous: 1 }, (edit numbers) => {
    numbers.match_pairs("near", _ => 0, _ => 0, (a, b) => (a - b).abs() > 1)
  })
}

// Left n has day 10n and right n has the next, and each key has `width` rows a side.
fn check_days(size: Size, width: Size) {
  start = Clock.monotonic()
  var days = Reconciliation<Int, Int>.new(
    List.filled_by(size, n => 10 * n),
    List.filled_by(size, n => 10 * n + 1),
  )

  days.match_pairs(
    "near",
    a => a / 10 / width,
    b => b / 10 / width,
    distance: (a, b) => (a - b).abs(),
  )
  are_right = days.matches.all(group => group.left[0].position == group.right[0].position)
  if days.matches.size != size or not are_right { fail WrongMatches { size, width } }
  Console.print("{size} days, {width} to a key: {(Clock.monotonic() - start).ms()} ms")
}

// The shapes share one pass, since each closure is proved anew.
type Shape = all_tied | same_favorite | widening_gaps

fn pair_closest(edit numbers: Reconciliation<Int, Int>, shape: Shape) {
  numbers.match_pairs("closest", _ => 0, _ => 0, distance: (a, b) => match shape {
    :all_tied => 0
    :same_favorite => a + b
    :widening_gaps => (4 * a * a - (2 * b + 1) * (2 * b + 1)).abs()
  })
}

fn check_distances() {
  check_days(100_000, 10)
  check_days(2_000, 2_000)

  // In the last two, only one pair at a time is each other's closest.
  for shape in Shape.all {
    expected = if shape == :all_tied { Counts { ambiguous: 1 } } else { Counts { matches: 2_000 } }
    check(
      "one key, {shape.name}",
      2_000,
      expected,
      (edit numbers) => pair_closest(edit numbers, shape),
    )
  }
}

// Pairs the rows by their position divided by `width`, which holds that many a side in each group.
fn pair_by_position(edit numbers: Reconciliation<Int, Int>, size: Size, width: Size) {
  numbers.match_pairs("position", a => a / width, b => (size - 1 - b) / width)
}

// Holds groups of two rows a side, and works through every 25th.
fn review(edit numbers: Reconciliation<Int, Int>, size: Size) {
  pair_by_position(edit numbers, size, 2)
  for n in 0..size by 50 {
    numbers.match_by_hand("review", [n], [n])
    numbers.release([n + 1], [])
  }
}

fn check_many_decisions() {
  size = 100_000
  reviewed = Counts { matches: 2_000, ambiguous: 48_000, leftovers: 4_000 }
  check("4,000 decisions", size, reviewed, (edit numbers) => review(edit numbers, size))

  check("then a pass", size, Counts { matches: 4_000, ambiguous: 48_000 }, (edit numbers) => {
    review(edit numbers, size)
    pair_by_position(edit numbers, size, 2)
  })

  still_held = Counts { ambiguous: 1, leftovers: 4_000 }
  check("4,000 releases from one group", size, still_held, (edit numbers) => {
    pair_by_position(edit numbers, size, size)
    for n in 0..size by 25 { numbers.release([n], []) }
  })

  check("4,000 releases among leftovers", size, Counts { leftovers: 2 * size }, (edit numbers) => {
    pair_by_position(edit numbers, size, 25)
    numbers.release(List.filled_by(size, at => at).filter(at => at % 25 > 0), [])
    for n in 0..size by 25 { numbers.release([n], []) }
  })

  check("a tie broken in every group", size, Counts { matches: size }, (edit numbers) => {
    for n in 0..size { numbers.keep_apart(n, n) }
    pair_by_position(edit numbers, size, 2)
  })

  check("one row kept from all", size, Counts { ambiguous: 1, leftovers: 1 }, (edit numbers) => {
    for n in 0..size { numbers.keep_apart(size - 1, n) }
    numbers.match_totals("sum", _ => 0, _ => 0, a => a, b => b)
    pair_by_position(edit numbers, size, size)
  })

  by_hand = Counts { matches: 4_000, leftovers: 192_000 }
  check("4,000 matches among rows kept apart", size, by_hand, (edit numbers) => {
    for n in 0..size { numbers.keep_apart(n, n) }
    for n in 0..size by 25 { numbers.match_by_hand("review", [n], [n + 1]) }
  })
}

fn check_large_decisions() {
  positions = List.filled_by(million, at => million - 1 - at)
  check("one match by hand for all", million, Counts { matches: 1 }, (edit numbers) => {
    pair_by_position(edit numbers, million, 2)
    numbers.match_by_hand("all", positions, positions)
  })

  check("one release for all", million, Counts { leftovers: 2 * million }, (edit numbers) => {
    pair_by_position(edit numbers, million, 2)
    numbers.release([], positions)
  })
}

fn main() {
  check_passes()
  check_distances()
  check_many_decisions()
  check_large_decisions()
}
