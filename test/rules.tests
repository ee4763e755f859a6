// The spec's promises about several passes or several runs, tested without the model.

import random
import reconcile { Group, Reconciliation }
import ./plans { Item, Pass, Review, Rows, Step, review_from, run_all }

// Returns the groups in a form that doesn't depend on a shuffle. The two orders say which position
// each shuffled item had at first.
fn unshuffled(
  groups: [Group<Item, Item>],
  left_order: [Int],
  right_order: [Int],
) -> List<(Text, List<Int>, List<Int>)> {
  groups
    .map(
      group => (
        group.pass,
        group.left.map(row => left_order[row.position]).sorted(),
        group.right.map(row => right_order[row.position]).sorted(),
      )
    )
    .sorted()
}

fn random_order(edit rng: random.Rng, size: Size) -> List<Int> {
  var order = List.filled_by(size, at => at)
  rng.shuffle(edit order)
  order
}

fn expect_the_same(
  plain: Reconciliation<Item, Item>,
  mixed: Reconciliation<Item, Item>,
  left_order: [Int],
  right_order: [Int],
) {
  left_plain = left_order.sorted()
  right_plain = right_order.sorted()
  expect unshuffled(mixed.matches, left_order, right_order)
    == unshuffled(plain.matches, left_plain, right_plain)
  expect unshuffled(mixed.ambiguous, left_order, right_order)
    == unshuffled(plain.ambiguous, left_plain, right_plain)
  expect Map.of(mixed.left_leftovers, rest => (left_order[rest.position], rest.misses))
    == Map.of(plain.left_leftovers, rest => (left_plain[rest.position], rest.misses))
  expect Map.of(mixed.right_leftovers, rest => (right_order[rest.position], rest.misses))
    == Map.of(plain.right_leftovers, rest => (right_plain[rest.position], rest.misses))
}

test "shuffling the inputs changes no match, ambiguous group or reason" (
  left: List<Item>,
  right: List<Item>,
  passes: List<Pass>,
  seed: u64,
) {
  var rng = random.new(seed)
  left_order = random_order(edit rng, left.size)
  right_order = random_order(edit rng, right.size)
  plain = run_all(left, right, passes)
  mixed = run_all(left_order.map(at => left[at]), right_order.map(at => right[at]), passes)
  expect_the_same(plain, mixed, left_order, right_order)
}

// Returns where a shuffle has put a position. One that doesn't exist stays as it is.
fn moved(position: Int, order: [Int]) -> Int { order.find(position) else position }

fn moved_rows(rows: Rows, left_order: [Int], right_order: [Int]) -> Rows {
  Rows {
    left: rows.left.map(at => moved(at, left_order)),
    right: rows.right.map(at => moved(at, right_order)),
  }
}

test "shuffling changes nothing in a review whose decisions name the same items" (
  seed: u64,
  shuffle_seed: u64,
) {
  Review { left, right, steps } = review_from(seed)
  var rng = random.new(shuffle_seed)
  left_order = random_order(edit rng, left.size)
  right_order = random_order(edit rng, right.size)
  var plain = Reconciliation.new(left, right)
  var mixed = Reconciliation.new(left_order.map(at => left[at]), right_order.map(at => right[at]))
  for number, step in steps {
    same_step: Step = match step {
      :pass(_) => step
      :by_hand(rows) => :by_hand(moved_rows(rows, left_order, right_order))
      :release(rows) => :release(moved_rows(rows, left_order, right_order))
      :keep_apart((a, b)) => :keep_apart((moved(a, left_order), moved(b, right_order)))
    }

    is_accepted = step.run("{number}", edit plain) is none
    expect (same_step.run("{number}", edit mixed) is none) == is_accepted
    expect_the_same(plain, mixed, left_order, right_order)
  }
}

test "a pass only adds groups, under its own name" (
  left: List<Item>,
  right: List<Item>,
  passes: List<Pass>,
  last: Pass,
) {
  before = run_all(left, right, passes)
  var after = copy before
  last.run("last", edit after)
  expect after.matches == before.matches + after.matches.filter(group => group.pass == "last")
  expect after.ambiguous == before.ambiguous + after.ambiguous.filter(group => group.pass == "last")
}

// Matches the closest pair, then the closest that remains and so on, and guesses at any tie. Each
// entry of `distances` is a pair of candidates.
fn match_by_guessing(edit rng: random.Rng, distances: Map<(Int, Int), Int>) -> List<(Int, Int)> {
  var waiting = distances.keys(), matched = List<(Int, Int)>()
  rng.shuffle(edit waiting)
  while waiting.find_min_by(pair => distances[pair]) is some(at) {
    (left, right) = waiting[at]
    matched.push((left, right))
    waiting.retain(pair => pair.0 != left and pair.1 != right)
  }

  matched.sorted()
}

test "a distance makes no match that rests on a guess, and with no ties it holds nothing" (
  seed: u64,
  has_ties: Bool,
) {
  var rng = random.new(seed), distances = Map<(Int, Int), Int>()
  left = random_order(edit rng, rng.below(12))
  right = random_order(edit rng, rng.below(12))
  for number in random_order(edit rng, 144).first_items(rng.below(145)) {
    distance = if has_ties { rng.below(20) } else { distances.size }
    if left.has(number / 12) and right.has(number % 12) {
      distances[(number / 12, number % 12)] = distance
    }
  }

  var numbers = Reconciliation.new(left, right)
  numbers.match_pairs(
    "near",
    _ => 0,
    _ => 0,
    (a, b) => not distances.has((a, b)),
    (a, b) => { distances[(a, b)] },
  )

  matched = numbers.matches.map(group => (group.left[0].item, group.right[0].item)).sorted()
  guessed = match_by_guessing(edit rng, distances)
  expect matched.all(pair => guessed.has(pair))
  expect numbers.left_leftovers.all(rest => not guessed.any(pair => pair.0 == rest.item))
  expect numbers.right_leftovers.all(rest => not guessed.any(pair => pair.1 == rest.item))
  expect has_ties or (matched == guessed and numbers.ambiguous.is_empty())
}
