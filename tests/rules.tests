// The spec's promises about several passes or several runs, tested without the model.

import random
import reconcile { Group, Reconciliation }
import ./plans { Item, Pass, run_all }

// Returns the groups in a form that doesn't depend on a shuffle. The two orders say which position
// each shuffled item had at first.
fn unshuffled(
  groups: [Group<Item, Item>],
  left_order: [Int],
  right_order: [Int],
) -> List<(Text, List<Int>, List<Int>)> {
  groups
    .map(
      group => (
        group.pass,
        group.left.map(row => left_order[row.position]).sorted(),
        group.right.map(row => right_order[row.position]).sorted(),
      )
    )
    .sorted()
}

test "shuffling the inputs changes no match, ambiguous group or reason" (
  left: List<Item>,
  right: List<Item>,
  passes: List<Pass>,
  seed: u64,
) {
  left_plain = List.filled_by(left.size, at => at)
  right_plain = List.filled_by(right.size, at => at)
  var left_order = copy left_plain, right_order = copy right_plain, rng = random.new(seed)
  rng.shuffle(edit left_order)
  rng.shuffle(edit right_order)

  plain = run_all(left, right, passes)
  mixed = run_all(left_order.map(at => left[at]), right_order.map(at => right[at]), passes)
  expect unshuffled(mixed.matches, left_order, right_order)
    == unshuffled(plain.matches, left_plain, right_plain)
  expect unshuffled(mixed.ambiguous, left_order, right_order)
    == unshuffled(plain.ambiguous, left_plain, right_plain)
  expect Map.of(mixed.left_leftovers, rest => (left_order[rest.position], rest.misses))
    == Map.of(plain.left_leftovers, rest => (left_plain[rest.position], rest.misses))
  expect Map.of(mixed.right_leftovers, rest => (right_order[rest.position], rest.misses))
    == Map.of(plain.right_leftovers, rest => (right_plain[rest.position], rest.misses))
}

test "a pass only adds groups, under its own name" (
  left: List<Item>,
  right: List<Item>,
  passes: List<Pass>,
  last: Pass,
) {
  before = run_all(left, right, passes)
  var after = copy before
  last.run("last", edit after)
  expect after.matches == before.matches + after.matches.filter(group => group.pass == "last")
  expect after.ambiguous == before.ambiguous + after.ambiguous.filter(group => group.pass == "last")
}
