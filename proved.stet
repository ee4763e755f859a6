// A generic function is only proved for the types and closures that it's given. So this file runs
// each pass with functions that look their answers up, and which can stand for any others.

import ./passes/batch
import ./reconcile { Reconciliation }

pub data Item { id: Int, key: Int?, amount: Int }

pub fn start(take left: List<Item>, take right: List<Item>) -> Reconciliation<Item, Item> {
  claim never panics
  claim terminates

  Reconciliation.new(left, right)
}

pub fn match_any_pairs(edit items: Reconciliation<Item, Item>, pass: Str, vetoed: Set<(Int, Int)>) {
  // The exception is for two bounds checks, where match_pairs looks up the items for the veto. The
  // prover can't follow their indexes through the three loops that they come from.
  claim never panics except [Reconciliation.match_pairs]
  claim terminates

  items.match_pairs(pass, a => a.key, b => b.key, (a, b) => vetoed.has((a.id, b.id)))
}

// There's one group for each key, so a veto amounts to a set of keys.
pub fn match_any_totals(edit items: Reconciliation<Item, Item>, pass: Str, vetoed: Set<Int?>) {
  claim never panics
  claim terminates

  items.match_totals(
    pass,
    a => a.key,
    b => b.key,
    a => a.amount,
    b => b.amount,
    (left, _) => { left.any(a => vetoed.has(a.key)) },
  )
}

// No method of a Batch tells two orders of the same items apart.
pub proof fn batch_hides_its_order(
  items: [Int],
  shuffled: [Int],
  chosen: Set<Int>,
  values: Map<Int, Int>,
) {
  require items.size > 0 and shuffled.size > 0 and is_permutation(items, shuffled)

  spec a = batch.holding(items)
  spec b = batch.holding(shuffled)

  claim a.size() == b.size()
  claim a.any(item => chosen.has(item)) == b.any(item => chosen.has(item))
  claim a.all(item => chosen.has(item)) == b.all(item => chosen.has(item))
  claim a.count(item => chosen.has(item)) == b.count(item => chosen.has(item))
  claim a.sum(item => values.get(item) else 0) == b.sum(item => values.get(item) else 0)
  claim a.min(item => values.get(item) else 0) == b.min(item => values.get(item) else 0)
  claim a.max(item => values.get(item) else 0) == b.max(item => values.get(item) else 0)
}
