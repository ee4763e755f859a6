// What each kind of pass has to do, in terms of the items and the caller's own functions. Only
// claims use these definitions, and they share nothing with the code that they judge.

part of reconcile

internal spec fn items_of<T: Owned>(leftovers: [Leftover<T>]) -> [T] {
  leftovers.map(leftover => leftover.item)
}

internal spec fn with_key<T: Owned, K: Key + Copy>(
  leftovers: [Leftover<T>],
  key_of: fn(T) -> K?,
  key: K?,
) -> [T] {
  items_of(leftovers).filter(item => key_of(item) == key)
}

// What a pair pass does with an item, given its key and the other side's leftovers.
internal inline spec fn pair_outcome<T: Owned, K: Key + Copy>(
  key: K?,
  others: [Leftover<T>],
  key_of: fn(T) -> K?,
  is_vetoed: fn(T) -> Bool,
) -> Outcome {
  if key is none { return :no_key }
  if not has_any(others, other => key_of(other) == key) { return :no_counterpart }
  if has_any(others, other => key_of(other) == key and not is_vetoed(other)) {
    :grouped
  } else {
    :vetoed
  }
}

spec fn has_any<T: Owned>(leftovers: [Leftover<T>], test: fn(T) -> Bool) -> Bool {
  any leftover in leftovers { test(leftover.item) }
}

// What a totals pass does with the leftovers whose key is `key`.
internal spec fn Reconciliation.totals_outcome<L: Owned, R: Owned, K: Key + Copy>(
  self,
  key: K?,
  left_key: fn(L) -> K?,
  right_key: fn(R) -> K?,
  left_amount: fn(L) -> Int,
  right_amount: fn(R) -> Int,
  veto: fn(Batch<L>, Batch<R>) -> Bool,
) -> Outcome {
  if key is none { return :no_key }
  left = with_key(@left_leftovers, left_key, key)
  right = with_key(@right_leftovers, right_key, key)
  if left.size == 0 or right.size == 0 { return :no_counterpart }
  totals = (left.sum(left_amount), right.sum(right_amount))
  if totals.0 != totals.1 { return :totals_differ(totals) }
  if veto(batch.holding(left), batch.holding(right)) { :vetoed } else { :grouped }
}

// Whether `after` has just those of `before` that a pass doesn't group, each with one more miss.
// It counts, and doesn't filter by `outcome_of`, so that it can be proved of a key that allocates.
internal spec fn are_left_by<T: Owned>(
  pass: Str,
  before: [Leftover<T>],
  after: [Leftover<T>],
  outcome_of: fn(T) -> Outcome,
) -> Bool {
  (every leftover in after {
    outcome = outcome_of(leftover.item)
    any earlier in before { leftover.adds_miss_to(earlier, pass, outcome) }
  })
    and every earlier in before {
      items_of(after).count_of(earlier.item)
        == if outcome_of(earlier.item) == :grouped {
          0
        } else {
          items_of(before).count_of(earlier.item)
        }
    }
}

spec fn Leftover.adds_miss_to(self, before: Leftover<T>, pass: Str, outcome: Outcome) -> Bool {
  @position == before.position
    and identical(@item, before.item)
    and @misses.last() is some(miss)
    and @misses == before.misses + [miss]
    and miss.pass == pass
    and as_outcome(miss.reason) == outcome
}
