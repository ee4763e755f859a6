// The proof that shuffling changes no match. It restates each pass's claims without positions, and
// shows that what's left doesn't depend on the order of the leftovers.

part of proved

// Shuffling the inputs changes no match, whatever passes run. To follow one item through a shuffle,
// give it a number of its own.
pub fn shuffling_changes_no_match(
  left: List<Int>,
  right: List<Int>,
  left_shuffled: List<Int>,
  right_shuffled: List<Int>,
  passes: [Pass],
) -> ProofOnly<Bool> {
  proved require is_permutation(left, left_shuffled) and is_permutation(right, right_shuffled)
  proved require every pass in passes { pass.apart_items.size == 0 }
  claim result

  var plain = start(left, right), mixed = start(left_shuffled, right_shuffled)
  for pass in passes {
    // They agree after every pass, so each match is also made by the same pass in both.
    invariant agree(plain, mixed)

    match pass.kind {
      :pairs => pass.match_pairs_in_both(edit plain, edit mixed)
      :closest => pass.match_closest_in_both(edit plain, edit mixed)
      :totals => pass.match_totals_in_both(edit plain, edit mixed)
    }
  }

  proof_only(agree(plain, mixed))
}

// No method of a Batch tells two orders of the same items apart. test/misuse.sh checks that a veto
// has no other way to read one.
pub proof fn batch_hides_its_order(
  items: [Int],
  shuffled: [Int],
  chosen: Set<Int>,
  values: Map<Int, Int>,
) {
  require items.size > 0 and shuffled.size > 0 and is_permutation(items, shuffled)

  spec a = batch.holding(items)
  spec b = batch.holding(shuffled)

  claim a.size() == b.size()
  claim a.any(item => chosen.has(item)) == b.any(item => chosen.has(item))
  claim a.all(item => chosen.has(item)) == b.all(item => chosen.has(item))
  claim a.count(item => chosen.has(item)) == b.count(item => chosen.has(item))
  claim a.sum(item => values.get(item) else 0) == b.sum(item => values.get(item) else 0)
  claim a.min(item => values.get(item) else 0) == b.min(item => values.get(item) else 0)
  claim a.max(item => values.get(item) else 0) == b.max(item => values.get(item) else 0)
}

// Whether two runs are valid, have matched the same items with each other, and left the same items
// over.
spec fn agree(plain: Numbers, mixed: Numbers) -> Bool {
  plain.is_valid()
    and mixed.is_valid()
    and is_permutation(lefts(plain), lefts(mixed))
    and is_permutation(rights(plain), rights(mixed))
    and every a: Int, b: Int { are_matched(plain, a, b) == are_matched(mixed, a, b) }
}

fn Pass.match_pairs_in_both(self, edit plain: Numbers, edit mixed: Numbers) {
  proved require agree(plain, mixed) and @knows_what_is_apart(plain) and @knows_what_is_apart(mixed)
  claim agree(plain, mixed)
  claim plain.passes == old plain.passes + [@name] and mixed.passes == old mixed.passes + [@name]

  prove every a: Int, b: Int { @is_clear_pair(plain, a, b) == @is_clear_pair(mixed, a, b) }
  prove every a: Int {
    rights(plain).any(b => @are_candidates(a, b)) == rights(mixed).any(b => @are_candidates(a, b))
  }

  prove every b: Int {
    lefts(plain).any(a => @are_candidates(a, b)) == lefts(mixed).any(a => @are_candidates(a, b))
  }

  prove every a: Int {
    lefts(plain).has(a) == lefts(mixed).has(a) and rights(plain).has(a) == rights(mixed).has(a)
  }

  @match_pairs(edit plain)
  @match_pairs(edit mixed)
}

fn Pass.match_totals_in_both(self, edit plain: Numbers, edit mixed: Numbers) {
  proved require agree(plain, mixed) and @knows_what_is_apart(plain) and @knows_what_is_apart(mixed)
  claim agree(plain, mixed)
  claim plain.passes == old plain.passes + [@name] and mixed.passes == old mixed.passes + [@name]

  prove every a: Int {
    lefts(plain).has(a) == lefts(mixed).has(a) and rights(plain).has(a) == rights(mixed).has(a)
  }

  prove every key: Int? {
    @has_pair_kept_apart(plain, key) == @has_pair_kept_apart(mixed, key)
  }

  prove every key: Int? { @matches_key(plain, key) == @matches_key(mixed, key) } by {
    permutation_filter(lefts(plain), lefts(mixed), a => @left.key(a) == key)
    permutation_filter(rights(plain), rights(mixed), b => @right.key(b) == key)
  }

  @match_totals(edit plain)
  @match_totals(edit mixed)
}

// Whether the leftovers that are kept apart are just those whose items the pass lists.
spec fn Pass.knows_what_is_apart(self, numbers: Numbers) -> Bool {
  every a in numbers.left_leftovers {
    every b in numbers.right_leftovers {
      numbers.has_kept_apart(a.position, b.position) == @apart_items.has((a.item, b.item))
    }
  }
}

spec fn Pass.has_pair_kept_apart(self, numbers: Numbers, key: Int?) -> Bool {
  any a in lefts(numbers) {
    any b in rights(numbers) {
      @apart_items.has((a, b)) and @left.key(a) == key and @right.key(b) == key
    }
  }
}

spec fn Pass.are_candidates(self, a: Int, b: Int) -> Bool {
  @left.key(a) is not none
    and @left.key(a) == @right.key(b)
    and not @apart_items.has((a, b))
    and not @vetoed_pairs.has((a, b))
}

spec fn Pass.is_clear_pair(self, numbers: Numbers, a: Int, b: Int) -> Bool {
  opaque
  @are_candidates(a, b)
    and lefts(numbers).count(rival => @are_candidates(rival, b)) == 1
    and rights(numbers).count(rival => @are_candidates(a, rival)) == 1
}

spec fn Pass.matches_key(self, numbers: Numbers, key: Int?) -> Bool {
  opaque
  left = lefts(numbers).filter(a => @left.key(a) == key)
  right = rights(numbers).filter(b => @right.key(b) == key)
  key is not none
    and left.size > 0
    and right.size > 0
    and left.sum(a => @left.amount(a)) == right.sum(b => @right.amount(b))
    and not @has_pair_kept_apart(numbers, key)
    and left.count(a => @left.is_flagged(a)) <= right.count(b => @right.is_flagged(b))
}

// Whether `after` has every copy of the items of `before` that stay, and nothing else.
spec fn keeps(before: [Int], after: [Int], stays: fn(Int) -> Bool) -> Bool {
  every item: Int {
    after.count_of(item) == if stays(item) { before.count_of(item) } else { 0 }
  }
}

// The same, of leftovers, which have positions.
spec fn keeps_rows(
  before: [Leftover<Int>],
  after: [Leftover<Int>],
  stays: fn(Int) -> Bool,
) -> Bool {
  (every leftover in after {
    any earlier in before { earlier.row() == leftover.row() }
  })
    and every earlier in before {
      rows_of(after).count_of(earlier.row())
        == if stays(earlier.item) { rows_of(before).count_of(earlier.row()) } else { 0 }
    }
}

proof fn rows_keep_items(before: [Leftover<Int>], after: [Leftover<Int>], stays: fn(Int) -> Bool) {
  claim if keeps_rows(before, after, stays) { keeps(items_of(before), items_of(after), stays) }

  if keeps_rows(before, after, stays) {
    kept = rows_of(before).filter(row => stays(row.item))
    prove every row in rows_of(after) { rows_of(before).has(row) }
    prove every row in rows_of(before) { rows_of(after).count_of(row) == kept.count_of(row) }
    prove is_permutation(rows_of(after), kept)
    prove every item: Int {
      items_of(after).count_of(item) == rows_of(after).count(row => row.item == item)
    }

    prove every item: Int {
      kept.count(row => row.item == item)
        == if stays(item) { items_of(before).count_of(item) } else { 0 }
    } by {
      copies_stay_together(before, stays, item)
    }
  }
}

proof fn copies_stay_together(leftovers: [Leftover<Int>], stays: fn(Int) -> Bool, item: Int) {
  require Int.min_value() <= item <= Int.max_value()
  claim rows_of(leftovers).filter(row => stays(row.item)).count(row => row.item == item)
    == if stays(item) { items_of(leftovers).count_of(item) } else { 0 }

  if leftovers.size > 0 {
    copies_stay_together(leftovers[..leftovers.size - 1], stays, item)
  }
}

// Whether the items that are newly matched are exactly the leftovers that pass a test.
spec fn adds_matches(before: Numbers, after: Numbers, test: fn(Int, Int) -> Bool) -> Bool {
  every a: Int, b: Int {
    are_matched(after, a, b)
      == (are_matched(before, a, b)
        or (lefts(before).has(a) and rights(before).has(b) and test(a, b)))
  }
}

proof fn Pass.clear_pairs_give_items(self, before: Numbers, after: Numbers) {
  require after.has_matched_clear_pairs(
    before,
    a => @left.key(a),
    b => @right.key(b),
    (a, b) => @vetoed_pairs.has((a, b)),
  )

  spec applies = @knows_what_is_apart(before)

  claim if applies {
    adds_matches(before, after, (a, b) => @is_clear_pair(before, a, b))
  }

  prove every i, a in before.left_leftovers {
    every j, b in before.right_leftovers {
      if applies {
        before.is_clear_pair(i, j, (x, y) => {
          @left.key(x) is not none
            and @left.key(x) == @right.key(y)
            and answer((c, d) => @vetoed_pairs.has((c, d)), x, y) == false
        }) == @is_clear_pair(before, a.item, b.item)
      }
    }
  } by {
    is_the_only(lefts(before), i, x => @are_candidates(x, b.item))
    is_the_only(rights(before), j, y => @are_candidates(a.item, y))
  }

  if applies {
    rows_give_items(before, after, (a, b) => @is_clear_pair(before, a, b))
  }
}

proof fn rows_give_items(before: Numbers, after: Numbers, test: fn(Int, Int) -> Bool) {
  require every x: Row<Int>, y: Row<Int> {
    after.has_matched(x, y)
      == (before.has_matched(x, y) or (before.are_left_over(x, y) and test(x.item, y.item)))
  }

  claim adds_matches(before, after, test)

  prove every x in before.left_leftovers {
    every y in before.right_leftovers {
      if test(x.item, y.item) {
        after.has_matched(x.row(), y.row()) and are_matched(after, x.item, y.item)
      }
    }
  }
}

proof fn is_the_only(items: [Int], index: Int, test: fn(Int) -> Bool) {
  require 0 <= index < items.size
  claim (every at, item in items { test(item) == (at == index) })
    == (test(items[index]) and items.count(test) == 1)
}
