// A generic function is only proved for the types and closures that it's given. So this file runs
// each pass with functions that look their answers up in tables, and which can stand for any
// others. It runs each decision too.

part of proved

// An Int stands for an item. Equal Ints are items that no function can tell apart.
pub type Numbers = Reconciliation<Int, Int>

// What a pass's functions say of one side's items.
pub data Tables { keys: Map<Int, Int>, amounts: Map<Int, Int>, flagged: Set<Int> }

fn Tables.key(self, item: Int) -> Int? { @keys.get(item) }
fn Tables.amount(self, item: Int) -> Int { @amounts.get(item) else 0 }
fn Tables.is_flagged(self, item: Int) -> Bool { @flagged.has(item) }

pub type Kind = pairs | closest | totals

// A group is vetoed if its left side has more flagged items. That looks at every item in it, and
// can single out any groups, since no two share an item. `apart_items` isn't an argument of the
// pass. It stands for the pairs of items that a reviewer has kept apart by then.
pub data Pass {
  name: Text,
  kind: Kind,
  left: Tables,
  right: Tables,
  vetoed_pairs: Set<(Int, Int)>,
  distances: Map<(Int, Int), Int>,
  apart_items: Set<(Int, Int)>,
}

fn Pass.distance(self, a: Int, b: Int) -> Int { @distances.get((a, b)) else 0 }

pub fn start(take left: List<Int>, take right: List<Int>) -> Numbers {
  claim never panics
  claim terminates
  claim lefts(result) == old left and rights(result) == old right and result.matches.size == 0
  claim result.is_valid() and keeps_nothing_apart(result)

  Reconciliation.new(left, right)
}

pub fn Pass.match_pairs(self, edit numbers: Numbers) {
  proved require numbers.is_valid()

  // The exception is the bounds check where match_pairs looks up an item for the veto. The prover
  // can't follow its index through the three loops that it comes from.
  claim never panics except [item_at]
  claim terminates
  claim numbers.is_valid() and numbers.passes == old numbers.passes + [@name]
  claim if keeps_nothing_apart(old numbers) { keeps_nothing_apart(numbers) }

  // These restate the pass's claims without positions, for shuffle.stet.
  spec before = old numbers
  spec applies = @knows_what_is_apart(before)

  claim if applies {
    keeps(lefts(before), lefts(numbers), a => not rights(before).any(b => @are_candidates(a, b)))
  }

  claim if applies {
    keeps(rights(before), rights(numbers), b => not lefts(before).any(a => @are_candidates(a, b)))
  }

  claim if applies {
    adds_matches(before, numbers, (a, b) => @is_clear_pair(before, a, b))
  }

  numbers.match_pairs(
    @name,
    a => @left.key(a),
    b => @right.key(b),
    (a, b) => @vetoed_pairs.has((a, b)),
  )

  prove every a in before.left_leftovers {
    every b in before.right_leftovers { measure(no_distance, a.item, b.item) is none }
  }

  proof @clear_pairs_give_items(before, numbers)

  // A left item has a candidate just if its row does.
  prove every a in before.left_leftovers {
    if applies {
      rights(before).any(b => @are_candidates(a.item, b))
        == (numbers.left_outcome(
          before,
          a.row(),
          x => @left.key(x),
          y => @right.key(y),
          (x, y) => @vetoed_pairs.has((x, y)),
          no_distance,
        ) == :grouped)
    }
  }

  // The same goes for the right.
  prove every b in before.right_leftovers {
    if applies {
      lefts(before).any(a => @are_candidates(a, b.item))
        == (numbers.right_outcome(
          before,
          b.row(),
          x => @left.key(x),
          y => @right.key(y),
          (x, y) => @vetoed_pairs.has((x, y)),
          no_distance,
        ) == :grouped)
    }
  }

  prove if applies {
    keeps_rows(
      before.left_leftovers,
      numbers.left_leftovers,
      a => not rights(before).any(b => @are_candidates(a, b)),
    )
  }

  prove if applies {
    keeps_rows(
      before.right_leftovers,
      numbers.right_leftovers,
      b => not lefts(before).any(a => @are_candidates(a, b)),
    )
  }

  proof rows_keep_items(
    before.left_leftovers,
    numbers.left_leftovers,
    a => not rights(before).any(b => @are_candidates(a, b)),
  )
  proof rows_keep_items(
    before.right_leftovers,
    numbers.right_leftovers,
    b => not lefts(before).any(a => @are_candidates(a, b)),
  )
}

pub fn Pass.match_closest(self, edit numbers: Numbers) {
  proved require numbers.is_valid()
  claim never panics except [item_at]
  claim terminates
  claim numbers.is_valid() and numbers.passes == old numbers.passes + [@name]
  claim if keeps_nothing_apart(old numbers) { keeps_nothing_apart(numbers) }

  // These restate the pass's claims without positions, for shuffle_closest.stet.
  spec before = old numbers
  spec applies = @knows_what_is_apart(before)

  claim if applies { @describes(Run { before, after: numbers }) }

  numbers.match_pairs(
    @name,
    a => @left.key(a),
    b => @right.key(b),
    (a, b) => @vetoed_pairs.has((a, b)),
    (a, b) => @distance(a, b),
  )

  spec run = Run { before, after: numbers }
  proof @rows_pick_winners(run)
  proof pairs_are_added(run)
  proof @losers_stay_left(run)
  proof @losers_stay_right(run)
}

pub fn Pass.match_totals(self, edit numbers: Numbers) {
  proved require numbers.is_valid()
  claim never panics
  claim terminates
  claim numbers.is_valid() and numbers.passes == old numbers.passes + [@name]
  claim if keeps_nothing_apart(old numbers) { keeps_nothing_apart(numbers) }

  // These restate the pass's claims without positions, for shuffle.stet.
  spec before = old numbers
  spec applies = @knows_what_is_apart(before)

  claim if applies {
    keeps(lefts(before), lefts(numbers), a => not @matches_key(before, @left.key(a)))
  }

  claim if applies {
    keeps(rights(before), rights(numbers), b => not @matches_key(before, @right.key(b)))
  }

  claim if applies {
    adds_matches(
      before,
      numbers,
      (a, b) => @left.key(a) == @right.key(b) and @matches_key(before, @left.key(a)),
    )
  }

  numbers.match_totals(
    @name,
    a => @left.key(a),
    b => @right.key(b),
    a => @left.amount(a),
    b => @right.amount(b),
    (left, right) => left.count(a => @left.is_flagged(a)) > right.count(b => @right.is_flagged(b)),
  )

  prove every key: Int? {
    if applies {
      before.has_pair_kept_apart(key, a => @left.key(a), b => @right.key(b))
        == @has_pair_kept_apart(before, key)
    }
  }

  prove every key: Int? {
    if applies {
      @matches_key(before, key)
        == (before.totals_outcome(
          key,
          a => @left.key(a),
          b => @right.key(b),
          a => @left.amount(a),
          b => @right.amount(b),
          (left, right) => left.count(a => @left.is_flagged(a))
            > right.count(b => @right.is_flagged(b)),
        ) == :grouped)
    }
  }

  prove if applies {
    keeps_rows(
      before.left_leftovers,
      numbers.left_leftovers,
      a => not @matches_key(before, @left.key(a)),
    )
  }

  prove if applies {
    keeps_rows(
      before.right_leftovers,
      numbers.right_leftovers,
      b => not @matches_key(before, @right.key(b)),
    )
  }

  proof rows_keep_items(
    before.left_leftovers,
    numbers.left_leftovers,
    a => not @matches_key(before, @left.key(a)),
  )
  proof rows_keep_items(
    before.right_leftovers,
    numbers.right_leftovers,
    b => not @matches_key(before, @right.key(b)),
  )
  prove if applies {
    adds_matches(
      before,
      numbers,
      (a, b) => @left.key(a) == @right.key(b) and @matches_key(before, @left.key(a)),
    )
  } by {
    rows_give_items(
      before,
      numbers,
      (a, b) => @left.key(a) == @right.key(b) and @matches_key(before, @left.key(a)),
    )
  }
}

pub fn match_by_hand(edit numbers: Numbers, label: Str, left: [Int], right: [Int]) {
  proved require numbers.is_valid()
  claim never panics
  claim terminates

  numbers.match_by_hand(label, left, right)
}

pub fn release(edit numbers: Numbers, left: [Int], right: [Int]) {
  proved require numbers.is_valid()
  claim never panics
  claim terminates

  numbers.release(left, right)
}

pub fn keep_apart(edit numbers: Numbers, left: Int, right: Int) {
  proved require numbers.is_valid()
  claim never panics
  claim terminates

  numbers.keep_apart(left, right)
}

spec fn keeps_nothing_apart(numbers: Numbers) -> Bool {
  every a: Int, b: Int { not numbers.has_kept_apart(a, b) }
}

spec fn lefts(numbers: Numbers) -> [Int] { items_of(numbers.left_leftovers) }
spec fn rights(numbers: Numbers) -> [Int] { items_of(numbers.right_leftovers) }

spec fn are_matched(numbers: Numbers, a: Int, b: Int) -> Bool {
  opaque
  any x: Row<Int>, y: Row<Int> { x.item == a and y.item == b and numbers.has_matched(x, y) }
}

// The prover can't tell that a user's functions return, if they recurse or build a Set. So this has
// it prove each pass's claims for functions that may really run forever.
pub fn run_functions_that_may_not_return(edit numbers: Numbers, next: Map<Int, Int>) {
  numbers.match_pairs(
    "",
    a => chain_end(next, a),
    b => chain_end(next, b),
    (a, b) => chain_end(next, a + b) > 0,
    (a, b) => chain_end(next, a - b),
  )

  numbers.match_totals(
    "",
    a => chain_end(next, a),
    b => chain_end(next, b),
    a => chain_end(next, a),
    b => chain_end(next, b),
    (left, right) => chain_end(next, left.size() - right.size()) > 0,
  )
}

fn chain_end(next: Map<Int, Int>, item: Int) -> Int {
  // allow(may-not-terminate): that is what it stands for, and nothing runs it.
  chain_end(next, next.get(item) else return item)
}
